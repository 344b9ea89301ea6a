import json
import ./samples { layout_json, pressures_csv, small_plant }

fn parse(text: Str) -> Pressures { Pressures.parse(text, small_plant()) }

test "pressures are put in the layout's order, and other gauges are ignored" {
  expected = Pressures {
    boiler: Gauge { name: "boiler", kpa: 1100.0 },
    lines: [none, Gauge { name: "main", kpa: 700.0 }],
  }

  expect parse(pressures_csv) == expected
  expect parse(pressures_csv + "yard,broken\nyard,\n") == expected
  expect parse("kpa_abs,line\r\n200, far\r\n\r\n1100,boiler\r\n700,main\r\n") == expected
}

test "the boiler and each line that feeds another need exactly one positive pressure" {
  expect parse(pressures_csv.replace("boiler", "other")) fails Fault.missing("boiler")
  expect parse(pressures_csv.replace("main", "other")) fails Fault.missing("main")
  expect parse(pressures_csv + "main,700\n") fails Fault.given_twice("main")
  expect parse(
    pressures_csv.replace("700", each("0", "-5", "NaN", "inf", "1e999", "", "high"))
  ) fails Fault.invalid("main")
}

type Digits = Int where 1 <= it <= 9_999_999_999_999
type Power = Int where -290 <= it <= 290

test "exactly 10% above isn't too high, and any more is" (digits: Digits, power: Power) {
  extra = each(-1, 0, 1)
  upstream = "{digits * 10}e{power}".to_float() else panic("it's a number")
  kpa = "{digits * 11 + extra}e{power}".to_float() else panic("it's a number")
  expect is_too_high(kpa, upstream) == (extra > 0)
}

test "the largest and smallest pressures can be compared" {
  rising = [5.0e-324, 1.0e-300, 0.30000000000000004, 999.9999999999999, 1.0e21, F64.max_value()]
  for at, kpa in rising {
    for other, upstream in rising { expect is_too_high(kpa, upstream) == (at > other) }
  }
}

test "any name that the layout accepts can be given a pressure" (middle: Text) {
  edge = each("", " ", "\t", "\u{a0}", "\u{feff}", "\"", ",", "#", "'")
  name = each(edge + middle, middle + edge)
  plant = Plant.parse(layout_json.replace(`"main"`, json.encode(name))) catch _ { return }

  var file = csv.Writer.for_programs(',')
  for (line, kpa) in [("line", "kpa_abs"), ("far", "200"), (name[..], "700"), ("boiler", "1100")] {
    file.write_row([line, kpa])
  }

  expect Pressures.parse(file.take_text(), plant).lines == [none, Gauge { name, kpa: 700.0 }]
}

test "a half-written file is accepted only if it lacks just a last line's row" {
  for size in 0..pressures_csv.size {
    is_accepted = {
      _ = parse(pressures_csv[..size])
      true
    } catch _ {
      false
    }

    expect is_accepted == (pressures_csv[size..] == "far,200\n")
  }
}
