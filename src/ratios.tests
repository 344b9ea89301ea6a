// These tests call the real C code, in its sandbox.
import sim
import tasks

fn opened() -> Tables {
  :ok(tables) = Tables.open() else panic("the module answers")
  tables
}

fn file(amine: Str, contents: [u8]) -> TableFile { TableFile { amine, contents } }

const good_texts = embed "../testdata/ratios/"

fn good_tables() -> Tables {
  var files = List<TableFile>()
  for (name, text) in good_texts {
    if name.strip_suffix(".ratios") is some(amine) { files.push(file(amine, text)) }
  }

  tables = opened()
  expect tables.load(files) is :ok(_)
  tables
}

fn ratios_of(tables: Tables, amine: Str, pressures: [F64]) -> List<F64> {
  :ok(some(bounds)) = tables.bounds(amine) else panic("the amine has a table")
  :ok(ratios) = tables.ratios(amine, pressures, bounds) else panic("the module answers")
  ratios
}

fn complaint(contents: [u8]) -> Text? {
  :failed(failure) = opened().load([file("a", contents)]) else return none
  failure.message
}

test "a ratio is a row's, or is on the straight line between two rows" {
  tables = good_tables()
  expect ratios_of(tables, "mild", [100.0, 200.0, 300.0, 700.0, 1100.0])
    == [0.5, 1.0, 1.5, 1.25, 1.0]
  expect ratios_of(tables, "volatile", [600.0, 1100.0]) == [6.5, 9.0]
}

test "rounding never takes a ratio outside its table" {
  pressures = List.filled_by(10_001, i => 100.0 + F64(i) / 10.0)
  expect ratios_of(good_tables(), "flat", pressures).all(ratio => ratio == 0.1)
}

test "a table's bounds are its extremes, and only an exact name finds it" {
  tables = good_tables()
  bounds = Bounds { low_kpa: 100.0, high_kpa: 1100.0, least_ratio: 0.5, greatest_ratio: 1.5 }
  expect tables.bounds("mild") == :ok(bounds)
  expect tables.bounds(each("mil", "mild\0", "about", "")) == :ok(none)
}

test "tables that were lost in a crash aren't taken for missing" {
  expect opened().bounds("mild") is :failed(_)
}

test "a load keeps nothing from the one before, even if it fails" {
  tables = good_tables()
  expect tables.load([file("mild", "100 2\n300 4\n")]) is :ok(_)
  expect ratios_of(tables, "mild", [200.0]) == [3.0]
  expect tables.bounds("volatile") == :ok(none)

  expect tables.load([file("mild", "100 2\n300 4\n"), file("volatile", "")]) is :failed(_)
  expect tables.bounds("mild") is :failed(_)
}

test "a damaged table is refused, with its file and line" {
  expect complaint("100 1\n300 2\n300 3\n")
    == "a.ratios: line 3: the pressure must be higher than the row before"
  expect complaint("100 1\n300 0\n")
    == "a.ratios: line 2: the ratio must be from 0.000001 to 1000000"
  expect complaint("100 1\n300 2,5\n") == "a.ratios: line 2: expected a pressure and a ratio"
  expect complaint("100 1\n") == "a.ratios: a table needs at least two rows"
  expect complaint("") == "a.ratios: a table needs at least two rows"
}

test "a table that stops in the middle of a row is refused" {
  expect complaint("100 4.0\n450 9.0\n1500 1")
    == "a.ratios: line 3: it doesn't end with a newline, so the file may be half written"
}

test "a ratio that isn't positive, or is outside its table's bounds, is never returned" {
  tables = good_tables()
  sim.allow_panics(1)
  wrong = each(0.0, -1.0, 0.49, 1.51, F64.infinity(), F64.infinity() - F64.infinity())
  Ratios.ratios.answer_next(:ok([1.0, wrong]))
  expect tasks.isolated(() => ratios_of(tables, "mild", [200.0, 200.0])) fails tasks.StopReport {
    reason: :panic,
    ..,
  }
}
