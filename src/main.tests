// The kit for the tests in scenes/, which run the real main on a simulated machine, with the real C
// module.
import json
import server/scenarios { CommandResult, HostProcess, run_command, start_command, write_file }
import ./plant { Concentration, Hundredths, Layout }
import ./pumps { Steps }
import ./samples { layout_json, pressures_csv }

const small_tables = embed "../testdata/ratios/"
const example_files = embed "../example/"
const one_line_files = embed "../testdata/one_line/"
const six_amines_files = embed "../testdata/six_amines/"

pub type Sample =
  | small              // the plant in samples.tests
  | example            // the one in example/, with deae a little dearer
  | returning_example  // the same, with the layout that has returns
  | one_line           // a loop of one line and one amine, in testdata/one_line
  | six_amines         // a plant that's hard to search, in testdata/six_amines

// Runs the scene on a machine that has the plant's layout.json, pressures.csv and ratios/.
pub fn with_plant(sample: Sample, scene: fn()) {
  scenarios.run(main, autostart: false, () => {
    match sample {
      :small => {
        write_file("layout.json", layout_json)
        write_file("pressures.csv", pressures_csv)
        for (name, text) in small_tables { write_file("ratios/{name}", text) }
      }
      :example => write_example("layout.json")
      :returning_example => write_example("layout_with_returns.json")
      :one_line => for (path, text) in one_line_files { write_file(path, text) }
      :six_amines => for (path, text) in six_amines_files { write_file(path, text) }
    }

    scene()
  })
}

fn write_example(layout_name: Str) {
  for (path, text) in example_files { write_file(path, text) }
  write_file("layout.json", contents(layout_name))
  edit_layout((edit layout) => { layout.amines[1].price_per_kg = 4.25 })
}

pub fn contents(path: Str) -> Text { scenarios.read_file(path) else panic("the file is there") }

pub fn edit_layout(change: fn(edit Layout)) {
  var layout = json.decode<Layout>(contents("layout.json"))
  change(edit layout)
  write_file("layout.json", json.encode(layout))
}

pub fn set_ceiling(mg_per_kg: Concentration) {
  edit_layout((edit layout) => { layout.ceiling_mg_per_kg = mg_per_kg })
}

pub fn set_upstream(line: Str, upstream: Text?) {
  edit_layout((edit layout) => {
    at = layout.lines.find_where(other => other.name == line) else panic("the line is there")
    layout.lines[at].upstream = upstream
  })
}

// Gives the first pumps a now_steps each.
pub fn set_pumps(now: [Steps]) {
  edit_layout((edit layout) => {
    for at, steps in now { layout.amines[at].pump.now_steps = steps }
  })
}

pub fn set_min_saving(a_day: Hundredths) {
  edit_layout((edit layout) => { layout.min_saving_per_day.cents = a_day.units })
}

// For the pressures and the tables, which a test may have to damage.
pub fn edit_file(path: Str, from: Str, to: Str) {
  text = contents(path)
  expect text.contains(from)
  write_file(path, text.replace(from, to))
}

fn command_line(options: Str) -> Text {
  "--layout layout.json --pressures pressures.csv --tables ratios {options}"
}

pub fn run_advisor(options: Str = "") -> CommandResult { run_command(command_line(options)) }

pub fn run_once(options: Str = "") -> CommandResult { run_advisor("--once {options}") }

pub fn expect_reading(exit_code: Int, text: Str) {
  expect run_once() == CommandResult { exit_code, stdout: text }
}

pub fn start_advisor(options: Str = "") -> HostProcess { start_command(command_line(options)) }

// The text below each heading that a running advisor has printed.
pub fn readings(advisor: HostProcess) -> List<Text> {
  advisor.stdout().split_text(" ==\n").list()[1..].map(part => copy part.cut_text("\n== ").0.trim())
}

pub fn last_reading(advisor: HostProcess) -> Text? { readings(advisor).last() }

// These figures were checked by hand.
pub const small_advice: Text = """
  Pump      Steps  Range  Feed (g/h)
  mild         10   0-40          50
  volatile      1   1-60         2.5
  Dose: 5.25 mg per kg of steam, with a ceiling of 20
  Cost: 2.79 a day

  Return line  Target pH  Predicted pH
  far               8.80          8.86
  main              8.50          9.30

  """

pub const example_advice: Text = """
  Pump             Steps  Range  Feed (g/h)
  morpholine          16  0-100          32
  deae                 0  0-100           0
  cyclohexylamine     44  0-100          66
  Dose: 4.9 mg per kg of steam, with a ceiling of 15
  Cost: 11.25 a day

  Return line  Target pH  Predicted pH
  header            8.50          8.51
  dryers            8.50          8.89
  heating           8.50          8.58
  tank farm         8.50          8.54

  """

pub const returning_advice: Text = """
  Pump             Steps  Range  Feed (g/h)  Returned (g/h)
  morpholine           0  0-100           0               0
  deae                25  0-100          50   41.269-57.631
  cyclohexylamine      8  0-100          12     6.245-7.963
  Dose: 3.1 mg per kg of steam
  With what returns: 5.476-6.38 mg per kg of steam, with a ceiling of 15
  Cost: 6.71 a day

  Return line  Target pH  Predicted pH
  header            8.50     8.53-8.69
  dryers            8.50     9.08-9.22
  heating           8.50     8.99-9.12
  tank farm         8.50     8.55-8.98

  """
