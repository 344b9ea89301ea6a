// These tests call the real C code, in its sandbox.
import grants
import sim
import tasks

fn opened(folder: grants.Readable) -> Tables {
  :ok(tables) = Tables.open(folder) else panic("the module answers")
  tables
}

fn good_tables() -> Tables {
  tables = opened(grants.readable("testdata/ratios"))
  expect tables.load() == :ok(true)
  tables
}

fn ratios_of(tables: Tables, amine: Str, pressures: [F64]) -> List<F64> {
  :ok(some(bounds)) = tables.bounds(amine) else panic("the amine has a table")
  :ok(ratios) = tables.ratios(amine, pressures, bounds) else panic("the module answers")
  ratios
}

fn complaint(folder: grants.Readable) -> Text? {
  :failed(failure) = opened(folder).load() else return none
  failure.message
}

test "a ratio is a row's, or is on the straight line between two rows" {
  tables = good_tables()
  expect ratios_of(tables, "mild", [100.0, 200.0, 300.0, 700.0, 1100.0])
    == [0.5, 1.0, 1.5, 1.25, 1.0]
  expect ratios_of(tables, "volatile", [600.0, 1100.0]) == [6.5, 9.0]
}

test "rounding never takes a ratio outside its table" {
  pressures = List.filled_by(10_001, i => 100.0 + F64(i) / 10.0)
  expect ratios_of(good_tables(), "flat", pressures).all(ratio => ratio == 0.1)
}

test "a table's bounds are its extremes, and only an exact name finds it" {
  tables = good_tables()
  bounds = Bounds { low_kpa: 100.0, high_kpa: 1100.0, least_ratio: 0.5, greatest_ratio: 1.5 }
  expect tables.bounds("mild") == :ok(bounds)
  expect tables.bounds(each("mil", "mild\0", "about", "")) == :ok(none)
}

test "tables that were lost in a crash aren't taken for missing" {
  expect opened(grants.readable("testdata/ratios")).bounds("mild") is :failed(_)
}

test "a damaged table is refused, with its file and line" {
  expect complaint(grants.readable("testdata/unsorted"))
    == "a.ratios: line 3: the pressure must be higher than the row before"
  expect complaint(grants.readable("testdata/zero_ratio"))
    == "a.ratios: line 2: the ratio must be from 0.000001 to 1000000"
  expect complaint(grants.readable("testdata/not_numbers"))
    == "a.ratios: line 2: expected a pressure and a ratio"
  expect complaint(grants.readable("testdata/one_row"))
    == "a.ratios: a table needs at least two rows"
}

test "a table that stops in the middle of a row is refused" {
  expect complaint(grants.readable("testdata/cut_short"))
    == "a.ratios: line 3: it doesn't end with a newline, so the file may be half written"
}

test "a ratio that isn't positive, or is outside its table's bounds, is never returned" {
  tables = good_tables()
  sim.allow_panics(1)
  wrong = each(0.0, -1.0, 0.49, 1.51, F64.infinity(), F64.infinity() - F64.infinity())
  Ratios.ratios.answer_next(:ok([1.0, wrong]))
  expect tasks.isolated(() => ratios_of(tables, "mild", [200.0, 200.0])) fails tasks.StopReport {
    reason: :panic,
    ..,
  }
}
