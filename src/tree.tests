fn layout(lines: [(Str, Str?)]) -> List<Link> {
  lines.map(((name, upstream)) => Link { name, upstream })
}

fn complaint(lines: [(Str, Str?)]) -> Text? {
  _ = Tree.of("boiler", layout(lines)) catch fault { return "{fault}" }
  none
}

test "lines may be listed in any order" {
  tree = Tree.of("boiler", layout([("far", "main"), ("main", "boiler"), ("near", "boiler")]))
  expect tree.upstream == [1, none, none]
  expect tree.flow_order() == [1, 2, 0]
  expect tree.last_lines() == [true, false, true]
}

test "a cycle names its own lines, and not one that only hangs from it" {
  expect complaint([("tail", "b"), ("a", "c"), ("b", "a"), ("c", "b"), ("main", "boiler")])
    == "line a is in a cycle: a <- c <- b <- a"
  expect complaint([("a", "a")]) == "line a is in a cycle: a <- a"
}

test "the stranded line is the one where the way to the boiler breaks" {
  expect complaint([("tail", "a"), ("a", "gone")])
    == "line a is stranded: its upstream line gone isn't in the layout"
  expect complaint([("a", none)]) == "line a is stranded: it has no upstream line"
}

test "a line can't have two upstream lines, or the boiler's name" {
  expect complaint([("a", "boiler"), ("b", "a"), ("b", "boiler")]) == "the name b is used twice"
  expect complaint([("boiler", "boiler")]) == "the name boiler is used twice"
}

test "a long chain can be listed from its far end" {
  links = List.filled_by(20_000, i => Link { name: "{i}", upstream: "{i + 1}" })
  expect Tree.of("20000", links).flow_order() == List.filled_by(20_000, i => Size(19_999 - i))
}

// Lines 0 to 3 exist, 4 is the boiler and 5 doesn't exist.
test "every layout of four lines is accepted or rejected as it should be" {
  for code in 0..6.pow(4) {
    feeders = List.filled_by(4, line => code / 6.pow(line) % 6)
    links = List.filled_by(4, line => Link { name: "{line}", upstream: "{feeders[line]}" })
    is_tree = [0, 1, 2, 3].all(line => leads_to(feeders, line, 4))
    tree = Tree.of("4", links) catch fault {
      expect not is_tree
      expect match fault {
        :stranded(line, _) => feeders[number(line)] == 5
        :cycle(lines) => lines.all(line => leads_to(feeders, number(line), number(line)))
        :named_twice(_) => false
      }

      continue
    }

    expect is_tree
    order = tree.flow_order()
    expect order.sorted() == [0, 1, 2, 3]
    for at, line in order { expect feeders[line] == 4 or order[..at].has(feeders[line]) }
  }
}

fn number(name: Str) -> Int { name.to_int() else panic("these names are numbers") }

fn leads_to(feeders: [Int], start: Int, goal: Int) -> Bool {
  var line = start
  for _ in 0..feeders.size {
    line = feeders.get(line) else return false
    if line == goal { return true }
  }

  false
}
