// Reads a layout's lines as a tree that grows from the boiler. A line is known by its position in
// the layout.

// One line as the layout gives it. Its upstream is another line's name, or the boiler's.
pub data Link { name: Text, upstream: Text? }

pub type Fault =
  | named_twice(line: Text)
  | stranded(line: Text, upstream: Text?)
  | cycle(lines: List<Text>)  // Each is fed by the next, and the last by the first.

pub Fault is Shown {
  fn text(self) -> Text {
    match self {
      :named_twice(line) => "the name {line} is used twice"
      :stranded(line, none) => "line {line} is stranded: it has no upstream line"
      :stranded(line, some(upstream)) =>
        "line {line} is stranded: its upstream line {upstream} isn't in the layout"
      :cycle(lines) => "line {lines[0]} is in a cycle: {lines.join(" <- ")} <- {lines[0]}"
    }
  }
}

pub type Tree {
  pub readonly upstream: List<Size?>,  // This is none for a line that the boiler feeds.
  depth: List<Size>,
}

pub fn Tree.of(boiler: Str, links: [Link]) -> Tree {
  upstream = find_upstreams(boiler, links)
  depth = find_depths(links, upstream)
  Tree { upstream, depth }
}

// Lists every line, each one after the line that feeds it.
pub fn Tree.flow_order(self) -> List<Size> {
  var order = List.filled_by(@depth.size, line => Size(line))
  order.sort_by_int(line => @depth[line])
  order
}

fn find_upstreams(boiler: Str, links: [Link]) -> List<Size?> {
  var positions = Map<Text, Size>()
  for line, link in links {
    if link.name == boiler or positions.has(link.name) { fail Fault.named_twice(link.name) }
    positions[link.name] = line
  }

  var upstream = List<Size?>()
  for link in links {
    name = link.upstream else fail Fault.stranded(link.name, none)
    position = positions.get(name)
    if position is none and name != boiler { fail Fault.stranded(link.name, name) }
    upstream.push(position)
  }

  upstream
}

// A line that the boiler feeds has a depth of 1.
fn find_depths(links: [Link], upstream: [Size?]) -> List<Size> {
  var depth = List.filled(upstream.size, Size(0))  // 0 stands for a depth that isn't known yet.
  for start in 0..upstream.size {
    var path: List<Size> = [start]
    while path.last() is some(line) {
      if depth[line] > 0 {
        _ = path.pop()
      } else if upstream[line] is some(feeder) {
        if depth[feeder] > 0 {
          depth[line] = depth[feeder] + 1
        } else if path.size <= upstream.size {
          path.push(feeder)
        } else {
          // A path with more steps than there are lines has entered a cycle and can't leave it.
          fail Fault.cycle(cycle_through(line, upstream).map(member => links[member].name))
        }
      } else {
        depth[line] = 1
      }
    }
  }

  depth
}

// Lists the cycle that a line is in, starting with the member that's first in the layout.
fn cycle_through(line: Size, upstream: [Size?]) -> List<Size> {
  var members: List<Size> = [line]
  while upstream[members[members.size - 1]] is some(feeder) and feeder != line {
    members.push(feeder)
  }

  first = members.find_min_by(member => member) else panic("a cycle has a member")
  members[first..] + members[..first]
}
