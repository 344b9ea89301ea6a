// Reads a layout's lines as a tree that grows from the boiler. A line is known by its position in
// the layout.

import printf

// One line as the layout gives it. Its upstream is another line's name, or the boiler's.
pub data Link { name: Text, upstream: Text? }

pub type Fault =
  | named_twice(line: Text)
  | stranded(line: Text, upstream: Text?)
  | cycle(lines: List<Text>)  // Each is fed by the next, and the last by the first.

pub Fault is Shown {
  fn text(self) -> Text {
    match self {
      :named_twice(line) => "the name {line} is used twice"
      :stranded(line, some(upstream)) if not upstream.is_blank() => {
        shown = printf.replace_control_chars(upstream)
        "line {line} is stranded: its upstream line {shown} isn't in the layout"
      }
      :stranded(line, _) => "line {line} is stranded: it has no upstream line"
      :cycle(lines) => "line {lines[0]} is in a cycle: {lines.join(" <- ")} <- {lines[0]}"
    }
  }
}

pub type Tree {
  pub readonly upstream: List<Size?>,  // This is none for a line that the boiler feeds.
  depth: List<Size>,
}
  // Each step upstream is to a lesser depth, so it can't come round again, and ends at the boiler.
  claim @depth.size == @upstream.size
  claim every line, above in @upstream {
    if above is some(feeder) { feeder < @depth.size and @depth[feeder] < @depth[line] }
  }

// Whether `upstream` says just what the links do.
spec fn follows(upstream: [Size?], boiler: Str, links: [Link]) -> Bool {
  upstream.size <= links.size and every line, above in upstream {
    match above {
      some(feeder) => feeder < links.size and links[line].upstream == links[feeder].name
      none => links[line].upstream is some(name) and name == boiler
    }
  }
}

spec fn has_distinct_names(boiler: Str, links: [Link]) -> Bool {
  every line, link in links {
    link.name != boiler and every earlier in 0..line { links[earlier].name != link.name }
  }
}

pub fn Tree.of(boiler: Str, links: [Link]) -> Tree {
  claim if succeeds {
    result.upstream.size == links.size and follows(result.upstream, boiler, links)
  }

  // So no upstream name could mean two things.
  claim if succeeds { has_distinct_names(boiler, links) }

  upstream = find_upstreams(boiler, links)
  depth = find_depths(links, upstream)
  Tree { upstream, depth }
}

// Lists every line, each one after the line that feeds it.
pub fn Tree.flow_order(self) -> List<Size> {
  claim result.size == @upstream.size
  claim every line in 0..@upstream.size { result.has(line) }
  claim every at, line in result {
    line < @upstream.size and every later in at..result.size { @upstream[line] != result[later] }
  }

  var order = List.filled_by(@depth.size, line => Size(line))
  order.sort_by_int(line => @depth[line])
  order
}

// A last line is one that feeds no other.
pub spec fn Tree.is_last(self, line: Int) -> Bool {
  every above in @upstream { not (above is some(feeder) and feeder == line) }
}

// Says of each line whether it's a last one.
pub fn Tree.last_lines(self) -> List<Bool> {
  claim result.size == @upstream.size
  claim every line, is_last in result { is_last == @is_last(line) }

  var is_last = List.filled(@upstream.size, true)
  for above in @upstream {
    if above is some(feeder) { is_last[feeder] = false }
  }

  is_last
}

fn find_upstreams(boiler: Str, links: [Link]) -> List<Size?> {
  claim if succeeds { result.size == links.size and follows(result, boiler, links) }
  claim if succeeds { has_distinct_names(boiler, links) }

  var positions = Map<Text, Size>()
  for line, link in links {
    invariant every name, at in positions { at < links.size and links[at].name == name }
    invariant every done in 0..line {
      positions.get(links[done].name) == done and links[done].name != boiler
    }

    if link.name == boiler or positions.has(link.name) { fail Fault.named_twice(link.name) }
    positions[link.name] = line
  }

  var upstream = List<Size?>()
  for line, link in links {
    invariant upstream.size == line and follows(upstream, boiler, links)

    name = link.upstream else fail Fault.stranded(link.name, none)
    position = positions.get(name)
    if position is none and name != boiler { fail Fault.stranded(link.name, name) }
    upstream.push(position)
  }

  upstream
}

// Whether each depth that's known is greater than its feeder's, which is known too.
spec fn is_ranked(upstream: [Size?], depth: [Size]) -> Bool {
  depth.size == upstream.size and every line, above in upstream {
    if depth[line] > 0 and above is some(feeder) {
      feeder < depth.size and 0 < depth[feeder] < depth[line]
    }
  }
}

// A line that the boiler feeds has a depth of 1.
fn find_depths(links: [Link], upstream: [Size?]) -> List<Size> {
  claim if succeeds {
    is_ranked(upstream, result) and every depth in result { depth > 0 }
  }

  var depth = List.filled(upstream.size, Size(0))  // 0 stands for a depth that isn't known yet.
  for start in 0..upstream.size {
    var path: List<Size> = [start]
    while path.last() is some(line) {
      invariant depth[start] > 0 or (path.size > 0 and path[0] == start)

      if depth[line] > 0 {
        _ = path.pop()
      } else if upstream[line] is some(feeder) {
        if depth[feeder] > 0 {
          depth[line] = depth[feeder] + 1
        } else if path.size <= upstream.size {
          path.push(feeder)
        } else {
          // A path with more steps than there are lines has entered a cycle and can't leave it.
          fail Fault.cycle(cycle_through(line, upstream).map(member => links[member].name))
        }
      } else {
        depth[line] = 1
      }
    }
  }

  depth
}

// Lists the cycle that a line is in, starting with the member that's first in the layout.
fn cycle_through(line: Size, upstream: [Size?]) -> List<Size> {
  var members: List<Size> = [line]
  while upstream[members[members.size - 1]] is some(feeder) and feeder != line {
    members.push(feeder)
  }

  first = members.find_min_by(member => member) else panic("a cycle has a member")
  members[first..] + members[..first]
}
