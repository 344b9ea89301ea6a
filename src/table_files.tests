import io
import system { FakeDisk }

with Fs, Disk, FileInfo, FileControl = FakeDisk.new()

const bounds = Bounds { low_kpa: 100.0, high_kpa: 1100.0, least_ratio: 0.5, greatest_ratio: 1.5 }

test "the bounds are the rows' extremes, in every spelling that the C module reads" {
  expect bounds_of("# kPa ratio\n100 1\n\n300 1.5 # 9 9\n700 0.5\n1100 1.2\n") == bounds
  expect bounds_of(" +1e2\t.5\r\n1100.\u{b}\u{c}15E-1#") == bounds
  expect bounds_of(concat(["100 0.5 # 25 ", [0xb0], "C\n1100 1.5"])) == bounds
}

test "a file that isn't rows of two numbers has no bounds" {
  expect bounds_of(each("", "# 100 1\n", "100 1\n300\n", "100 1 2\n", "100 nan\n", "0x64 1\n"))
    is none
}

test "only a visible file that ends in .ratios is a table" {
  io.make_folders("tables")
  io.save("tables/mild.ratios", "100 0.5\n1100 1.5\n")
  io.save("tables/.mild.ratios", "an editor's copy")
  io.save("tables/mild.ratios.old", "not a table")
  expect find_bounds(read("tables")) == Map.of_pairs([("mild", bounds)])

  io.save("tables/new.ratios", "100 x\n")
  expect find_bounds(read("tables")) fails Damage {
    message: "new.ratios: it isn't a table of decimal numbers",
  }
}

test "a folder or a table that can't be read says why" {
  expect read("tables") fails Damage { message: "no such file or folder" }
  io.make_folders("tables/odd.ratios")
  expect read("tables") fails Damage { message: "odd.ratios: it's a folder" }
}
