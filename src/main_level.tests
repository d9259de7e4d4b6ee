// How the command reads a level, and what it refuses.
import server/scenarios
import ./command { dyemap, printed, refusal }

test "the patch starts on the first colored cell, past a byte-order mark and holes" with scenarios {
  expected = """
    map:      5 cells in 3 regions
    par:      2 (proved shortest)
    solution: b g
    greedy:   2 moves, which matches par
              b g
    search:   0 states sifted, 0 dropped as surpassed
    """
  expect dyemap("", "\u{feff}..Rg\n.bbg\n") == printed(0, expected)
}

test "bad input is refused" with scenarios {
  expect dyemap("x") == refusal("\"x\": no such file or folder")
  expect dyemap("", "") == refusal("the map has no colored cells")
  expect dyemap("", "ab\na") == refusal("line 2: this row isn't as long as the first")
  expect dyemap("", "a.b") == refusal("holes cut off the cell at row 1, column 3")
  expect dyemap("", "ab.\n..a\n") == refusal("holes cut off the cell at row 2, column 3")
  expect dyemap("", "a{"BC".repeat(4096)}")
    == refusal("the level needs 16385 bits, and a mask holds 16384")
  expect dyemap("trap --states -1").exit_code == 2
}

test "walls that are drawn as # are refused" with scenarios {
  message = "a comment's # has to stand alone, and a hole is a period"
  expect dyemap("", "rg#bb\ngb#rr\nrb#gg\n") == refusal("line 1: {message}")
  expect dyemap("", "# A cut corner\n##gb\nrgbr\nbrgb\n") == refusal("line 2: {message}")
  expect dyemap("", "rgb\ngbr\ndye r 2#two\n") == refusal("line 3: {message}")
  expect dyemap("", "#note\nrgb\n") == refusal("line 1: {message}")
}

test "anything may follow a # that stands alone" with scenarios {
  input = "#\n# Level #3, with no ## walls\n\nrgb # top\ngbr\t#\n\nstart 1 1 # the corner\n"
  expected = """
    map:      6 cells in 6 regions
    par:      3 (proved shortest)
    solution: g b r
    greedy:   3 moves, which matches par
              g b r
    search:   0 states sifted, 0 dropped as surpassed
    """
  expect dyemap("", input) == printed(0, expected)
}

test "two maps in one file are refused" with scenarios {
  message = "a level has one map, with its rows together"
  expect dyemap("", "rgb\ngbr\n\nbrg\nrgb\n") == refusal("line 4: {message}")
  expect dyemap("", "# One\nrgb\ngbr\n# Two\ndye r 1\nbrg\nrgb\n") == refusal("line 6: {message}")
  expect dyemap("", "rgb\n\nrg\n") == refusal("line 3: {message}")
}

test "a carriage return ends a row's comment" with scenarios {
  expected = """
    map:      6 cells in 6 regions
    par:      3 (proved shortest)
    solution: g b r
    greedy:   3 moves, which matches par
              g b r
    search:   0 states sifted, 0 dropped as surpassed
    """
  expect dyemap("", "rgb # top\rgbr\r") == printed(0, expected)
}

test "a supply isn't lost in the comment above it, where line ends are mixed" with scenarios {
  expected = """
    map:      4 cells in 4 regions
    par:      none (there isn't enough dye for any solution)
    greedy:   stuck after 2 moves, with 1 cell left
              g b
    search:   0 states sifted, 0 dropped as surpassed
    """
  expect dyemap("", "# Cave\rdye g 1\r\nrgbg\n") == printed(1, expected)
}

test "carriage returns count toward gaps, and a mistake's line" with scenarios {
  expect dyemap("", "rgb\r\ngbr\rbr\n") == refusal("line 3: this row isn't as long as the first")
  expect dyemap("", "rgb\r\r\ngbr\n")
    == refusal("line 3: a level has one map, with its rows together")
}
