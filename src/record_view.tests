import ./bench { Bench, finished_with_many_splices, one_short_reel, two_slots }
import ./keys { ctrl_r, down, escape }

test "Ctrl-R only works on the finished screen" {
  var bench = Bench.new(two_slots("A-1=R1 A-2=R2+R3"))
  for keys in ["", "\t", "\r", "R1\r"] {
    screen = bench.press(keys)
    expect bench.press(ctrl_r) == screen and not screen.contains("Ctrl-R")
  }

  expect bench.press("R2\r").contains("Ctrl-R record the run")
  expect bench.press(ctrl_r).contains("How many boards were built?")
  expect bench.press("\r").contains(
    "\n50 parts are unaccounted for in A-1.\nR1: 50 in A-1 → 0 in A-1\n"
      + "R2: 30 in A-2 → 0 on the shelf\nR3: 400 on the shelf → 330 in A-2\n\n"
  )
}

test "the boards built are any number that --boards takes, or else the planned number" {
  (typed, boards) = each(
    ("", "100 boards"),
    ("40", "40 boards"),
    ("+1", "1 board"),
    ("007", "7 boards"),
    ("24019198012642645", "24,019,198,012,642,645 boards"),
  )
  var bench = Bench.new(one_short_reel("A-1=+R2+R3"))
  expect bench.press("\t\r{ctrl_r}").contains("just press Enter for 100.")
  expect bench.press("{typed}\r").contains("Press Ctrl-R to record {boards},")
}

test "a number of boards that --boards wouldn't take is refused, and doesn't spoil the next" {
  typed = each("0", "-1", "2.5", "R1", "1,000", "24019198012642646", "99999999999999999999")
  var bench = Bench.new(one_short_reel("A-1=+R2+R3"))
  screen = bench.press("\t\r{ctrl_r}{typed}\r")
  expect screen.contains("\n{typed} ") and screen.contains("How many boards were built?")
  expect bench.press("33\r").contains("to record 33 boards, which changes 1 reel.\n")
}

test "Esc goes from the question or the preview to the finished screen" {
  var bench = Bench.new(one_short_reel("A-1=+R2+R3"))
  finished = bench.press("\t\r")
  _ = bench.press(ctrl_r + each("4", "4\r"))
  expect bench.press(escape) == finished
  expect bench.press("{ctrl_r}\r").contains("to record 100 boards")
}

test "a long preview scrolls" {
  var bench = finished_with_many_splices()
  expect bench.press("{ctrl_r}\r").contains("which changes 80 reels.")
  expect bench.press(down.repeat(80)).contains("s39: 100 on the shelf → 39 in A-39")
}
