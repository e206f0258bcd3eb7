// What has to hold on every screen.
import ./bench { Bench, complete_kit, one_short_reel, sample, two_slots }
import ./fixtures { reel_named, slot_named }
import ./keys { ctrl_p, ctrl_q, ctrl_r, ctrl_s, down, end_key, escape }

test "the help names Enter, and Ctrl-Q quits even from a dialog" {
  var bench = Bench.new(sample())
  expect bench.press("").contains("Enter pick or put back Esc clear Tab check Ctrl-Q quit")
  _ = bench.press("res\r{ctrl_q}")
  expect bench.session.has_quit()
}

test "a slot is listed as short until its standbys cover it, and then it needs a splice" {
  var bench = Bench.new(one_short_reel())
  expect bench.press("").contains("\nA-1 P 200 short\n")

  screen = bench.press_on("R2", ctrl_s)
  expect screen.contains("\nA-1 P 50 short\n")
  expect screen.contains("R2 is a standby for A-1, but it's 50 short for the run.")
  expect bench.press("\t").contains("A-1 P R1 100 stays, 50 short\n")
  expect bench.press("\r").contains("Too few parts for the run in A-1.")

  _ = bench.press(escape)
  expect not bench.press_on("R3", ctrl_s).contains("short")
  checked = bench.press("\t")
  expect checked.contains("A-1 P R1 100 stays, needs a splice\n")
    and not checked.contains("too few")
  finished = bench.press("\r")
  expect finished.contains("0 of 0 done") and not finished.contains("Too few")
}

test "a standby only counts for its own slot, on every screen" {
  var bench = Bench.new(two_slots("A-1=R1 A-2=R2+R3"))
  screen = bench.press("")
  expect screen.contains("1 slot short") and screen.contains("has a reel.\nA-1 P 50 short\n╰")
  expect bench.press("\t")
    .contains("A-1 P R1 50 shelf, 50 short\nA-2 P R2 30 shelf, needs a splice\n")
  expect bench.press("\r").contains("> A-1 Load R1 P 50 short\nA-2 Load R2 P\n\n")
  expect bench.press("R1\rR2\r").contains("for the run in A-1.\nLoaded R2 in A-2.\n")
}

test "no keys or scans disturb a shared feeder, on a screen of any size" (
  choices: List<u8>,
  columns: u8,
  rows: u8,
) {
  set_time_limit(480s)
  keys = [
    "\r",
    "\t",
    "\t\r",
    escape,
    down,
    end_key,
    "e",
    "k1\r",
    "o1\r",
    "r1\r",
    "r2\r",
    "x1\r",
    ctrl_p,
    ctrl_r,
    ctrl_s,
  ]
  var bench = Bench.new(each(sample(), complete_kit()), (Int(columns), Int(rows)))
  for choice in choices {
    _ = bench.press(keys[choice % keys.size])
    line = bench.app.kit().line
    expect line.reel_in(slot_named(line, "A-1")) == reel_named(line, "k1")
  }
}
