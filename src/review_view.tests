import ./bench { Bench, sample }
import ./fixtures { kit_of }
import ./keys { escape }

test "Tab shows every slot of the job, and what's missing, and Esc goes back" {
  var bench = Bench.new(sample())
  screen = bench.press("cap\r\t")
  expect screen.contains(
    "A-1 LED-GRN k1 5 stays, 5 short\nA-2 RES-10K no reel\nA-3 RES-10K no reel\n"
      + "B-1 CAP-100N o1 50 in A-2\n"
  )
  expect screen.contains("1 reel holds too few parts for the run.")
  expect screen.contains("A-2 has no reel. Go back and pick one. (1 more to settle)")
  expect bench.press(escape).contains("✓ CAP-100N o1")
}

test "a reel that the walk reaches too late has to be scanned off first" {
  var bench = Bench.new(kit_of("r1,RES,50,A,2 x1,X,50,A,3", "A,1,RES,1", "A-1=r1"))
  expect bench.press("\t").contains("A-1 needs r1, but the walk only gets to it later, in A-2.")
  expect bench.press("x1\r").contains("x1 isn't a reel that has to come off first.")
  screen = bench.press("r1\r")
  expect screen.contains("Took r1 off A-2.") and screen.contains("A-1 RES r1 50 shelf")
  expect screen.contains("Ready.")
}

test "Enter doesn't start a changeover that has an obstacle" {
  var bench = Bench.new(sample())
  expect bench.press("\t\r").contains("Check the selection")
}

test "the check screen says nothing of a blank, or of a scan that it didn't ask for" {
  (picks, keys) = each(("A-1=r1", " \r"), ("", "r1\r"))
  var bench = Bench.new(kit_of("r1,RES,50,A,2", "A,1,RES,1", picks))
  screen = bench.press("\t")
  expect bench.press(keys) == screen
}
