import ./bench { Bench, complete_kit, finished_with_many_splices, one_short_reel, two_slots }
import ./fixtures { kit_of }
import ./keys { down, escape, up }

// Scans the first two of bank B's three steps, and goes back to picking.
fn half_done(other_reels: Str) -> Bench {
  reels = "R1,P,100,B,1 R2,Q,100,, R3,S,100,, {other_reels}"
  var bench = Bench.new(kit_of(reels, "A,1,P,1 B,2,Q,1 B,3,S,1", "A-1=R1 B-2=R2 B-3=R3"))
  expect bench.press("\t\r")
    .contains("> B-1 Take off R1 P keep for A-1\nB-2 Load R2 Q\nB-3 Load R3 S\nA-1 Load R1 P\n\n")
  _ = bench.press("R1\rR2\r{escape}")
  bench
}

test "each scan ticks off a step, and short reels are warned of to the end" {
  var bench = Bench.new(complete_kit())
  expect bench.press("\t\r").contains("Bank A, slot 2: Take off o1 (CAP)")

  halfway = bench.press("o1\rr1\r")
  expect halfway.contains(
    "✓ A-2 Take off o1 CAP keep for B-1\n✓ A-2 Load r1 RES 3 short\n"
      + "> B-1 Take off x1 XTAL to the shelf\nB-1 Load o1 CAP\n"
  )
  expect halfway.contains("Loaded r1 in A-2, but it's 3 short for the run.")

  finished = bench.press("x1\ro1\r")
  expect finished.contains("4 of 4 done") and finished.contains("Finished.")
  expect finished.contains("Too few parts for the run in A-1, A-2.")
}

test "a wrong scan ticks off nothing, and doesn't spoil the next" {
  (label, message) = each(
    ("r1", "Wrong reel: that's r1. Scan o1."),
    ("k1", "k1 is in its place, so leave it there. Scan o1."),
    ("zz", "There's no reel zz. Scan o1."),
  )
  var bench = Bench.new(complete_kit())
  screen = bench.press("\t\r{label}\r")
  expect screen.contains(message) and screen.contains("0 of 4 done")
  expect bench.press("o1\r\n").contains("1 of 4 done")
  expect bench.press("r1\r\n").contains("2 of 4 done")
}

test "a standby is a wrong scan, and is kept when its slot is loaded and after going back" {
  var bench = Bench.new(two_slots("A-1=R1 A-2=R2+R3"))
  expect bench.press("\t\rR1\rR3\r").contains("Wrong reel: that's R3. Scan R2.")
  expect bench.press("R2\r").contains("2 of 2 done")
  expect bench.press(escape).contains("+ P R3 400 A-2 standby 1")
}

test "short reels that the warning has no room to name are counted" {
  (count, ending) = each((6, "A-6."), (7, "A-6, and 1 more."), (40, "A-6, and 34 more."))
  reels = List.filled_by(count, i => "r{i},RES,9,A,{i + 1}").join(" ")
  job = List.filled_by(count, i => "A,{i + 1},RES,1").join(" ")
  var bench = Bench.new(kit_of("enough,RES,10,A,0 unused,RES,0,B,1 {reels}", "A,0,RES,1 {job}"))
  expect bench.press("\t").contains("\n{count} reels hold too few parts for the run.\n")
  expect bench.press("\r").contains("for the run in A-1, A-2, A-3, A-4, A-5, {ending}\n")
}

test "after going back, the order has only the steps that were left" {
  var bench = Bench.new(complete_kit())
  _ = bench.press("\t\ro1\rr1\r{escape}")
  screen = bench.press("\t\r")
  expect screen.contains("0 of 2 done") and screen.contains("Bank B, slot 1: Take off x1")
}

test "after going back, the bank that's half done comes first" {
  var bench = half_done("")
  expect bench.press("\t\r").contains("> B-3 Load R3 S\nA-1 Load R1 P\n\n")

  _ = bench.press(escape)
  expect bench.press("\t\r").contains("> B-3 Load R3 S\nA-1 Load R1 P\n\n")
}

test "after going back, a half-done bank waits if it now needs a reel that's in another bank" {
  var bench = half_done("R4,S,100,C,1")
  expect bench.press("s\r").contains("Put R3 back.")
  expect bench.press("{down}\r").contains("Picked R4 for B-3.")
  expect bench.press("\t\r")
    .contains("> A-1 Load R1 P\nC-1 Take off R4 S keep for B-3\nB-3 Load R4 S\n\n")
}

test "a take-off on the check screen doesn't change which bank is half done" {
  var bench = Bench.new(
    kit_of(
      "R1,P,100,B,1 R2,Q,100,, R3,S,100,, R4,S,100,C,2",
      "A,1,P,1 B,2,Q,1 C,1,S,1",
      "A-1=R1 B-2=R2 C-1=R3",
    )
  )
  _ = bench.press("\t\rR1\r{escape}")
  expect bench.press("s{down}\r\tR4\r").contains("Took R4 off C-2.")
  expect bench.press("\r").contains("> B-2 Load R2 Q\nA-1 Load R1 P\nC-1 Load R4 S\n\n")
}

test "the splices are listed once the order is finished" {
  var bench = Bench.new(two_slots("A-1=R1 A-2=R2+R3"))
  expect not bench.press("\t\rR1\r").contains("splice")
  expect bench.press("R2\r").contains("Slot Standby Part Splice\nA-2 R3 P after 30 boards\n\n")

  bench = Bench.new(one_short_reel("A-1=+R2+R3"))
  expect bench.press("\t\r").contains("\nA-1 R2 P after 33 boards\nA-1 R3 P after 83 boards\n\n")
}

test "the arrows scroll to every splice, and after Tab to every step" {
  var bench = finished_with_many_splices()
  expect bench.press("").contains("40 splices in the run")
  for i in 0..40 {
    expect bench.press(if i == 0 { "" } else { down }).contains("A-{i} s{i} P after {i} board")
  }

  expect bench.press("\t" + up.repeat(39)).contains("✓ A-0 Load r0")
}
