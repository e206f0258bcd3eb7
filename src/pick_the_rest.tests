// Ctrl-P, on the screen. autopick.tests has the choice of reels.
import ./bench { Bench, bench_of, two_slots }
import ./fixtures { kit_of, picks_of }
import ./keys { backspace, ctrl_p, ctrl_r, ctrl_s, down, escape }
import ./notice { Tone }

fn two_parts() -> Bench {
  bench_of("R1,P,200,, R2,P,900,, R3,Q,500,,", "A,1,P,1 A,2,Q,1")
}

// Presses Ctrl-P, expects this notice, and returns the screen.
fn Bench.pick_the_rest(edit self, tone: Tone, text: Str) -> Text {
  screen = @press(ctrl_p)
  expect screen.contains("\n{text}\n")
  expect @app.stage is :picking(picker) and picker.notice?.tone == tone
  screen
}

test "Ctrl-P picks a reel for every slot, and then has nothing to pick" {
  var bench = two_parts()
  expect bench.press("").contains("Ctrl-P pick the rest")
  _ = bench.pick_the_rest(:good, "Picked 2 reels. 0 slots are still to pick.")
  expect picks_of(bench.app.kit()) == "A-1=R2 A-2=R3"
  _ = bench.pick_the_rest(:good, "There's nothing to pick.")
  expect picks_of(bench.app.kit()) == "A-1=R2 A-2=R3"
  expect bench.press("\t\r").contains("Note\n> A-1 Load R2 P\nA-2 Load R3 Q\n\n")
}

test "Ctrl-P only takes a reel from the line if the shelf's is short" {
  (count, steps) =
    each((100, "> A-2 Load R1 P"), (99, "> A-1 Take off R2 P keep for A-2\nA-2 Load R2 P"))
  var bench = bench_of("R1,P,{count},, R2,P,900,A,1", "A,2,P,1")
  _ = bench.pick_the_rest(:good, "Picked 1 reel. 0 slots are still to pick.")
  expect bench.press("\t\r").contains("Note\n{steps}\n\n")
}

test "Ctrl-P warns of a short pick, and gives it no standby" {
  var bench = bench_of("R1,P,50,A,1 R3,P,50,, R2,P,50,,", "A,2,P,1")
  screen = bench.pick_the_rest(
    :warning,
    "Picked 1 reel, but 1 is short for the run. 0 slots are still to pick.",
  )
  expect screen.contains("\nA-2 P 50 short\n") and picks_of(bench.app.kit()) == "A-2=R3"
}

test "a slot that was short before Ctrl-P doesn't make it a warning" {
  var bench = bench_of("R1,P,5,A,1 R2,P,5,, R3,P,100,,", "A,1,P,1 A,2,P,1 A,3,P,1", "A-2=R2")
  expect bench.pick_the_rest(:good, "Picked 1 reel. 0 slots are still to pick.")
    .contains("2 slots short")
}

test "Ctrl-P warns of the slots that are left, and an empty reel can still be picked by hand" {
  var bench = bench_of("R1,P,0,, R2,Q,500,,", "A,1,P,1 A,2,Q,1 A,3,S,1")
  _ = bench.pick_the_rest(:warning, "Picked 1 reel. 2 slots are still to pick.")
  _ = bench.pick_the_rest(:warning, "Picked 0 reels. 2 slots are still to pick.")
  expect picks_of(bench.app.kit()) == "A-2=R2"
  expect bench.press_on("R1", "\r").contains("Picked R1 for A-1")
  expect picks_of(bench.app.kit()) == "A-1=R1 A-2=R2"
}

test "Ctrl-P takes the slots in the order that they're listed" {
  var bench = bench_of("R1,P,200,, R2,P,300,,", "T10,1,P,1 T2,10,P,1 T2,9,P,1")
  _ = bench.pick_the_rest(:warning, "Picked 2 reels. 1 slot is still to pick.")
  expect picks_of(bench.app.kit()) == "T2-10=R1 T2-9=R2"
}

test "Ctrl-P keeps the earlier picks and the search, and Enter puts its pick back" {
  var bench = two_parts()
  _ = bench.press_on("R1", "\rzzz")
  expect bench.pick_the_rest(:good, "Picked 1 reel. 0 slots are still to pick.").contains("\nzzz\n")
  expect picks_of(bench.app.kit()) == "A-1=R1 A-2=R3"
  expect bench.press("{backspace.repeat(3)}q\r").contains("Put R3 back.")
  expect bench.press("\t{ctrl_p}").contains("A-2 has no reel.")
  expect picks_of(bench.app.kit()) == "A-1=R1"
}

test "Ctrl-P leaves the same reel selected" {
  var bench = two_parts()
  expect bench.press("p{down}{ctrl_p}\r").contains("Put R2 back.")
}

test "a reel that Ctrl-P picked may have to come off first" {
  var bench = bench_of("R1,P,500,A,2", "A,1,P,1")
  expect bench.press("{ctrl_p}\t")
    .replace("\n", " ")
    .contains("in A-2. Take it off now and scan it, or go back and pick another reel.")
  expect bench.press("R1\r\r").contains("Note\n> A-1 Load R1 P\n\n")
}

test "after going back, a reel that came off is on the shelf for Ctrl-P, and a loaded one stays" {
  var bench = bench_of(
    "R1,P,100,A,2 R2,P,900,, R3,P,500,B,1 R4,Q,100,,",
    "A,1,P,1 A,2,Q,1 C,1,P,1",
    "A-1=R2 A-2=R4 C-1=R3",
  )
  _ = bench.press("\t\rR2\rR1\r{escape}")
  _ = bench.press_on("R3", "\r{ctrl_p}")
  expect picks_of(bench.app.kit()) == "A-1=R2 A-2=R4 C-1=R1"
}

test "Ctrl-P does nothing while a slot is being chosen" {
  var bench = Bench.new(two_slots())
  dialog = bench.press("\r{down}")
  expect bench.press(ctrl_p) == dialog and not dialog.contains("Ctrl-P")
  _ = bench.press("\r")
  expect picks_of(bench.app.kit()) == "A-2=R1"

  bench = Bench.new(kit_of("R1,P,5,A,1 R2,P,5,A,2 R3,P,50,, R4,P,50,,", "A,1,P,1 A,2,P,1 A,3,P,1"))
  _ = bench.press_on("R3", "{ctrl_s}{down}{ctrl_p}\r")
  expect picks_of(bench.app.kit()) == "A-1=R1 A-2=R2+R3"
}

test "Ctrl-P does nothing off the pick screen, even with a row selected or a label half typed" {
  var bench = Bench.new(two_slots("A-1=R1 A-2=R2+R3"))
  for keys in ["\t{down}", "\r{down}R", "1\rR2\r", "{ctrl_r}4", "0\r{down}"] {
    before = bench.press_for_selection(keys)
    expect bench.press_for_selection(ctrl_p) == before and not before.0.contains("Ctrl-P")
  }

  expect bench.press("").contains("to record 40 boards")
}
