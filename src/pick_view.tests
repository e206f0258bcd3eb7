// The pick screen: searching, scanning and standbys. pick_the_rest.tests has Ctrl-P.
import ./bench { Bench, bench_of, one_short_reel, sample, two_slots }
import ./fixtures { kit_of, picks_of, reel_named, slot_named }
import ./keys { ctrl_s, down, escape }

// Reel 1005's label is also a piece of the part number on 1006 and 1007.
fn labels_like_parts() -> Bench {
  bench_of(
    "1005,RC0603FR-0710KL,500,, 1006,GRM1005C1H100J,500,, 1007,GRM1005C1H100J,500,, "
      + "1008,RC0603FR-0710KL,500,,",
    "B,2,RC0603FR-0710KL,1 A,1,RC0603FR-0710KL,1 A,2,GRM1005C1H100J,1",
    "A-2=1006+1007",
  )
}

// Every label is a piece of each of these part numbers.
const numbered_parts: List<Text> = ["P012345", "Q012345", "S012345"]

// A reel whose label is its number, and what the operator did to it by hand before any scan.
data NumberedReel { part: u8, is_mounted: Bool, by_hand: ByHand? }
type ByHand = pick | standby

test "typing lists the matching reels with their quantities and slots" {
  var bench = Bench.new(sample())
  screen = bench.press("10k res")
  expect screen.contains("\nRES-10K r1 5,000 A-2 +1 shelf\nRES-10K r2 7 A-2 +1 shelf, 3 short\n\n")
  expect screen.contains("3 slots still to pick")

  _ = bench.press(escape)
  expect bench.press("").contains("✓ LED-GRN k1 5 A-1 stays, 5 short\nXTAL-8M x1 50 none shelf")
}

test "the slots still to pick are listed with T2 before T10" {
  var bench = Bench.new(kit_of("", "T10,1,R,1 T2,10,R,1 T2,9,R,1"))
  expect bench.press("").contains("T2-9 R needs 10\nT2-10 R needs 10\nT10-1 R needs 10\n")
}

test "short slots come after those still to pick, by name, and all are counted" {
  reels = List.filled_by(5, i => "r{i},R,{i},T{10 - i},1").join(" ")
  job = List.filled_by(5, i => "T{10 - i},1,R,1").join(" ")
  var bench = Bench.new(kit_of(reels, "{job} Z,1,R,1"))
  screen = bench.press("")
  expect screen.contains("1 slot still to pick, 5 slots short")
  expect screen.contains(
    "\nZ-1 R needs 10\nT6-1 R 6 short\nT7-1 R 7 short\nT8-1 R 8 short\nT9-1 R 9 short\n"
  )
}

test "Enter picks the selected reel" {
  var bench = Bench.new(sample())
  screen = bench.press("cap\r")
  expect screen.contains("✓ CAP-100N o1 50 B-1 in A-2") and screen.contains("Picked o1 for B-1.")
  expect screen.contains("2 slots still to pick")
}

test "a dialog asks which slot a reel is for, and can be canceled" {
  var bench = Bench.new(sample())
  expect bench.press("res\r").contains("Which slot is r1 for?")
  expect not bench.press(escape).contains("Which slot")
  expect bench.press("\r{down}\r{down}\r").contains("A-3, in place of r1, 3 short")
  _ = bench.press("\r")
  expect picks_of(bench.app.kit()) == "A-1=k1 A-2=r2 A-3=r1"
}

test "a label is listed above the parts that it matches, and Enter picks its reel at once" {
  var bench = labels_like_parts()
  (screen, selected) = bench.press_for_selection("1005")
  expect screen.contains("Now\nRC0603FR-0710KL 1005 500 ") and selected.contains("RC0603FR")
  expect screen.contains("shelf\n✓ GRM1005C1H100J 1006 500 A-2 shelf\n+ GRM1005C1H100J 1007 ")
  expect bench.press("\r").contains("Picked 1005 for A-1.")

  for (label, reason) in [
    ("1005", "1005 is already picked for A-1."),
    ("1006", "1006 is already picked for A-2."),
    ("1007", "1007 is already a standby for A-2."),
  ] {
    refused = bench.press("{label}\r")
    expect refused.contains(reason) and refused.contains("Type pieces of a part number")
    expect picks_of(bench.app.kit()) == "A-1=1005 A-2=1006+1007"
  }

  expect bench.press("1008\r").contains("Picked 1008 for B-2.")
  expect bench.press("GRM\r").contains("Put 1006 back, with 1 standby.")
  expect picks_of(bench.app.kit()) == "A-1=1005 B-2=1008"
}

test "Ctrl-S on a label, and Enter on the rows below it, work as on any search" {
  var bench = labels_like_parts()
  expect bench.press("1005{down}\r").contains("Put 1006 back, with 1 standby.")
  _ = bench.press(escape)
  expect bench.press("1007\r1006{ctrl_s}").contains("\n1006\n")
  expect picks_of(bench.app.kit()) == "A-2=1007+1006"
}

test "a scanner that ends each label with CR and LF picks one reel after another" {
  var bench = bench_of("R1,P,500,, R2,Q,500,,", "A,1,P,1 A,2,Q,1")
  screen = bench.press("R1\r\nR2\r\n")
  expect screen.contains("Picked R2 for A-2.") and screen.contains("Type pieces of a part number")
  expect picks_of(bench.app.kit()) == "A-1=R1 A-2=R2"
}

test "a scan takes the slots by name, but the dialog and For slot take them in the files' order" {
  var bench = bench_of("R1,P,500,, R2,P,500,,", "B,2,P,1 A,10,P,1 A,2,P,1")
  expect bench.press("").contains("\nA-2 P needs 100\nA-10 P needs 100\nB-2 P needs 100\n")
  expect bench.press("p\r").contains("Which slot is R1 for?\nB-2\nA-10\nA-2\n")

  _ = bench.press(escape)
  _ = bench.press(escape)
  screen = bench.press("R1\r")
  expect screen.contains("Picked R1 for A-2.") and screen.contains("\nP R2 500 B-2 +2 shelf\n")
}

test "a scan's Enter answers the question of which slot, and its own reel isn't picked" {
  var bench = bench_of("R1,P,500,, R3,S,500,,", "A,1,P,1 A,2,P,1 A,3,S,1")
  expect bench.press("p\r").contains("Which slot is R1 for?")
  screen = bench.press("R3\r")
  expect screen.contains("Picked R1 for A-1.") and screen.contains("\np\n")
  expect picks_of(bench.app.kit()) == "A-1=R1"
}

test "a scan that's no reel's label is a search, and its Enter can put back another reel" {
  var bench = bench_of("1006,GRM1005C1H100J,500,,", "A,1,GRM1005C1H100J,1")
  screen = bench.press("1006\r1005\r")
  expect screen.contains("Put 1006 back.") and screen.contains("\n1005\n")
  expect screen.contains("\nA-1 GRM1005C1H100J needs 100\n") and picks_of(bench.app.kit()) == ""
}

test "a scan picks its own reel for the first open slot, or says why not, and changes no other" (
  plans: [NumberedReel; 6],
  scans: List<u8>,
) {
  set_time_limit(120s)
  rows = List.filled_by(6, at => {
    place = if plans[at].is_mounted { "T2,{at}" } else { "," }
    "{at},{numbered_parts[plans[at].part % 3]},500,{place}"
  })

  var bench = bench_of(rows.join(" "), "T10,1,P012345,1 T2,1,P012345,1 T2,0,Q012345,1")
  for at, plan in plans {
    key = if (plan.by_hand else continue) is :pick { "\r" } else { ctrl_s }
    if bench.press_on("{at}", key).contains("Which slot") { _ = bench.press("\r") }
  }

  for scan in scans.first_items(8) {
    var expected = copy bench.app.kit()
    reel = reel_named(expected.line, "{scan % 6}")
    slot = ["T2-0", "T2-1", "T10-1"]
      .map(name => slot_named(expected.line, name))
      .first_where(open => {
        expected.slot_served_by(reel) is none
          and expected.is_open(open)
          and expected.line.fits(open, reel)
      })

    if slot is some(open) { expected.pick(open, reel) }

    screen = bench.press("{scan % 6}\r")
    expect picks_of(bench.app.kit()) == picks_of(expected)
    expect screen.contains("Type pieces of a part number") and not screen.contains("Which slot")
    expect bench.app.stage is :picking(picker)
      and picker.notice is some(said)
      and (said.tone is :refusal) == (slot is none)
  }
}

test "Ctrl-S makes standbys, both screens show whose they are, and Enter puts one back" {
  var bench = Bench.new(one_short_reel())
  expect bench.press("").contains("Ctrl-S make the reel a standby")
  expect bench.press_on("R3", ctrl_s).contains("R3 is a standby for A-1.")
  expect bench.press_on("R2", ctrl_s)
    .contains("+ P R2 150 A-1 standby 2\n+ P R3 500 A-1 standby 1\n")
  expect bench.press("\t").contains("\nA-1 P R3 500 standby 1\nA-1 P R2 150 standby 2\n")

  _ = bench.press(escape)
  expect bench.press_on("R3", "\r").contains("Put R3 back.")
  expect picks_of(bench.app.kit()) == "A-1=R1+R2"
}

test "a reel that can't be a standby is refused with the reason" {
  (picks, label, reason) = each(
    ("", "R3", "No slot for that part has a reel yet."),
    ("A-1=R1 A-2=R2", "R1", "R1 is picked for A-1, so it can't be a standby."),
    ("A-1=R1 A-2=R2", "R4", "R4 is in C-1, and a standby has to be on the shelf."),
    ("A-1=R1 A-2=R2", "R5", "R5 holds no parts, so it can't be a standby."),
    ("A-1=R1 A-2=R2+R3", "R3", "R3 is already a standby for A-2."),
  )
  var bench = Bench.new(two_slots(picks))
  expect bench.press_on(label, ctrl_s).contains(reason) and picks_of(bench.app.kit()) == picks
}

test "Ctrl-S refuses a part that the job doesn't use, and a search that matches no reel" {
  var bench = Bench.new(sample())
  expect bench.press("xtal{ctrl_s}").contains("The new job doesn't use that part.")
  expect bench.press("zz{ctrl_s}").contains("No reel matches.")
}

test "Ctrl-S asks which slot only if several have a reel, and a standby goes back with the pick" {
  var bench = Bench.new(two_slots("A-2=R2"))
  expect bench.press_on("R3", ctrl_s).contains("R3 is a standby for A-2.")

  bench = Bench.new(two_slots("A-1=R1 A-2=R2"))
  dialog = bench.press_on("R3", ctrl_s)
  expect dialog.contains("Which slot is R3 a standby for?") and dialog.contains("A-2, 70 short")
  _ = bench.press("{ctrl_s}{escape}")
  expect picks_of(bench.app.kit()) == "A-1=R1 A-2=R2"

  _ = bench.press("{ctrl_s}{down}\r")
  expect picks_of(bench.app.kit()) == "A-1=R1 A-2=R2+R3"
  expect bench.press_on("R2", "\r").contains("Put R2 back, with 1 standby.")
  expect picks_of(bench.app.kit()) == "A-1=R1"
}

test "a reel that has come off the line can be a standby for one that was loaded" {
  var bench =
    Bench.new(kit_of("R1,P,5,, R2,P,50,A,2 R3,Q,50,,", "A,1,P,1 A,2,Q,1", "A-1=R1 A-2=R3"))
  _ = bench.press("\t\rR1\rR2\r{escape}")
  expect bench.press_on("R2", ctrl_s).contains("R2 is a standby for A-1.")
  expect bench.press("\t\r").contains("> A-2 Load R3 Q\n\n")
}
