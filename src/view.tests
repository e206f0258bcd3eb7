import ./bench { Bench, bench_of, complete_kit, one_short_reel, sample, two_slots }
import ./fixtures { kit_of, picks_of, reel_named, slot_named }
import ./keys { backspace, ctrl_p, ctrl_q, ctrl_r, ctrl_s, down, end_key, escape, up }
import ./kit { Kit }
import ./notice { Tone }
import ./sheets

test "typing lists the matching reels with their quantities and slots" {
  var bench = Bench.new(sample())
  screen = bench.press("10k res")
  expect screen.contains("\nRES-10K r1 5,000 A-2 +1 shelf\nRES-10K r2 7 A-2 +1 shelf, 3 short\n\n")
  expect screen.contains("3 slots still to pick")

  _ = bench.press(escape)
  expect bench.press("").contains("✓ LED-GRN k1 5 A-1 stays, 5 short\nXTAL-8M x1 50 none shelf")
}

test "the slots still to pick are listed with T2 before T10" {
  var bench = Bench.new(kit_of("", "T10,1,R,1 T2,10,R,1 T2,9,R,1"))
  expect bench.press("").contains("T2-9 R needs 10\nT2-10 R needs 10\nT10-1 R needs 10\n")
}

test "Enter picks the selected reel" {
  var bench = Bench.new(sample())
  screen = bench.press("cap\r")
  expect screen.contains("✓ CAP-100N o1 50 B-1 in A-2") and screen.contains("Picked o1 for B-1.")
  expect screen.contains("2 slots still to pick")
}

test "a dialog asks which slot a reel is for, and can be canceled" {
  var bench = Bench.new(sample())
  expect bench.press("res\r").contains("Which slot is r1 for?")
  expect not bench.press(escape).contains("Which slot")
  expect bench.press("\r{down}\r{down}\r").contains("A-3, in place of r1, 3 short")
  _ = bench.press("\r")
  expect picks_of(bench.app.kit()) == "A-1=k1 A-2=r2 A-3=r1"
}

test "the help names Enter, and Ctrl-Q quits even from a dialog" {
  var bench = Bench.new(sample())
  expect bench.press("").contains("Enter pick or put back Esc clear Tab check Ctrl-Q quit")
  _ = bench.press("res\r{ctrl_q}")
  expect bench.session.has_quit()
}

test "Tab shows every slot of the job, and what's missing, and Esc goes back" {
  var bench = Bench.new(sample())
  screen = bench.press("cap\r\t")
  expect screen.contains(
    "A-1 LED-GRN k1 5 stays, 5 short\nA-2 RES-10K no reel\nA-3 RES-10K no reel\n"
      + "B-1 CAP-100N o1 50 in A-2\n"
  )
  expect screen.contains("1 reel holds too few parts for the run.")
  expect screen.contains("A-2 has no reel. Go back and pick one. (1 more to settle)")
  expect bench.press(escape).contains("✓ CAP-100N o1")
}

test "a reel that the walk reaches too late has to be scanned off first" {
  var bench = Bench.new(kit_of("r1,RES,50,A,2 x1,X,50,A,3", "A,1,RES,1", "A-1=r1"))
  expect bench.press("\t").contains("A-1 needs r1, but the walk only gets to it later, in A-2.")
  expect bench.press("x1\r").contains("x1 isn't a reel that has to come off first.")
  screen = bench.press("r1\r")
  expect screen.contains("Took r1 off A-2.") and screen.contains("A-1 RES r1 50 shelf")
  expect screen.contains("Ready.")
}

test "Enter doesn't start a changeover that has an obstacle" {
  var bench = Bench.new(sample())
  expect bench.press("\t\r").contains("Check the selection")
}

test "each scan ticks off a step, and short reels are warned of to the end" {
  var bench = Bench.new(complete_kit())
  expect bench.press("\t\r").contains("Bank A, slot 2: Take off o1 (CAP)")

  halfway = bench.press("o1\rr1\r")
  expect halfway.contains(
    "✓ A-2 Take off o1 CAP keep for B-1\n✓ A-2 Load r1 RES 3 short\n"
      + "> B-1 Take off x1 XTAL to the shelf\nB-1 Load o1 CAP\n"
  )
  expect halfway.contains("Loaded r1 in A-2, but it's 3 short for the run.")

  finished = bench.press("x1\ro1\r")
  expect finished.contains("4 of 4 done") and finished.contains("Finished.")
  expect finished.contains("Too few parts for the run in A-1, A-2.")
}

test "short reels that the warning has no room to name are counted" {
  (count, ending) = each((6, "A-6."), (7, "A-6, and 1 more."), (40, "A-6, and 34 more."))
  reels = List.filled_by(count, i => "r{i},RES,9,A,{i + 1}").join(" ")
  job = List.filled_by(count, i => "A,{i + 1},RES,1").join(" ")
  var bench = Bench.new(kit_of("enough,RES,10,A,0 unused,RES,0,B,1 {reels}", "A,0,RES,1 {job}"))
  expect bench.press("\t").contains("\n{count} reels hold too few parts for the run.\n")
  expect bench.press("\r").contains("for the run in A-1, A-2, A-3, A-4, A-5, {ending}\n")
}

test "a wrong scan ticks off nothing, and doesn't spoil the next" {
  (label, message) = each(
    ("r1", "Wrong reel: that's r1. Scan o1."),
    ("k1", "k1 is in its place, so leave it there. Scan o1."),
    ("zz", "There's no reel zz. Scan o1."),
  )
  var bench = Bench.new(complete_kit())
  screen = bench.press("\t\r{label}\r")
  expect screen.contains(message) and screen.contains("0 of 4 done")
  expect bench.press("o1\r\n").contains("1 of 4 done")
  expect bench.press("r1\r\n").contains("2 of 4 done")
}

// Unless the file is refused, this picks a reel with this label by the search, scans it and saves
// its move.
fn check_label(label: Str, search: Str = "") {
  row = "reel,part,quantity,bank,slot\n\"{label.replace(`"`, `""`)}\",RES,50,"
  var line = sheets.read_reels(row + ",\n") catch e {
    expect e.message.starts_with("reel: can't ")
    return
  }

  sheets.read_job(edit line, "bank,slot,part,per_board\nA,1,RES,1\n", 1)
  var bench = Bench.new(Kit.new(line))
  expect bench.press("{search}\r\t\r{label.trim()}\r").contains("1 of 1 done")
  moved = bench.app.kit().line
  expect sheets.with_moves(row + ",\n", moved, moved.moves) == row + "A,1\n"
}

test "any label that the file may hold can be scanned, and its move saved" (label: Text) {
  check_label(label)
}

// The search runs again for each character, so a label of thousands would make the test slow.
type ShortLabel = Text where it.size <= 300

test "a reel can be picked by scanning any label that the file may hold" (label: ShortLabel) {
  check_label(label, search: label.trim())
}

test "a label with spaces, quotes or unseen characters can be scanned, unless the file is refused" {
  label =
    each(" a  b ", `a",b`, "é\u{a0}", "a\u{200b}", "a\tb", "a\n", "a\x1db", "a\x7f", "a\u{85}")
  check_label(label, search: each("", label.trim()))
}

test "a no-break space after a bank, a part or a label changes nothing" {
  reels = each(
    "k1,LED,50,A,1 o1,CAP,50,A\u{a0},2 r1,RES,50,,",
    "k1,LED\u{a0},50,A,1 o1,CAP,50,A,2 r1,RES,50,,",
    "k1,LED,50,A,1 o1,CAP,50,A,2 r1\u{a0},RES,50,,",
  )
  var bench = Bench.new(kit_of(reels, "A,1,LED,1 A,2,RES,1"))
  expect bench.press("res\r\t\ro1\rr1\r").contains("2 of 2 done")
}

table Unseen        | text: Str {
  no_break_space    | "\u{a0}"
  thin_space        | "\u{2009}"
  ideographic_space | "\u{3000}"
  zero_width_space  | "\u{200b}"
  left_to_right     | "\u{200e}"
  soft_hyphen       | "\u{ad}"
  byte_order_mark   | "\u{feff}"
  word_joiner       | "\u{2060}"
}

// Puts each character at one of the template's bars, and drops the bars.
fn padded(template: Str, paddings: [(u8, Unseen)]) -> Text {
  var pieces: List<Text> = template.split('|').map(piece => piece)
  for (bar, unseen) in paddings { pieces[bar % (pieces.size - 1)] += unseen.text }
  pieces.join("")
}

test "files and scans that look the same give the same changeover, and it's saved" (
  in_reels: List<(u8, Unseen)>,
  in_job: List<(u8, Unseen)>,
  in_scans: List<(u8, Unseen)>,
) {
  set_time_limit(120s)
  reels = padded("|k1|,|LED|,50,|A|,1 |o1|,|CAP|,50,|A|,2 |r1|,|RES|,50,,", in_reels)
  var bench = Bench.new(kit_of(reels, padded("|A|,1,|LED|,1 |A|,2,|RES|,1", in_job)))
  expect bench.press("res\r\t\r" + padded("|o1|\r|r1|\r", in_scans))
    .contains("\n✓ A-2 Take off o1 CAP to the shelf\n✓ A-2 Load r1 RES\n\n")

  line = bench.app.kit().line
  text = "reel,part,quantity,bank,slot\n" + reels.replace(" ", "\n")
  saved = sheets.read_reels(sheets.with_moves(text, line, line.moves))
  expect saved.reel_in(slot_named(saved, "A-2")) == reel_named(saved, "r1")
}

test "long labels leave room for the part numbers" {
  lot = "S20270107-LOT4471-DC2651-MF00"
  var bench = Bench.new(
    kit_of(
      "{lot}1,GRM188R71H104KA93D,5,, {lot}2,GRM188R71H103KA01D,5000,,",
      "A,1,GRM188R71H104KA93D,100",
    )
  )
  expect bench.press("grm").contains("GRM188R71H103KA01D")
  expect bench.press("\r\t").contains("A-1 GRM188R71H104KA93D")
}

// Each kind of name is made of a character of its own, so that it can be counted however it's laid
// out. The screen is tall enough that no list scrolls.
fn check_long_names(part_size: Int, label_size: Int, bank_size: Int) {
  (part, label, bank) = ("#".repeat(part_size), "@".repeat(label_size), "$".repeat(bank_size))
  var bench = Bench.new(
    kit_of(
      "{label}1,{part},12345,{bank},10 {label}2,{part},50,,",
      "{bank},11,{part},9999 {bank},12,{part},9999",
    ),
    (80, 90),
  )

  // These are the keys, and then how many times the screen shows a part and a label.
  steps: List<(Text, Int, Int)> = [("", 4, 2), ("\r\r{down}\r\r\t", 2, 2), ("\r", 4, 4)]
  for (keys, parts, labels) in steps {
    screen = bench.press(keys)
    expect not screen.contains("…")
    expect screen.count("#") == parts * part_size and screen.count("@") == labels * label_size
  }

  _ = bench.press(escape)
  dialog = bench.press("\r\r")
  expect dialog.contains("Which slot") and dialog.contains("in place") and not dialog.contains("…")
}

test "on 80 columns, no name, quantity or warning is cut short" (part: u8, label: u8, bank: u8) {
  set_time_limit(120s)
  check_long_names(Int(part) % 80 + 1, Int(label) % 80 + 1, Int(bank) % 30 + 1)
}

test "after going back, the order has only the steps that were left" {
  var bench = Bench.new(complete_kit())
  _ = bench.press("\t\ro1\rr1\r{escape}")
  screen = bench.press("\t\r")
  expect screen.contains("0 of 2 done") and screen.contains("Bank B, slot 1: Take off x1")
}

// Scans the first two of bank B's three steps, and goes back to picking.
fn half_done(other_reels: Str) -> Bench {
  reels = "R1,P,100,B,1 R2,Q,100,, R3,S,100,, {other_reels}"
  var bench = Bench.new(kit_of(reels, "A,1,P,1 B,2,Q,1 B,3,S,1", "A-1=R1 B-2=R2 B-3=R3"))
  expect bench.press("\t\r")
    .contains("> B-1 Take off R1 P keep for A-1\nB-2 Load R2 Q\nB-3 Load R3 S\nA-1 Load R1 P\n\n")
  _ = bench.press("R1\rR2\r{escape}")
  bench
}

test "after going back, the bank that's half done comes first" {
  var bench = half_done("")
  expect bench.press("\t\r").contains("> B-3 Load R3 S\nA-1 Load R1 P\n\n")

  _ = bench.press(escape)
  expect bench.press("\t\r").contains("> B-3 Load R3 S\nA-1 Load R1 P\n\n")
}

test "after going back, a half-done bank waits if it now needs a reel that's in another bank" {
  var bench = half_done("R4,S,100,C,1")
  expect bench.press("s\r").contains("Put R3 back.")
  expect bench.press("{down}\r").contains("Picked R4 for B-3.")
  expect bench.press("\t\r")
    .contains("> A-1 Load R1 P\nC-1 Take off R4 S keep for B-3\nB-3 Load R4 S\n\n")
}

test "a take-off on the check screen doesn't change which bank is half done" {
  var bench = Bench.new(
    kit_of(
      "R1,P,100,B,1 R2,Q,100,, R3,S,100,, R4,S,100,C,2",
      "A,1,P,1 B,2,Q,1 C,1,S,1",
      "A-1=R1 B-2=R2 C-1=R3",
    )
  )
  _ = bench.press("\t\rR1\r{escape}")
  expect bench.press("s{down}\r\tR4\r").contains("Took R4 off C-2.")
  expect bench.press("\r").contains("> B-2 Load R2 Q\nA-1 Load R1 P\nC-1 Load R4 S\n\n")
}

test "no keys or scans disturb a shared feeder, on a screen of any size" (
  choices: List<u8>,
  columns: u8,
  rows: u8,
) {
  set_time_limit(480s)
  keys = [
    "\r",
    "\t",
    "\t\r",
    escape,
    down,
    end_key,
    "e",
    "k1\r",
    "o1\r",
    "r1\r",
    "r2\r",
    "x1\r",
    ctrl_p,
    ctrl_r,
    ctrl_s,
  ]
  var bench = Bench.new(each(sample(), complete_kit()), (Int(columns), Int(rows)))
  for choice in choices {
    _ = bench.press(keys[choice % keys.size])
    line = bench.app.kit().line
    expect line.reel_in(slot_named(line, "A-1")) == reel_named(line, "k1")
  }
}

type Part = resistor | capacitor

// One slot of a generated line. Of the run's 10 parts, a short reel holds 9.
data SlotPlan { before: Part?, after: Part?, takes_spare: Bool, is_short: Bool }
type SlotPlans = List<SlotPlan> where it.size <= 6

const places: List<Text> = ["T10-2", "T2-10", "A-1", "T2-9", "T10-1", "T2-11"]

// A reel as it really is. Only the operator moves it, and on the shelf it has no place.
data RealReel { part: Part, is_short: Bool, place: Text? }

fn sheet_of(reels: Map<Text, RealReel>) -> Text {
  var sheet = "reel,part,quantity,bank,slot\n"
  for label, reel in reels {
    place = (reel.place else "-").replace("-", ",")
    sheet += "{label},{reel.part.name},{if reel.is_short { 9 } else { 10 }},{place}\n"
  }

  sheet
}

fn label_in(reels: Map<Text, RealReel>, place: Str) -> Text? {
  reels.keys().first_where(label => reels[label].place == place)
}

// Returns the reels, and a kit that takes each part from elsewhere on the line or from a spare.
fn set_up(plans: SlotPlans) -> (Map<Text, RealReel>, Kit) {
  var reels = Map<Text, RealReel>(), job = "", picks = ""
  var free = List<Text>()
  for at, plan in plans {
    part = plan.before else continue
    reels["old{at}"] = RealReel { part, is_short: plan.is_short, place: places[at] }
    if plan.after != part { free.push("old{at}") }
  }

  for at, plan in plans {
    part = plan.after else continue
    job += "{places[at].replace("-", ",")},{part.name},1 "
    if plan.before == part { continue }

    if not plan.takes_spare and free.find_where(label => reels[label].part == part) is some(found) {
      picks += "{places[at]}={free.remove(found)} "
    } else {
      reels["new{at}"] = RealReel { part, is_short: plan.is_short, place: none }
      picks += "{places[at]}=new{at} "
    }
  }

  rows = sheet_of(reels).lines()[1..].join(" ")
  kit = kit_of(rows, job, picks)
  (reels, kit)
}

fn between(text: Str, start: Str, end: Str) -> Str? { (try text.cut_text(start).1).cut_text(end).0 }

// Does what the screen says, expecting that it can be done, and returns the label to scan.
fn obey(screen: Str, edit reels: Map<Text, RealReel>) -> Text? {
  if between(screen, " needs ", ", but the walk") is some(label) {
    expect reels[label].place == between(screen, "later, in ", ".")
    reels[label].place = none
    return label
  }

  instruction = try between(screen, "\nBank ", " (")
  (where_to, some(action)) = instruction.cut_text(": ") else panic("{instruction} has no action")
  place = where_to.replace(", slot ", "-")
  if action.strip_prefix("Take off ") is some(label) {
    expect reels[label].place == place
    reels[label].place = none
    return label
  }

  label = action.strip_prefix("Load ") else panic("{action} isn't an action")
  expect reels[label].place is none and label_in(reels, place) is none
  reels[label].place = place
  label
}

// The operator goes only by the screen, and goes back to picking once, after `pause` scans.
fn check_operator(plans: SlotPlans, pause: Int) {
  (at_first, kit) = set_up(plans)
  var reels = copy at_first, bench = Bench.new(kit), screen = bench.press("\t"), scans = 0
  while not screen.contains("Finished.") {
    if screen.contains("Ready.") {
      screen = bench.press("\r")
      continue
    }

    label = obey(screen, edit reels) else panic("the screen gives no instruction: {screen}")
    screen = bench.press("{label}\r")
    scans += 1
    expect scans <= 2 * plans.size

    line = bench.app.kit().line
    expect sheets.with_moves(sheet_of(at_first), line, line.moves) == sheet_of(reels)
    for at, plan in plans {
      if plan.before is not none and plan.before == plan.after {
        expect label_in(reels, places[at]) == "old{at}"
      }
    }

    if scans == pause {
      _ = bench.press(escape)
      screen = bench.press("\t")
    }
  }

  var short_places = List<Text>()
  for at, plan in plans {
    part = plan.after else continue
    reel = reels[label_in(reels, places[at]) else panic("{places[at]} is empty")]
    expect reel.part == part
    if reel.is_short { short_places.push(places[at]) }
  }

  warned = between(screen, "Too few parts for the run in ", ".")
  expect (warned else "").replace(",", "").words().list().sorted().join(" ")
    == short_places.sorted().join(" ")
}

test "an operator who obeys the screen sets up the line, is warned, and has each move saved" (
  plans: SlotPlans,
  pause: u8,
) {
  set_time_limit(120s)
  check_operator(plans, pause % 8)
}

test "an operator can swap reels between banks and within one, and go back after any scan" {
  one_way = SlotPlan { before: :resistor, after: :capacitor, takes_spare: false, is_short: true }
  other_way = SlotPlan { before: :capacitor, after: :resistor, takes_spare: false, is_short: false }
  stays = SlotPlan { ..one_way, after: :resistor }
  check_operator([one_way, other_way, stays, one_way, stays, other_way], each(0..=8))
}

test "Ctrl-S makes standbys, both screens show whose they are, and Enter puts one back" {
  var bench = Bench.new(one_short_reel())
  expect bench.press("").contains("Ctrl-S make the reel a standby")
  expect bench.press_on("R3", ctrl_s).contains("R3 is a standby for A-1.")
  expect bench.press_on("R2", ctrl_s)
    .contains("+ P R2 150 A-1 standby 2\n+ P R3 500 A-1 standby 1\n")
  expect bench.press("\t").contains("\nA-1 P R3 500 standby 1\nA-1 P R2 150 standby 2\n")

  _ = bench.press(escape)
  expect bench.press_on("R3", "\r").contains("Put R3 back.")
  expect picks_of(bench.app.kit()) == "A-1=R1+R2"
}

test "a reel that can't be a standby is refused with the reason" {
  (picks, label, reason) = each(
    ("", "R3", "No slot for that part has a reel yet."),
    ("A-1=R1 A-2=R2", "R1", "R1 is picked for A-1, so it can't be a standby."),
    ("A-1=R1 A-2=R2", "R4", "R4 is in C-1, and a standby has to be on the shelf."),
    ("A-1=R1 A-2=R2", "R5", "R5 holds no parts, so it can't be a standby."),
    ("A-1=R1 A-2=R2+R3", "R3", "R3 is already a standby for A-2."),
  )
  var bench = Bench.new(two_slots(picks))
  expect bench.press_on(label, ctrl_s).contains(reason) and picks_of(bench.app.kit()) == picks
}

test "Ctrl-S refuses a part that the job doesn't use, and a search that matches no reel" {
  var bench = Bench.new(sample())
  expect bench.press("xtal{ctrl_s}").contains("The new job doesn't use that part.")
  expect bench.press("zz{ctrl_s}").contains("No reel matches.")
}

test "Ctrl-S asks which slot only if several have a reel, and a standby goes back with the pick" {
  var bench = Bench.new(two_slots("A-2=R2"))
  expect bench.press_on("R3", ctrl_s).contains("R3 is a standby for A-2.")

  bench = Bench.new(two_slots("A-1=R1 A-2=R2"))
  dialog = bench.press_on("R3", ctrl_s)
  expect dialog.contains("Which slot is R3 a standby for?") and dialog.contains("A-2, 70 short")
  _ = bench.press("{ctrl_s}{escape}")
  expect picks_of(bench.app.kit()) == "A-1=R1 A-2=R2"

  _ = bench.press("{ctrl_s}{down}\r")
  expect picks_of(bench.app.kit()) == "A-1=R1 A-2=R2+R3"
  expect bench.press_on("R2", "\r").contains("Put R2 back, with 1 standby.")
  expect picks_of(bench.app.kit()) == "A-1=R1"
}

test "a standby is a wrong scan, and is kept when its slot is loaded and after going back" {
  var bench = Bench.new(two_slots("A-1=R1 A-2=R2+R3"))
  expect bench.press("\t\rR1\rR3\r").contains("Wrong reel: that's R3. Scan R2.")
  expect bench.press("R2\r").contains("2 of 2 done")
  expect bench.press(escape).contains("+ P R3 400 A-2 standby 1")
}

test "a reel that has come off the line can be a standby for one that was loaded" {
  var bench =
    Bench.new(kit_of("R1,P,5,, R2,P,50,A,2 R3,Q,50,,", "A,1,P,1 A,2,Q,1", "A-1=R1 A-2=R3"))
  _ = bench.press("\t\rR1\rR2\r{escape}")
  expect bench.press_on("R2", ctrl_s).contains("R2 is a standby for A-1.")
  expect bench.press("\t\r").contains("> A-2 Load R3 Q\n\n")
}

test "a slot is listed as short until its standbys cover it, and then it needs a splice" {
  var bench = Bench.new(one_short_reel())
  expect bench.press("").contains("\nA-1 P 200 short\n")

  screen = bench.press_on("R2", ctrl_s)
  expect screen.contains("\nA-1 P 50 short\n")
  expect screen.contains("R2 is a standby for A-1, but it's 50 short for the run.")
  expect bench.press("\t").contains("A-1 P R1 100 stays, 50 short\n")
  expect bench.press("\r").contains("Too few parts for the run in A-1.")

  _ = bench.press(escape)
  expect not bench.press_on("R3", ctrl_s).contains("short")
  checked = bench.press("\t")
  expect checked.contains("A-1 P R1 100 stays, needs a splice\n")
    and not checked.contains("too few")
  finished = bench.press("\r")
  expect finished.contains("0 of 0 done") and not finished.contains("Too few")
}

test "a standby only counts for its own slot, on every screen" {
  var bench = Bench.new(two_slots("A-1=R1 A-2=R2+R3"))
  screen = bench.press("")
  expect screen.contains("1 slot short") and screen.contains("has a reel.\nA-1 P 50 short\n╰")
  expect bench.press("\t")
    .contains("A-1 P R1 50 shelf, 50 short\nA-2 P R2 30 shelf, needs a splice\n")
  expect bench.press("\r").contains("> A-1 Load R1 P 50 short\nA-2 Load R2 P\n\n")
  expect bench.press("R1\rR2\r").contains("for the run in A-1.\nLoaded R2 in A-2.\n")
}

test "short slots come after those still to pick, by name, and all are counted" {
  reels = List.filled_by(5, i => "r{i},R,{i},T{10 - i},1").join(" ")
  job = List.filled_by(5, i => "T{10 - i},1,R,1").join(" ")
  var bench = Bench.new(kit_of(reels, "{job} Z,1,R,1"))
  screen = bench.press("")
  expect screen.contains("1 slot still to pick, 5 slots short")
  expect screen.contains(
    "\nZ-1 R needs 10\nT6-1 R 6 short\nT7-1 R 7 short\nT8-1 R 8 short\nT9-1 R 9 short\n"
  )
}

test "the splices are listed once the order is finished" {
  var bench = Bench.new(two_slots("A-1=R1 A-2=R2+R3"))
  expect not bench.press("\t\rR1\r").contains("splice")
  expect bench.press("R2\r").contains("Slot Standby Part Splice\nA-2 R3 P after 30 boards\n\n")

  bench = Bench.new(one_short_reel("A-1=+R2+R3"))
  expect bench.press("\t\r").contains("\nA-1 R2 P after 33 boards\nA-1 R3 P after 83 boards\n\n")
}

// Each of 40 slots is loaded with a short reel, and has a standby. The run is for 100 boards.
fn finished_with_many_splices() -> Bench {
  reels = List.filled_by(40, i => "r{i},P,{i},, s{i},P,100,,").join(" ")
  job = List.filled_by(40, i => "A,{i},P,1").join(" ")
  picks = List.filled_by(40, i => "A-{i}=r{i}+s{i}").join(" ")
  var bench = Bench.new(kit_of(reels, job, picks, boards: 100))
  _ = bench.press("\t\r" + List.filled_by(40, i => "r{i}\r").join(""))
  bench
}

test "the arrows scroll to every splice, and after Tab to every step" {
  var bench = finished_with_many_splices()
  expect bench.press("").contains("40 splices in the run")
  for i in 0..40 {
    expect bench.press(if i == 0 { "" } else { down }).contains("A-{i} s{i} P after {i} board")
  }

  expect bench.press("\t" + up.repeat(39)).contains("✓ A-0 Load r0")
}

test "Ctrl-R only works on the finished screen" {
  var bench = Bench.new(two_slots("A-1=R1 A-2=R2+R3"))
  for keys in ["", "\t", "\r", "R1\r"] {
    screen = bench.press(keys)
    expect bench.press(ctrl_r) == screen and not screen.contains("Ctrl-R")
  }

  expect bench.press("R2\r").contains("Ctrl-R record the run")
  expect bench.press(ctrl_r).contains("How many boards were built?")
  expect bench.press("\r").contains(
    "\n50 parts are unaccounted for in A-1.\nR1: 50 in A-1 → 0 in A-1\n"
      + "R2: 30 in A-2 → 0 on the shelf\nR3: 400 on the shelf → 330 in A-2\n\n"
  )
}

test "the boards built are any number that --boards takes, or else the planned number" {
  (typed, boards) = each(
    ("", "100 boards"),
    ("40", "40 boards"),
    ("+1", "1 board"),
    ("007", "7 boards"),
    ("24019198012642645", "24,019,198,012,642,645 boards"),
  )
  var bench = Bench.new(one_short_reel("A-1=+R2+R3"))
  expect bench.press("\t\r{ctrl_r}").contains("just press Enter for 100.")
  expect bench.press("{typed}\r").contains("Press Ctrl-R to record {boards},")
}

test "a number of boards that --boards wouldn't take is refused, and doesn't spoil the next" {
  typed = each("0", "-1", "2.5", "R1", "1,000", "24019198012642646", "99999999999999999999")
  var bench = Bench.new(one_short_reel("A-1=+R2+R3"))
  screen = bench.press("\t\r{ctrl_r}{typed}\r")
  expect screen.contains("\n{typed} ") and screen.contains("How many boards were built?")
  expect bench.press("33\r").contains("to record 33 boards, which changes 1 reel.\n")
}

test "Esc goes from the question or the preview to the finished screen" {
  var bench = Bench.new(one_short_reel("A-1=+R2+R3"))
  finished = bench.press("\t\r")
  _ = bench.press(ctrl_r + each("4", "4\r"))
  expect bench.press(escape) == finished
  expect bench.press("{ctrl_r}\r").contains("to record 100 boards")
}

test "a long preview scrolls" {
  var bench = finished_with_many_splices()
  expect bench.press("{ctrl_r}\r").contains("which changes 80 reels.")
  expect bench.press(down.repeat(80)).contains("s39: 100 on the shelf → 39 in A-39")
}

fn two_parts() -> Bench {
  bench_of("R1,P,200,, R2,P,900,, R3,Q,500,,", "A,1,P,1 A,2,Q,1")
}

// Presses Ctrl-P, expects this notice, and returns the screen.
fn Bench.pick_the_rest(edit self, tone: Tone, text: Str) -> Text {
  screen = @press(ctrl_p)
  expect screen.contains("\n{text}\n")
  expect @app.stage is :picking(picker) and picker.notice?.tone == tone
  screen
}

test "Ctrl-P picks a reel for every slot, and then has nothing to pick" {
  var bench = two_parts()
  expect bench.press("").contains("Ctrl-P pick the rest")
  _ = bench.pick_the_rest(:good, "Picked 2 reels. 0 slots are still to pick.")
  expect picks_of(bench.app.kit()) == "A-1=R2 A-2=R3"
  _ = bench.pick_the_rest(:good, "There's nothing to pick.")
  expect picks_of(bench.app.kit()) == "A-1=R2 A-2=R3"
  expect bench.press("\t\r").contains("Note\n> A-1 Load R2 P\nA-2 Load R3 Q\n\n")
}

test "Ctrl-P only takes a reel from the line if the shelf's is short" {
  (count, steps) =
    each((100, "> A-2 Load R1 P"), (99, "> A-1 Take off R2 P keep for A-2\nA-2 Load R2 P"))
  var bench = bench_of("R1,P,{count},, R2,P,900,A,1", "A,2,P,1")
  _ = bench.pick_the_rest(:good, "Picked 1 reel. 0 slots are still to pick.")
  expect bench.press("\t\r").contains("Note\n{steps}\n\n")
}

test "Ctrl-P warns of a short pick, and gives it no standby" {
  var bench = bench_of("R1,P,50,A,1 R3,P,50,, R2,P,50,,", "A,2,P,1")
  screen = bench.pick_the_rest(
    :warning,
    "Picked 1 reel, but 1 is short for the run. 0 slots are still to pick.",
  )
  expect screen.contains("\nA-2 P 50 short\n") and picks_of(bench.app.kit()) == "A-2=R3"
}

test "a slot that was short before Ctrl-P doesn't make it a warning" {
  var bench = bench_of("R1,P,5,A,1 R2,P,5,, R3,P,100,,", "A,1,P,1 A,2,P,1 A,3,P,1", "A-2=R2")
  expect bench.pick_the_rest(:good, "Picked 1 reel. 0 slots are still to pick.")
    .contains("2 slots short")
}

test "Ctrl-P warns of the slots that are left, and an empty reel can still be picked by hand" {
  var bench = bench_of("R1,P,0,, R2,Q,500,,", "A,1,P,1 A,2,Q,1 A,3,S,1")
  _ = bench.pick_the_rest(:warning, "Picked 1 reel. 2 slots are still to pick.")
  _ = bench.pick_the_rest(:warning, "Picked 0 reels. 2 slots are still to pick.")
  expect picks_of(bench.app.kit()) == "A-2=R2"
  expect bench.press_on("R1", "\r").contains("Picked R1 for A-1")
  expect picks_of(bench.app.kit()) == "A-1=R1 A-2=R2"
}

test "Ctrl-P takes the slots in the order that they're listed" {
  var bench = bench_of("R1,P,200,, R2,P,300,,", "T10,1,P,1 T2,10,P,1 T2,9,P,1")
  _ = bench.pick_the_rest(:warning, "Picked 2 reels. 1 slot is still to pick.")
  expect picks_of(bench.app.kit()) == "T2-10=R1 T2-9=R2"
}

test "Ctrl-P keeps the earlier picks and the search, and Enter puts its pick back" {
  var bench = two_parts()
  _ = bench.press_on("R1", "\rzzz")
  expect bench.pick_the_rest(:good, "Picked 1 reel. 0 slots are still to pick.").contains("\nzzz\n")
  expect picks_of(bench.app.kit()) == "A-1=R1 A-2=R3"
  expect bench.press("{backspace.repeat(3)}q\r").contains("Put R3 back.")
  expect bench.press("\t{ctrl_p}").contains("A-2 has no reel.")
  expect picks_of(bench.app.kit()) == "A-1=R1"
}

test "Ctrl-P leaves the same reel selected" {
  var bench = two_parts()
  expect bench.press("p{down}{ctrl_p}\r").contains("Put R2 back.")
}

test "a reel that Ctrl-P picked may have to come off first" {
  var bench = bench_of("R1,P,500,A,2", "A,1,P,1")
  expect bench.press("{ctrl_p}\t")
    .replace("\n", " ")
    .contains("in A-2. Take it off now and scan it, or go back and pick another reel.")
  expect bench.press("R1\r\r").contains("Note\n> A-1 Load R1 P\n\n")
}

test "after going back, a reel that came off is on the shelf for Ctrl-P, and a loaded one stays" {
  var bench = bench_of(
    "R1,P,100,A,2 R2,P,900,, R3,P,500,B,1 R4,Q,100,,",
    "A,1,P,1 A,2,Q,1 C,1,P,1",
    "A-1=R2 A-2=R4 C-1=R3",
  )
  _ = bench.press("\t\rR2\rR1\r{escape}")
  _ = bench.press_on("R3", "\r{ctrl_p}")
  expect picks_of(bench.app.kit()) == "A-1=R2 A-2=R4 C-1=R1"
}

test "Ctrl-P does nothing while a slot is being chosen" {
  var bench = Bench.new(two_slots())
  dialog = bench.press("\r{down}")
  expect bench.press(ctrl_p) == dialog and not dialog.contains("Ctrl-P")
  _ = bench.press("\r")
  expect picks_of(bench.app.kit()) == "A-2=R1"

  bench = Bench.new(kit_of("R1,P,5,A,1 R2,P,5,A,2 R3,P,50,, R4,P,50,,", "A,1,P,1 A,2,P,1 A,3,P,1"))
  _ = bench.press_on("R3", "{ctrl_s}{down}{ctrl_p}\r")
  expect picks_of(bench.app.kit()) == "A-1=R1 A-2=R2+R3"
}

test "Ctrl-P does nothing off the pick screen, even with a row selected or a label half typed" {
  var bench = Bench.new(two_slots("A-1=R1 A-2=R2+R3"))
  for keys in ["\t{down}", "\r{down}R", "1\rR2\r", "{ctrl_r}4", "0\r{down}"] {
    before = bench.press_for_selection(keys)
    expect bench.press_for_selection(ctrl_p) == before and not before.0.contains("Ctrl-P")
  }

  expect bench.press("").contains("to record 40 boards")
}

// Reel 1005's label is also a piece of the part number on 1006 and 1007.
fn labels_like_parts() -> Bench {
  bench_of(
    "1005,RC0603FR-0710KL,500,, 1006,GRM1005C1H100J,500,, 1007,GRM1005C1H100J,500,, "
      + "1008,RC0603FR-0710KL,500,,",
    "B,2,RC0603FR-0710KL,1 A,1,RC0603FR-0710KL,1 A,2,GRM1005C1H100J,1",
    "A-2=1006+1007",
  )
}

test "a label is listed above the parts that it matches, and Enter picks its reel at once" {
  var bench = labels_like_parts()
  (screen, selected) = bench.press_for_selection("1005")
  expect screen.contains("Now\nRC0603FR-0710KL 1005 500 ") and selected.contains("RC0603FR")
  expect screen.contains("shelf\n✓ GRM1005C1H100J 1006 500 A-2 shelf\n+ GRM1005C1H100J 1007 ")
  expect bench.press("\r").contains("Picked 1005 for A-1.")

  for (label, reason) in [
    ("1005", "1005 is already picked for A-1."),
    ("1006", "1006 is already picked for A-2."),
    ("1007", "1007 is already a standby for A-2."),
  ] {
    refused = bench.press("{label}\r")
    expect refused.contains(reason) and refused.contains("Type pieces of a part number")
    expect picks_of(bench.app.kit()) == "A-1=1005 A-2=1006+1007"
  }

  expect bench.press("1008\r").contains("Picked 1008 for B-2.")
  expect bench.press("GRM\r").contains("Put 1006 back, with 1 standby.")
  expect picks_of(bench.app.kit()) == "A-1=1005 B-2=1008"
}

test "Ctrl-S on a label, and Enter on the rows below it, work as on any search" {
  var bench = labels_like_parts()
  expect bench.press("1005{down}\r").contains("Put 1006 back, with 1 standby.")
  _ = bench.press(escape)
  expect bench.press("1007\r1006{ctrl_s}").contains("\n1006\n")
  expect picks_of(bench.app.kit()) == "A-2=1007+1006"
}

// Every label is a piece of each of these part numbers.
const numbered_parts: List<Text> = ["P012345", "Q012345", "S012345"]

// A reel whose label is its number, and what the operator did to it by hand before any scan.
data NumberedReel { part: u8, is_mounted: Bool, by_hand: ByHand? }
type ByHand = pick | standby

test "a scan picks its own reel for the first open slot, or says why not, and changes no other" (
  plans: [NumberedReel; 6],
  scans: List<u8>,
) {
  set_time_limit(120s)
  rows = List.filled_by(6, at => {
    place = if plans[at].is_mounted { "T2,{at}" } else { "," }
    "{at},{numbered_parts[plans[at].part % 3]},500,{place}"
  })

  var bench = bench_of(rows.join(" "), "T10,1,P012345,1 T2,1,P012345,1 T2,0,Q012345,1")
  for at, plan in plans {
    key = if (plan.by_hand else continue) is :pick { "\r" } else { ctrl_s }
    if bench.press_on("{at}", key).contains("Which slot") { _ = bench.press("\r") }
  }

  for scan in scans.first_items(8) {
    var expected = copy bench.app.kit()
    reel = reel_named(expected.line, "{scan % 6}")
    slot = ["T2-0", "T2-1", "T10-1"]
      .map(name => slot_named(expected.line, name))
      .first_where(open => {
        expected.slot_served_by(reel) is none
          and expected.is_open(open)
          and expected.line.fits(open, reel)
      })

    if slot is some(open) { expected.pick(open, reel) }

    screen = bench.press("{scan % 6}\r")
    expect picks_of(bench.app.kit()) == picks_of(expected)
    expect screen.contains("Type pieces of a part number") and not screen.contains("Which slot")
    expect bench.app.stage is :picking(picker)
      and picker.notice is some(said)
      and (said.tone is :refusal) == (slot is none)
  }
}
