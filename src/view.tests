import ./bench { Bench, complete_kit, one_short_reel, sample, two_slots }
import ./fixtures { kit_of, reel_named, slot_named }
import ./keys { ctrl_p, ctrl_q, ctrl_r, ctrl_s, down, end_key, escape }
import ./kit { Kit }
import ./sheets

test "the help names Enter, and Ctrl-Q quits even from a dialog" {
  var bench = Bench.new(sample())
  expect bench.press("").contains("Enter pick or put back Esc clear Tab check Ctrl-Q quit")
  _ = bench.press("res\r{ctrl_q}")
  expect bench.session.has_quit()
}

// Unless the file is refused, this picks a reel with this label by the search, scans it and saves
// its move.
fn check_label(label: Str, search: Str = "") {
  row = "reel,part,quantity,bank,slot\n\"{label.replace(`"`, `""`)}\",RES,50,"
  var line = sheets.read_reels(row + ",\n") catch e {
    expect e.message.starts_with("reel: can't ")
    return
  }

  sheets.read_job(edit line, "bank,slot,part,per_board\nA,1,RES,1\n", 1)
  var bench = Bench.new(Kit.new(line))
  expect bench.press("{search}\r\t\r{label.trim()}\r").contains("1 of 1 done")
  moved = bench.app.kit().line
  expect sheets.with_moves(row + ",\n", moved, moved.moves) == row + "A,1\n"
}

test "any label that the file may hold can be scanned, and its move saved" (label: Text) {
  check_label(label)
}

// The search runs again for each character, so a label of thousands would make the test slow.
type ShortLabel = Text where it.size <= 300

test "a reel can be picked by scanning any label that the file may hold" (label: ShortLabel) {
  check_label(label, search: label.trim())
}

test "a label with spaces, quotes or unseen characters can be scanned, unless the file is refused" {
  label =
    each(" a  b ", `a",b`, "é\u{a0}", "a\u{200b}", "a\tb", "a\n", "a\x1db", "a\x7f", "a\u{85}")
  check_label(label, search: each("", label.trim()))
}

test "a no-break space after a bank, a part or a label changes nothing" {
  reels = each(
    "k1,LED,50,A,1 o1,CAP,50,A\u{a0},2 r1,RES,50,,",
    "k1,LED\u{a0},50,A,1 o1,CAP,50,A,2 r1,RES,50,,",
    "k1,LED,50,A,1 o1,CAP,50,A,2 r1\u{a0},RES,50,,",
  )
  var bench = Bench.new(kit_of(reels, "A,1,LED,1 A,2,RES,1"))
  expect bench.press("res\r\t\ro1\rr1\r").contains("2 of 2 done")
}

table Unseen        | text: Str {
  no_break_space    | "\u{a0}"
  thin_space        | "\u{2009}"
  ideographic_space | "\u{3000}"
  zero_width_space  | "\u{200b}"
  left_to_right     | "\u{200e}"
  soft_hyphen       | "\u{ad}"
  byte_order_mark   | "\u{feff}"
  word_joiner       | "\u{2060}"
}

// Puts each character at one of the template's bars, and drops the bars.
fn padded(template: Str, paddings: [(u8, Unseen)]) -> Text {
  var pieces: List<Text> = template.split('|').map(piece => piece)
  for (bar, unseen) in paddings { pieces[bar % (pieces.size - 1)] += unseen.text }
  pieces.join("")
}

test "files and scans that look the same give the same changeover, and it's saved" (
  in_reels: List<(u8, Unseen)>,
  in_job: List<(u8, Unseen)>,
  in_scans: List<(u8, Unseen)>,
) {
  set_time_limit(120s)
  reels = padded("|k1|,|LED|,50,|A|,1 |o1|,|CAP|,50,|A|,2 |r1|,|RES|,50,,", in_reels)
  var bench = Bench.new(kit_of(reels, padded("|A|,1,|LED|,1 |A|,2,|RES|,1", in_job)))
  expect bench.press("res\r\t\r" + padded("|o1|\r|r1|\r", in_scans))
    .contains("\n✓ A-2 Take off o1 CAP to the shelf\n✓ A-2 Load r1 RES\n\n")

  line = bench.app.kit().line
  text = "reel,part,quantity,bank,slot\n" + reels.replace(" ", "\n")
  saved = sheets.read_reels(sheets.with_moves(text, line, line.moves))
  expect saved.reel_in(slot_named(saved, "A-2")) == reel_named(saved, "r1")
}

test "long labels leave room for the part numbers" {
  lot = "S20270107-LOT4471-DC2651-MF00"
  var bench = Bench.new(
    kit_of(
      "{lot}1,GRM188R71H104KA93D,5,, {lot}2,GRM188R71H103KA01D,5000,,",
      "A,1,GRM188R71H104KA93D,100",
    )
  )
  expect bench.press("grm").contains("GRM188R71H103KA01D")
  expect bench.press("\r\t").contains("A-1 GRM188R71H104KA93D")
}

// Each kind of name is made of a character of its own, so that it can be counted however it's laid
// out. The screen is tall enough that no list scrolls.
fn check_long_names(part_size: Int, label_size: Int, bank_size: Int) {
  (part, label, bank) = ("#".repeat(part_size), "@".repeat(label_size), "$".repeat(bank_size))
  var bench = Bench.new(
    kit_of(
      "{label}1,{part},12345,{bank},10 {label}2,{part},50,,",
      "{bank},11,{part},9999 {bank},12,{part},9999",
    ),
    (80, 90),
  )

  // These are the keys, and then how many times the screen shows a part and a label.
  steps: List<(Text, Int, Int)> = [("", 4, 2), ("\r\r{down}\r\r\t", 2, 2), ("\r", 4, 4)]
  for (keys, parts, labels) in steps {
    screen = bench.press(keys)
    expect not screen.contains("…")
    expect screen.count("#") == parts * part_size and screen.count("@") == labels * label_size
  }

  _ = bench.press(escape)
  dialog = bench.press("\r\r")
  expect dialog.contains("Which slot") and dialog.contains("in place") and not dialog.contains("…")
}

test "on 80 columns, no name, quantity or warning is cut short" (part: u8, label: u8, bank: u8) {
  set_time_limit(120s)
  check_long_names(Int(part) % 80 + 1, Int(label) % 80 + 1, Int(bank) % 30 + 1)
}

test "no keys or scans disturb a shared feeder, on a screen of any size" (
  choices: List<u8>,
  columns: u8,
  rows: u8,
) {
  set_time_limit(480s)
  keys = [
    "\r",
    "\t",
    "\t\r",
    escape,
    down,
    end_key,
    "e",
    "k1\r",
    "o1\r",
    "r1\r",
    "r2\r",
    "x1\r",
    ctrl_p,
    ctrl_r,
    ctrl_s,
  ]
  var bench = Bench.new(each(sample(), complete_kit()), (Int(columns), Int(rows)))
  for choice in choices {
    _ = bench.press(keys[choice % keys.size])
    line = bench.app.kit().line
    expect line.reel_in(slot_named(line, "A-1")) == reel_named(line, "k1")
  }
}

type Part = resistor | capacitor

// One slot of a generated line. Of the run's 10 parts, a short reel holds 9.
data SlotPlan { before: Part?, after: Part?, takes_spare: Bool, is_short: Bool }
type SlotPlans = List<SlotPlan> where it.size <= 6

const places: List<Text> = ["T10-2", "T2-10", "A-1", "T2-9", "T10-1", "T2-11"]

// A reel as it really is. Only the operator moves it, and on the shelf it has no place.
data RealReel { part: Part, is_short: Bool, place: Text? }

fn sheet_of(reels: Map<Text, RealReel>) -> Text {
  var sheet = "reel,part,quantity,bank,slot\n"
  for label, reel in reels {
    place = (reel.place else "-").replace("-", ",")
    sheet += "{label},{reel.part.name},{if reel.is_short { 9 } else { 10 }},{place}\n"
  }

  sheet
}

fn label_in(reels: Map<Text, RealReel>, place: Str) -> Text? {
  reels.keys().first_where(label => reels[label].place == place)
}

// Returns the reels, and a kit that takes each part from elsewhere on the line or from a spare.
fn set_up(plans: SlotPlans) -> (Map<Text, RealReel>, Kit) {
  var reels = Map<Text, RealReel>(), job = "", picks = ""
  var free = List<Text>()
  for at, plan in plans {
    part = plan.before else continue
    reels["old{at}"] = RealReel { part, is_short: plan.is_short, place: places[at] }
    if plan.after != part { free.push("old{at}") }
  }

  for at, plan in plans {
    part = plan.after else continue
    job += "{places[at].replace("-", ",")},{part.name},1 "
    if plan.before == part { continue }

    if not plan.takes_spare and free.find_where(label => reels[label].part == part) is some(found) {
      picks += "{places[at]}={free.remove(found)} "
    } else {
      reels["new{at}"] = RealReel { part, is_short: plan.is_short, place: none }
      picks += "{places[at]}=new{at} "
    }
  }

  rows = sheet_of(reels).lines()[1..].join(" ")
  kit = kit_of(rows, job, picks)
  (reels, kit)
}

fn between(text: Str, start: Str, end: Str) -> Str? { (try text.cut_text(start).1).cut_text(end).0 }

// Does what the screen says, expecting that it can be done, and returns the label to scan.
fn obey(screen: Str, edit reels: Map<Text, RealReel>) -> Text? {
  if between(screen, " needs ", ", but the walk") is some(label) {
    expect reels[label].place == between(screen, "later, in ", ".")
    reels[label].place = none
    return label
  }

  instruction = try between(screen, "\nBank ", " (")
  (where_to, some(action)) = instruction.cut_text(": ") else panic("{instruction} has no action")
  place = where_to.replace(", slot ", "-")
  if action.strip_prefix("Take off ") is some(label) {
    expect reels[label].place == place
    reels[label].place = none
    return label
  }

  label = action.strip_prefix("Load ") else panic("{action} isn't an action")
  expect reels[label].place is none and label_in(reels, place) is none
  reels[label].place = place
  label
}

// The operator goes only by the screen, and goes back to picking once, after `pause` scans.
fn check_operator(plans: SlotPlans, pause: Int) {
  (at_first, kit) = set_up(plans)
  var reels = copy at_first, bench = Bench.new(kit), screen = bench.press("\t"), scans = 0
  while not screen.contains("Finished.") {
    if screen.contains("Ready.") {
      screen = bench.press("\r")
      continue
    }

    label = obey(screen, edit reels) else panic("the screen gives no instruction: {screen}")
    screen = bench.press("{label}\r")
    scans += 1
    expect scans <= 2 * plans.size

    line = bench.app.kit().line
    expect sheets.with_moves(sheet_of(at_first), line, line.moves) == sheet_of(reels)
    for at, plan in plans {
      if plan.before is not none and plan.before == plan.after {
        expect label_in(reels, places[at]) == "old{at}"
      }
    }

    if scans == pause {
      _ = bench.press(escape)
      screen = bench.press("\t")
    }
  }

  var short_places = List<Text>()
  for at, plan in plans {
    part = plan.after else continue
    reel = reels[label_in(reels, places[at]) else panic("{places[at]} is empty")]
    expect reel.part == part
    if reel.is_short { short_places.push(places[at]) }
  }

  warned = between(screen, "Too few parts for the run in ", ".")
  expect (warned else "").replace(",", "").words().list().sorted().join(" ")
    == short_places.sorted().join(" ")
}

test "an operator who obeys the screen sets up the line, is warned, and has each move saved" (
  plans: SlotPlans,
  pause: u8,
) {
  set_time_limit(120s)
  check_operator(plans, pause % 8)
}

test "an operator can swap reels between banks and within one, and go back after any scan" {
  one_way = SlotPlan { before: :resistor, after: :capacitor, takes_spare: false, is_short: true }
  other_way = SlotPlan { before: :capacitor, after: :resistor, takes_spare: false, is_short: false }
  stays = SlotPlan { ..one_way, after: :resistor }
  check_operator([one_way, other_way, stays, one_way, stays, other_way], each(0..=8))
}

test "a slot is listed as short until its standbys cover it, and then it needs a splice" {
  var bench = Bench.new(one_short_reel())
  expect bench.press("").contains("\nA-1 P 200 short\n")

  screen = bench.press_on("R2", ctrl_s)
  expect screen.contains("\nA-1 P 50 short\n")
  expect screen.contains("R2 is a standby for A-1, but it's 50 short for the run.")
  expect bench.press("\t").contains("A-1 P R1 100 stays, 50 short\n")
  expect bench.press("\r").contains("Too few parts for the run in A-1.")

  _ = bench.press(escape)
  expect not bench.press_on("R3", ctrl_s).contains("short")
  checked = bench.press("\t")
  expect checked.contains("A-1 P R1 100 stays, needs a splice\n")
    and not checked.contains("too few")
  finished = bench.press("\r")
  expect finished.contains("0 of 0 done") and not finished.contains("Too few")
}

test "a standby only counts for its own slot, on every screen" {
  var bench = Bench.new(two_slots("A-1=R1 A-2=R2+R3"))
  screen = bench.press("")
  expect screen.contains("1 slot short") and screen.contains("has a reel.\nA-1 P 50 short\n╰")
  expect bench.press("\t")
    .contains("A-1 P R1 50 shelf, 50 short\nA-2 P R2 30 shelf, needs a splice\n")
  expect bench.press("\r").contains("> A-1 Load R1 P 50 short\nA-2 Load R2 P\n\n")
  expect bench.press("R1\rR2\r").contains("for the run in A-1.\nLoaded R2 in A-2.\n")
}
