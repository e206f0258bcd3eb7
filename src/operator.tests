// A simulated operator does just what the screen says, on a plain model of the line.
import ./bench { Bench }
import ./fixtures { kit_of }
import ./keys { escape }
import ./kit { Kit }
import ./sheets

type Part = resistor | capacitor

// One slot of a generated line. Of the run's 10 parts, a short reel holds 9.
data SlotPlan { before: Part?, after: Part?, takes_spare: Bool, is_short: Bool }
type SlotPlans = List<SlotPlan> where it.size <= 6

const places: List<Text> = ["T10-2", "T2-10", "A-1", "T2-9", "T10-1", "T2-11"]

// A reel as it really is. Only the operator moves it, and on the shelf it has no place.
data RealReel { part: Part, is_short: Bool, place: Text? }

fn sheet_of(reels: Map<Text, RealReel>) -> Text {
  var sheet = "reel,part,quantity,bank,slot\n"
  for label, reel in reels {
    place = (reel.place else "-").replace("-", ",")
    sheet += "{label},{reel.part.name},{if reel.is_short { 9 } else { 10 }},{place}\n"
  }

  sheet
}

fn label_in(reels: Map<Text, RealReel>, place: Str) -> Text? {
  reels.keys().first_where(label => reels[label].place == place)
}

// Returns the reels, and a kit that takes each part from elsewhere on the line or from a spare.
fn set_up(plans: SlotPlans) -> (Map<Text, RealReel>, Kit) {
  var reels = Map<Text, RealReel>(), job = "", picks = ""
  var free = List<Text>()
  for at, plan in plans {
    part = plan.before else continue
    reels["old{at}"] = RealReel { part, is_short: plan.is_short, place: places[at] }
    if plan.after != part { free.push("old{at}") }
  }

  for at, plan in plans {
    part = plan.after else continue
    job += "{places[at].replace("-", ",")},{part.name},1 "
    if plan.before == part { continue }

    if not plan.takes_spare and free.find_where(label => reels[label].part == part) is some(found) {
      picks += "{places[at]}={free.remove(found)} "
    } else {
      reels["new{at}"] = RealReel { part, is_short: plan.is_short, place: none }
      picks += "{places[at]}=new{at} "
    }
  }

  rows = sheet_of(reels).lines()[1..].join(" ")
  kit = kit_of(rows, job, picks)
  (reels, kit)
}

fn between(text: Str, start: Str, end: Str) -> Str? { (try text.cut_text(start).1).cut_text(end).0 }

// Does what the screen says, expecting that it can be done, and returns the label to scan.
fn obey(screen: Str, edit reels: Map<Text, RealReel>) -> Text? {
  if between(screen, " needs ", ", but the walk") is some(label) {
    expect reels[label].place == between(screen, "later, in ", ".")
    reels[label].place = none
    return label
  }

  instruction = try between(screen, "\nBank ", " (")
  (where_to, some(action)) = instruction.cut_text(": ") else panic("{instruction} has no action")
  place = where_to.replace(", slot ", "-")
  if action.strip_prefix("Take off ") is some(label) {
    expect reels[label].place == place
    reels[label].place = none
    return label
  }

  label = action.strip_prefix("Load ") else panic("{action} isn't an action")
  expect reels[label].place is none and label_in(reels, place) is none
  reels[label].place = place
  label
}

// The operator goes only by the screen, and goes back to picking once, after `pause` scans.
fn check_operator(plans: SlotPlans, pause: Int) {
  (at_first, kit) = set_up(plans)
  var reels = copy at_first, bench = Bench.new(kit), screen = bench.press("\t"), scans = 0
  while not screen.contains("Finished.") {
    if screen.contains("Ready.") {
      screen = bench.press("\r")
      continue
    }

    label = obey(screen, edit reels) else panic("the screen gives no instruction: {screen}")
    screen = bench.press("{label}\r")
    scans += 1
    expect scans <= 2 * plans.size

    line = bench.app.kit().line
    expect sheets.with_moves(sheet_of(at_first), line, line.moves).text() == sheet_of(reels)
    for at, plan in plans {
      if plan.before is not none and plan.before == plan.after {
        expect label_in(reels, places[at]) == "old{at}"
      }
    }

    if scans == pause {
      _ = bench.press(escape)
      screen = bench.press("\t")
    }
  }

  var short_places = List<Text>()
  for at, plan in plans {
    part = plan.after else continue
    reel = reels[label_in(reels, places[at]) else panic("{places[at]} is empty")]
    expect reel.part == part
    if reel.is_short { short_places.push(places[at]) }
  }

  warned = between(screen, "Too few parts for the run in ", ".")
  expect (warned else "").replace(",", "").words().list().sorted().join(" ")
    == short_places.sorted().join(" ")
}

test "an operator who obeys the screen sets up the line, is warned, and has each move saved" (
  plans: SlotPlans,
  pause: u8,
) {
  set_time_limit(120s)
  check_operator(plans, pause % 8)
}

test "an operator can swap reels between banks and within one, and go back after any scan" {
  one_way = SlotPlan { before: :resistor, after: :capacitor, takes_spare: false, is_short: true }
  other_way = SlotPlan { before: :capacitor, after: :resistor, takes_spare: false, is_short: false }
  stays = SlotPlan { ..one_way, after: :resistor }
  check_operator([one_way, other_way, stays, one_way, stays, other_way], each(0..=8))
}
