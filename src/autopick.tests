import ./fixtures { kit_of, picks_of }

// Returns the kit after its open slots have been given reels.
fn with_rest_picked(take kit: Kit) -> Kit {
  open = kit.line.slots_by_name().filter(slot => kit.is_open(slot))
  pick_for(edit kit, open)
  kit
}

// The run is for 100 boards.
fn picked(reels: Str, job: Str, picks: Str = "") -> Text {
  picks_of(with_rest_picked(kit_of(reels, job, picks, boards: 100)))
}

test "the shelf's fullest reel is picked if it holds enough, and otherwise the fullest anywhere" {
  (reels, label) = each(
    ("R1,P,200,, R2,P,900,, R3,P,500,,", "R2"),
    ("R1,P,100,, R2,P,900,A,1", "R1"),
    ("R1,P,99,, R2,P,900,A,1", "R2"),
    ("R1,P,98,, R2,P,99,A,1 R3,P,97,B,1", "R2"),
    ("R1,P,99,, R2,P,98,A,1", "R1"),
    ("R1,P,1,A,1 R2,Q,900,,", "R1"),
  )
  expect picked(reels, "A,2,P,1") == "A-2={label}"
}

test "of reels with equal counts, the shelf's go first, and then the first in the file" {
  expect picked("R4,P,50,C,1 R1,P,50,B,1 R3,P,50,, R2,P,50,,", "A,1,P,1 A,2,P,1 A,3,P,1 A,4,P,1")
    == "A-1=R3 A-2=R2 A-3=R4 A-4=R1"
}

test "each slot is judged by its own need, and gets what the earlier ones have left" {
  reels = "R1,P,300,, R2,P,200,, R3,P,900,B,1"
  expect picked(reels, "A,1,P,1 A,2,P,3 A,3,P,1") == "A-1=R1 A-2=R3 A-3=R2"
  expect picked(reels, "A,1,P,1 A,2,P,2 A,3,P,9") == "A-1=R1 A-2=R2 A-3=R3"
}

test "an empty reel is never picked, and a slot that gets no reel doesn't stop the next" {
  expect picked("R1,P,0,, R2,P,0,B,1 R3,Q,500,,", "A,1,P,1 A,2,Q,1 A,3,S,1") == "A-2=R3"
  expect picked("", "A,1,P,1") == ""
}

test "a shared feeder, a pick and a standby are left alone, however full they are" {
  (reels, job) = ("R1,P,900,B,1 R2,P,900,, R3,P,900,, R4,P,5,,", "A,1,P,1 A,2,P,1 A,3,P,1 B,1,P,1")
  expect picked(reels, job, "A-3=R2 B-1=+R3") == "A-1=R4 A-3=R2 B-1=R1+R3"
}

type Part = p | q

// The counts are few, so that they often tie with each other and with a slot's need.
type Count = Int where 0 <= it <= 3
type Usage = Int where 1 <= it <= 3

// Reel n is mounted in slot A-n. A reel that's taken by hand is for the job's first slot of its
// part.
data ReelPlan { part: Part, count: Count, is_mounted: Bool, is_taken_by_hand: Bool }
type ReelPlans = List<ReelPlan> where it.size <= 9

// The job's slot n is A-n.
data SlotPlan { part: Part, usage: Usage }
type SlotPlans = List<SlotPlan> where it.size <= 6

// Returns the first of the fullest of these reels.
fn fullest(reels: ReelPlans, among: [Int]) -> Int? {
  among.first_where(n => among.all(other => reels[other].count <= reels[n].count))
}

// Lists each slot's reels as `kit_of` takes them, which is without the label of a shared one.
fn picks_text(served: [List<Int>], shared: [Int] = []) -> Text {
  List
    .filled_by(served.size, at => at)
    .filter(at => not served[at].is_empty())
    .map(at => {
      labels = served[at].map(n => if shared.has(n) { "" } else { "R{n}" })
      "A-{at}={labels.join("+")}"
    })
    .join(" ")
}

test "the picks match a plain reading of the rule" (reels: ReelPlans, slots: SlotPlans) {
  numbers: List<Int> = List.filled_by(reels.size, n => n)
  shared = numbers.filter(n => reels[n].is_mounted and slots.get(n)?.part == reels[n].part)
  var served = List.filled_by(slots.size, at => shared.filter(n => n == at))
  for n, reel in reels {
    at = slots.find_where(slot => slot.part == reel.part) else continue
    can_serve = served[at].is_empty() or (not reel.is_mounted and reel.count > 0)
    if reel.is_taken_by_hand and can_serve and not shared.has(n) { served[at].push(n) }
  }

  reel_rows = numbers.map(n => {
    "R{n},{reels[n].part.name},{reels[n].count},{if reels[n].is_mounted { "A,{n}" } else { "," }}"
  })

  job_rows = List.filled_by(slots.size, at => "A,{at},{slots[at].part.name},{slots[at].usage}")
  by_hand = picks_text(served, shared)
  kit = kit_of(reel_rows.join(" "), job_rows.reversed().join(" "), by_hand, boards: 1)

  for at, slot in slots {
    if not served[at].is_empty() { continue }

    free = numbers.filter(n => {
      reels[n].part == slot.part and reels[n].count > 0 and not served.any(used => used.has(n))
    })

    on_shelf = free.filter(n => not reels[n].is_mounted)
    if fullest(reels, on_shelf) is some(n) and reels[n].count >= slot.usage {
      served[at].push(n)
    } else if fullest(reels, on_shelf + free) is some(n) {
      served[at].push(n)
    }
  }

  expect picks_of(with_rest_picked(kit)) == picks_text(served)
}
