import ./fixtures { finished, kit_of }
import ./splices { splices }

// Returns the changes and then the warnings.
fn outcome(kit: Kit, boards: Positive) -> List<Text> {
  done = finished(kit)
  recording = Recording.of(done, boards) else panic("the parts can be counted")
  recording.describe_changes(done.kit.line) + recording.warnings(done.kit.line)
}

test "a slot's reel is used first and then its standbys, and the last that gave a part is left in it" {
  kit = kit_of("R1,P,100,A,1 R2,P,150,, R3,P,500,,", "A,1,P,3", "A-1=+R2+R3")
  expect outcome(kit, 100) == [
    "R1: 100 in A-1 → 0 on the shelf",
    "R2: 150 on the shelf → 0 on the shelf",
    "R3: 500 on the shelf → 450 in A-1",
  ]
  expect outcome(kit, 40)
    == ["R1: 100 in A-1 → 0 on the shelf", "R2: 150 on the shelf → 130 in A-1"]
  expect outcome(kit, 33) == ["R1: 100 in A-1 → 1 in A-1"]
}

test "a reel that's just used up stays in its slot, and one that was empty makes way" {
  expect outcome(kit_of("R1,P,100,A,1 R2,P,500,,", "A,1,P,1", "A-1=+R2"), 100)
    == ["R1: 100 in A-1 → 0 in A-1"]
  expect outcome(kit_of("R1,P,0,A,1 R2,P,500,,", "A,1,P,1", "A-1=+R2"), 100)
    == ["R1: 0 in A-1 → 0 on the shelf", "R2: 500 on the shelf → 400 in A-1"]
}

test "a slot that used more than its reels held is warned of, and if they held none, nothing moves" {
  kit = kit_of("R1,P,0,A,1 R2,Q,4,A,2 R3,Q,5,, R4,X,9,A,3", "A,1,P,2 A,2,Q,1", "A-2=+R3")
  expect outcome(kit, 10) == [
    "R2: 4 in A-2 → 0 on the shelf",
    "R3: 5 on the shelf → 0 in A-2",
    "20 parts are unaccounted for in A-1.",
    "1 part is unaccounted for in A-2.",
  ]
}

test "the largest counts are exact, and a larger run is refused" {
  most = 1 << 56
  reels = List.filled_by(200, i => "s{i},P,{most},,").join(" ")
  picks = "A-1=" + List.filled_by(200, i => "+s{i}").join("")
  kit = kit_of("R1,P,1,A,1 {reels}", "A,1,P,2", picks)
  expect outcome(kit, most / 2)[1] == "s0: {most.with_commas()} on the shelf → 1 in A-1"
  expect Recording.of(finished(kit), each(most / 2 + 1, Int.max_value())) is none
}

type Few = Int where 0 <= it <= 6
type Some = Int where 1 <= it <= 6
type Standbys = List<Some> where it.size <= 4
data SlotPlan { per_board: Some, held: Few, standbys: Standbys, is_shared: Bool }
type SlotPlans = List<SlotPlan> where it.size <= 4

// Slot n's own reel is labeled n.0, and its standbys n.1, n.2 and so on.
fn planned_kit(plans: SlotPlans, boards: Positive) -> Kit {
  var reels = "idle,P,9,B,1 spare,P,9,,", job = "", picks = ""
  for n, plan in plans {
    reels += " {n}.0,P,{plan.held},{if plan.is_shared { "A,{n}" } else { "," }}"
    job += "A,{n},P,{plan.per_board} "
    picks += " A-{n}={if plan.is_shared { "" } else { "{n}.0" }}"
    for k, quantity in plan.standbys {
      reels += " {n}.{k + 1},P,{quantity},,"
      picks += "+{n}.{k + 1}"
    }
  }

  kit_of(reels, job, picks, boards)
}

test "the recording and the splices match a line that places one part at a time" (
  plans: SlotPlans,
  boards: Some,
) {
  var changes = List<Text>(), warnings = List<Text>(), spliced = List<(Int, Text)>()
  for n, plan in plans {
    var before: List<Int> = [plan.held]
    for quantity in plan.standbys { before.push(quantity) }
    var counts = copy before, feeding = 0, missed = 0
    for built in 0..boards {
      for _ in 0..plan.per_board {
        if counts[feeding] == 0 and feeding + 1 < counts.size {
          feeding += 1
          spliced.push((built, "{n}.{feeding}"))
        }

        if counts[feeding] == 0 { missed += 1 } else { counts[feeding] -= 1 }
      }
    }

    for k, count in counts {
      was = "{before[k]} {if k == 0 { "in A-{n}" } else { "on the shelf" }}"
      now = "{count} {if k == feeding { "in A-{n}" } else { "on the shelf" }}"
      if now != was { changes.push("{n}.{k}: {was} → {now}") }
    }

    if missed > 0 {
      warnings.push("{missed.with_noun("part is", "parts are")} unaccounted for in A-{n}.")
    }
  }

  kit = planned_kit(plans, boards)
  expect outcome(kit, boards) == changes + warnings
  expect splices(kit).map(splice => "{splice.boards} {kit.line.label(splice.standby)}")
    == spliced.sorted().map(splice => "{splice.0} {splice.1}")
  expect kit.line.slots_by_name().count(slot => kit.is_short(slot)) == warnings.size
}
