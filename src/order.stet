// Turns a kit into the steps of a changeover, or says what stands in the way.
import idmap { Id }
import ./banks { needs_no_other_bank }
import ./kit { Kit }
import ./line { Line, Reel, Slot }
import ./route { comes_first, is_in_reach, is_one_walk, reaches_every_reel, route }

pub type Action = take_off | load
pub data Step { action: Action, slot: Id<Slot>, reel: Id<Reel> }

pub type Obstacle =
  // Nothing is picked for this slot.
  | no_reel(Id<Slot>)
  // The reel for this slot is on the line, further along the walk.
  | out_of_reach(Id<Slot>, Id<Reel>)

// On a walk along these stops, each slot that the new job needs has a reel that's within reach.
pub spec fn is_loadable(kit: Kit, stops: [Id<Slot>]) -> Bool {
  reaches_every_reel(kit, stops) and every stop in stops { not kit.is_open(stop) }
}

spec fn is_real(kit: Kit, stops: [Id<Slot>], obstacle: Obstacle) -> Bool {
  match obstacle {
    :no_reel(slot) => kit.line.slots.has(slot) and kit.is_open(slot)
    :out_of_reach(slot, reel) => kit.reel_for(slot) == reel and any at in 0..stops.size {
      stops[at] == slot and not is_in_reach(kit, slot, stops[..at + 1])
    }
  }
}

// Returns what keeps the kit from being loaded in one walk, in the order of that walk.
pub fn obstacles(kit: Kit) -> List<Obstacle> {
  claim result.is_empty() == is_loadable(kit, route(kit))
  claim if result.is_empty() {
    every slot: Id<Slot> {
      if kit.line.slots.has(slot) { not kit.is_open(slot) }
    }
  }

  // The operator is never sent to settle something that's in order.
  claim every obstacle in result { is_real(kit, route(kit), obstacle) }

  var found = List<Obstacle>(), reached = Set<Id<Slot>>()
  stops = route(kit)
  for at, slot in stops {
    invariant if found.is_empty() {
      every done in stops[..at] { not kit.is_open(done) }
    }

    invariant every other: Id<Slot> { reached.has(other) == stops[..at].has(other) }
    invariant found.is_empty() == is_loadable(kit, stops[..at])
    invariant every obstacle in found { is_real(kit, stops, obstacle) }

    _ = reached.add(slot)
    if kit.is_open(slot) { found.push(:no_reel(slot)) }
    reel = kit.reel_for(slot) else continue
    if kit.line.slot_of(reel) is some(source) and not reached.has(source) {
      found.push(:out_of_reach(slot, reel))
    }
  }

  found
}

// The step leaves alone each feeder that has the same part and slot in both jobs. It only loads the
// reel that was picked, and only takes off one that's in the way or wanted elsewhere.
pub spec fn is_needed(kit: Kit, step: Step) -> Bool {
  not kit.line.is_ready(step.slot) and not kit.stays(step.reel) and match step.action {
    :load => kit.reel_for(step.slot) == step.reel
    :take_off => kit.reel_for(step.slot) is not none or kit.slot_for(step.reel) is not none
  }
}

// If a reel is picked for the slot, it's there already or one of these steps loads it.
pub spec fn is_covered(kit: Kit, slot: Id<Slot>, steps: [Step]) -> Bool {
  if kit.reel_for(slot) is some(reel) {
    kit.line.is_ready(slot) or steps.has(Step { action: :load, slot, reel })
  }
}

// If the slot holds a reel, one of these steps takes it off.
pub spec fn is_cleared(line: Line, slot: Id<Slot>, steps: [Step]) -> Bool {
  if line.reel_in(slot) is some(reel) { steps.has(Step { action: :take_off, slot, reel }) }
}

// The step can be done on this line, once the earlier ones have been.
pub spec fn can_follow(line: Line, earlier: [Step], step: Step) -> Bool {
  not earlier.has(step) and match step.action {
    :take_off => line.reel_in(step.slot) == step.reel
    :load => is_cleared(line, step.slot, earlier)
      and if line.slot_of(step.reel) is some(source) { is_cleared(line, source, earlier) }
  }
}

pub spec fn can_be_followed(line: Line, steps: [Step]) -> Bool {
  every at in 0..steps.size { can_follow(line, steps[..at], steps[at]) }
}

// Returns what has to be done at one slot. A reel that's neither in the way nor wanted elsewhere is
// left in place, since taking it off would only keep the line idle for longer.
fn steps_at(kit: Kit, slot: Id<Slot>) -> List<Step> {
  claim every step in result { step.slot == slot and is_needed(kit, step) }
  claim is_covered(kit, slot, result)

  var steps = List<Step>()
  if not kit.has_steps(slot) { return steps }

  if kit.line.reel_in(slot) is some(reel) { steps.push(Step { action: :take_off, slot, reel }) }
  if kit.reel_for(slot) is some(reel) { steps.push(Step { action: :load, slot, reel }) }
  steps
}

// The bank of the last step that was ticked off comes before all others, unless it needs one of
// their reels.
pub spec fn resumes_last_bank(kit: Kit, steps: [Step]) -> Bool {
  if kit.history.last_bank() is some(bank) and needs_no_other_bank(kit, bank) {
    comes_first(kit.line, bank, steps.map(step => step.slot))
  }
}

// Returns the changeover order. It can be followed only if the kit has no obstacles.
pub fn order(kit: Kit) -> List<Step> {
  // It visits each bank once, from left to right.
  claim is_one_walk(kit.line, result.map(step => step.slot))
  claim resumes_last_bank(kit, result)

  claim every step in result { is_needed(kit, step) }
  claim every slot: Id<Slot> { is_covered(kit, slot, result) }
  claim if is_loadable(kit, route(kit)) { can_be_followed(kit.line, result) }

  stops = route(kit)
  var steps = List<Step>()
  spec var positions = List<Int>()  // Where each step's slot is in `stops`.
  for at, slot in stops {
    invariant positions.size == steps.size and every i in 0..steps.size {
      0 <= positions[i] < at and steps[i].slot == stops[positions[i]]
    }

    invariant every done in stops[..at] { is_covered(kit, done, steps) }

    invariant every done in stops[..at] {
      if kit.line.reel_in(done) is some(reel) and kit.slot_for(reel) is not none {
        kit.line.is_ready(done) or is_cleared(kit.line, done, steps)
      }
    }

    invariant if is_loadable(kit, stops) { can_be_followed(kit.line, steps) }

    here = steps_at(kit, slot)
    steps.extend(here)
    spec positions += here.map(_ => at)
  }

  proof part_of_walk(kit.line, stops, positions, steps.map(step => step.slot))
  steps
}

// A walk is still one walk if some stops are skipped and others are repeated.
proof fn part_of_walk(line: Line, stops: [Id<Slot>], positions: [Int], made: [Id<Slot>]) {
  require is_one_walk(line, stops), positions.size == made.size
  require every i in 0..made.size {
    0 <= positions[i] < stops.size and made[i] == stops[positions[i]]
  }

  require every k in 0..positions.size {
    every i in 0..k { positions[i] <= positions[k] }
  }

  claim is_one_walk(line, made)
}

// Standbys never add, remove or reorder a step.
pub proof fn standbys_change_no_step(a: Kit, b: Kit) {
  require identical(a.line, b.line), identical(a.picks, b.picks), identical(a.history, b.history)

  claim order(a) == order(b)
}
