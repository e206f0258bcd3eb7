// An order that's being followed, and the line as its scanned steps have left it.
import idmap { Id }
import ./history { Tick }
import ./kit { Kit }
import ./line { Slot, is_move }
import ./order {
  Step, can_be_followed, is_covered, is_loadable, is_needed, obstacles, order, resumes_last_bank,
}
import ./route { is_one_walk, is_whole_walk, route }

// The first `done` steps have been ticked off.
pub type Changeover {
  pub readonly kit: Kit,
  pub readonly steps: List<Step>,
  pub readonly done: Size = 0,
}
  claim @done <= @steps.size
  claim every slot: Id<Slot> {
    if @kit.line.slots.has(slot) { not @kit.is_open(slot) }
  }
  claim every slot: Id<Slot> { is_covered(@kit, slot, @steps[@done..]) }
  claim every step in @steps[@done..] { is_needed(@kit, step) }
  claim can_be_followed(@kit.line, @steps[@done..])

// Returns none if the kit has obstacles.
pub fn Changeover.start(kit: Kit) -> Changeover? {
  claim never panics
  claim terminates
  claim (result is not none) == is_loadable(kit, route(kit))

  // The operator is only refused if no walk at all would do, whatever its order of banks.
  claim every stops: List<Id<Slot>> {
    if is_whole_walk(kit.line, stops) and is_loadable(kit, stops) { result is not none }
  }

  claim if result is some(started) {
    started.done == 0
      and identical(started.kit, kit)
      and is_one_walk(kit.line, started.steps.map(step => step.slot))
      and every step in started.steps { is_needed(kit, step) }
  }

  claim if result is some(started) { resumes_last_bank(kit, started.steps) }

  if not obstacles(kit).is_empty() { return none }
  Changeover { kit, steps: order(kit) }
}

pub fn Changeover.next_step(self) -> Step? {
  claim result == @steps.get(@done)

  // The operator is never told to load a full slot, or a reel that's still on the line, or to take
  // off a reel that isn't there.
  claim if result is some(step) {
    match step.action {
      :take_off => @kit.line.reel_in(step.slot) == step.reel
      :load => @kit.line.reel_in(step.slot) is none and @kit.line.slot_of(step.reel) is none
    }
  }

  @steps.get(@done)
}

pub fn Changeover.is_finished(self) -> Bool {
  // When the order is finished, every slot that the new job needs holds a reel with the right part.
  claim result == (@done == @steps.size)
  claim if result {
    every slot: Id<Slot> {
      if @kit.line.slots.has(slot) and @kit.line.slots.at(slot).need is some(need) {
        @kit.line.reel_in(slot) is some(reel) and @kit.line.reels.at(reel).part == need.part
      }
    }
  }

  @done == @steps.size
}

// What became of a scan. A label that isn't the next step's is wrong, as is any after the last.
pub type Scan = ticked(Step) | repeat | wrong_label

// Ticks off the next step, if this is its reel's label and isn't a repeat.
pub fn Changeover.scan(edit self, label: Str, now: Duration) -> Scan {
  spec is_repeat = (old @kit).history.is_repeat(label, now)

  claim never panics
  claim match (old self).next_step() {
    some(step) if (old self).kit.line.label(step.reel) == label and not is_repeat =>
      result == :ticked(step)
    else => if is_repeat { result is :repeat } else { result is :wrong_label }
  }

  claim if result is :ticked(_) { @done == old @done + 1 } else { identical(self, old self) }
  claim @steps == old @steps and identical(@kit.picks, old @kit.picks)
  claim identical(@kit.standbys, old @kit.standbys)
  claim identical(@kit.line.slots, old @kit.line.slots)
  claim identical(@kit.line.reels, old @kit.line.reels)

  claim if result is :ticked(ticked) {
    @kit.history.ticks
      == old @kit.history.ticks
        + [Tick { label, bank: @kit.line.place(ticked.slot).bank, occasion: :step, time: now }]
  }

  // It moves that step's reel as the step says, and no other.
  claim if result is :ticked(ticked) {
    match ticked.action {
      :take_off => is_move(old @kit.line, @kit.line, ticked.reel, none)
      :load => is_move(old @kit.line, @kit.line, ticked.reel, ticked.slot)
    }
  }

  // No scan takes a reel out of a slot where the new job needs it.
  claim every slot: Id<Slot> {
    if (old self).kit.line.is_ready(slot) {
      @kit.line.reel_in(slot) == (old self).kit.line.reel_in(slot)
    }
  }

  if @kit.history.is_repeat(label, now) { return :repeat }
  step = @next_step() else return :wrong_label
  if @kit.line.label(step.reel) != label { return :wrong_label }

  match step.action {
    :take_off => @kit.take_off(step.slot, step.reel, :step, now)
    :load => @kit.load(step.slot, step.reel, now)
  }

  @done += 1
  :ticked(step)
}
