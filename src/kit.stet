// The operator's selection: which reel each of the new job's slots is to end up with.
import idmap { Id, Pairs }
import ./history { History }
import ./line { Line, Reel, Slot, is_move }

pub type Kit {
  pub readonly line: Line,
  pub readonly picks: Pairs<Slot, Reel>,
  // It's kept here so that it outlasts a trip back to picking.
  pub history: History = History.new(),
}
  // A reel is never assigned to two slots.
  claim every a: Id<Slot> {
    every b: Id<Slot> {
      if @picks.right_of(a) is some(reel) and @picks.right_of(b) == reel { a == b }
    }
  }

  // A slot is only ever assigned the part that the new job needs there.
  claim every slot: Id<Slot> {
    if @picks.right_of(slot) is some(reel) { @line.fits(slot, reel) }
  }

  // A slot that already has the right part is assigned the reel that it has.
  claim every slot: Id<Slot> {
    if @line.is_ready(slot) { @picks.right_of(slot) == @line.reel_in(slot) }
  }

  // Whatever is done to a kit, a slot that has the right part keeps its reel.
  claim every method { keeps_shared_feeders(old @line, @line) }

// Each slot that had the part that the new job needs there still has the same reel.
pub spec fn keeps_shared_feeders(before: Line, after: Line) -> Bool {
  every slot: Id<Slot> {
    if before.is_ready(slot) {
      after.is_ready(slot) and after.reel_in(slot) == before.reel_in(slot)
    }
  }
}

// Why a reel can't be picked for a slot.
pub type Refusal = wrong_part | slot_is_ready | reel_stays

// Starts with the feeders that both jobs share, and nothing else.
pub fn Kit.new(take line: Line) -> Kit {
  claim identical(result.line, line)
  claim every slot: Id<Slot> {
    if result.picks.right_of(slot) is not none { line.is_ready(slot) }
  }

  var picks = Pairs.new<Slot, Reel>()
  slots = line.slots.by_id.ids()
  for at, slot in slots {
    invariant every any_slot: Id<Slot> {
      if picks.right_of(any_slot) is some(reel) {
        line.reel_in(any_slot) == reel and line.fits(any_slot, reel)
      }
    }

    invariant every done in slots[..at] {
      if line.is_ready(done) { picks.right_of(done) == line.reel_in(done) }
    }

    if line.reel_in(slot) is some(reel) and line.fits(slot, reel) { picks.put(slot, reel) }
  }

  Kit { line, picks }
}

pub fn Kit.reel_for(self, slot: Id<Slot>) -> Id<Reel>? { @picks.right_of(slot) }

pub fn Kit.slot_for(self, reel: Id<Reel>) -> Id<Slot>? { @picks.left_of(reel) }

// Returns whether the reel is already in a slot where the new job needs its part.
pub fn Kit.stays(self, reel: Id<Reel>) -> Bool {
  @line.slot_of(reel) is some(slot) and @line.fits(slot, reel)
}

// Returns whether the new job needs the slot, and no reel is picked for it.
pub fn Kit.is_open(self, slot: Id<Slot>) -> Bool {
  // The claims about when there's an order rest on this function, so it's tied to the data itself.
  claim result == (@line.slots.get(slot)?.need is not none and @picks.right_of(slot) is none)

  @line.slots.at(slot).need is not none and @reel_for(slot) is none
}

// Returns whether the slot has to be loaded, or its reel is wanted elsewhere.
pub fn Kit.has_steps(self, slot: Id<Slot>) -> Bool {
  is_wanted = @line.reel_in(slot) is some(reel) and @slot_for(reel) is not none
  not @line.is_ready(slot) and (@reel_for(slot) is not none or is_wanted)
}

// The reel that's picked for the slot holds too few parts for the run.
pub spec fn Kit.needs_warning(self, slot: Id<Slot>) -> Bool {
  @picks.right_of(slot) is some(reel) and @line.lacks_parts(slot, reel)
}

pub fn Kit.is_short(self, slot: Id<Slot>) -> Bool {
  claim never panics
  claim result == @needs_warning(slot)

  @reel_for(slot) is some(reel) and @line.shortfall(slot, reel) is not none
}

pub fn Kit.refusal(self, slot: Id<Slot>, reel: Id<Reel>) -> Refusal? {
  if not @line.fits(slot, reel) { return :wrong_part }
  if @stays(reel) { return :reel_stays }
  if @line.is_ready(slot) { return :slot_is_ready }
  none
}

// Assigns the reel to the slot, in place of any earlier pick that has either.
pub fn Kit.pick(edit self, slot: Id<Slot>, reel: Id<Reel>) {
  require @refusal(slot, reel) is none

  claim @reel_for(slot) == reel and identical(@line, old @line)

  @picks.put(slot, reel)
}

pub fn Kit.unpick(edit self, reel: Id<Reel>) {
  require not @stays(reel)

  claim @slot_for(reel) is none and identical(@line, old @line)

  _ = @picks.remove_right(reel)
}

// Moves the slot's reel to the shelf. A slot that has the right part is never emptied.
pub fn Kit.take_off(edit self, slot: Id<Slot>, reel: Id<Reel>) {
  require @line.reel_in(slot) == reel, not @line.is_ready(slot)

  claim is_move(old @line, @line, reel, none) and identical(@picks, old @picks)

  @line.unmount(slot)
}

// Puts a reel from the shelf in the empty slot that it was picked for.
pub fn Kit.load(edit self, slot: Id<Slot>, reel: Id<Reel>) {
  require @reel_for(slot) == reel

  claim is_move(old @line, @line, reel, slot) and identical(@picks, old @picks)

  @line.mount(slot, reel)
}
