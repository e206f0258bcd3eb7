// The operator's selection: which reel each of the new job's slots is to end up with, and which
// reels wait on the shelf to be spliced on when that one runs out.
import idmap { Id, Pairs }
import ./history { History, Occasion, Tick }
import ./line { Line, Reel, Slot, is_move }
import ./lists { is_distinct }

pub type Kit {
  pub readonly line: Line,
  pub readonly picks: Pairs<Slot, Reel>,
  // Each slot's standbys, in the order that they're used.
  pub readonly standbys: Map<Id<Slot>, List<Id<Reel>>> = Map(),
  // It's kept here so that it outlasts a trip back to picking.
  pub readonly history: History = History.new(),
}
  // A reel is never assigned to two slots.
  claim every a: Id<Slot> {
    every b: Id<Slot> {
      if @picks.right_of(a) is some(reel) and @picks.right_of(b) == reel { a == b }
    }
  }

  // A slot is only ever assigned the part that the new job needs there.
  claim every slot: Id<Slot> {
    if @picks.right_of(slot) is some(reel) { @line.fits(slot, reel) }
  }

  // A slot that already has the right part is assigned the reel that it has.
  claim every slot: Id<Slot> {
    if @line.is_ready(slot) { @picks.right_of(slot) == @line.reel_in(slot) }
  }

  // A standby waits on the shelf for a slot that has a reel. It holds some of that slot's part, and
  // isn't picked.
  claim every slot: Id<Slot> {
    every reel in standbys_in(@standbys, slot) {
      @line.fits(slot, reel)
        and @line.reels.at(reel).quantity > 0
        and @line.slot_of(reel) is none
        and @picks.left_of(reel) is none
        and @picks.right_of(slot) is not none
    }
  }

  // No reel is a standby twice, for one slot or for two.
  claim every slot: Id<Slot> { is_distinct(standbys_in(@standbys, slot)) }
  claim every a: Id<Slot> {
    every b: Id<Slot> {
      every reel in standbys_in(@standbys, a) {
        if standbys_in(@standbys, b).has(reel) { a == b }
      }
    }
  }

  // Whatever is done to a kit, a slot that has the right part keeps its reel.
  claim every method { keeps_shared_feeders(old @line, @line) }

  // No reel moves without its label going in the history, where none is twice within two seconds.
  claim every method { notes_every_move(old self, self) }

// Either nothing has moved, or one reel has and the history has gained its label.
spec fn notes_every_move(before: Kit, after: Kit) -> Bool {
  if after.line.moves == before.line.moves {
    identical(after.history, before.history)
  } else {
    after.line.moves.last() is some(reel)
      and after.line.moves == before.line.moves + [reel]
      and after.history.ticks.last() is some(tick)
      and after.history.ticks == before.history.ticks + [tick]
      and after.line.reels.find(tick.label) == reel
  }
}

// Each slot that had the part that the new job needs there still has the same reel.
pub spec fn keeps_shared_feeders(before: Line, after: Line) -> Bool {
  every slot: Id<Slot> {
    if before.is_ready(slot) {
      after.is_ready(slot) and after.reel_in(slot) == before.reel_in(slot)
    }
  }
}

spec fn standbys_in(standbys: Map<Id<Slot>, List<Id<Reel>>>, slot: Id<Slot>) -> [Id<Reel>] {
  if standbys.get(slot) is some(reels) { reels } else { [] }
}

// Why a reel can't be a standby for any slot.
pub type StandbyRefusal = on_the_line(Id<Slot>) | picked(Id<Slot>) | standby(Id<Slot>) | empty

// Starts with the feeders that both jobs share, and nothing else.
pub fn Kit.new(take line: Line) -> Kit {
  claim identical(result.line, line)
  claim every slot: Id<Slot> {
    if result.picks.right_of(slot) is not none { line.is_ready(slot) }
  }

  var picks = Pairs.new<Slot, Reel>()
  slots = line.slots.by_id.ids()
  for at, slot in slots {
    invariant every any_slot: Id<Slot> {
      if picks.right_of(any_slot) is some(reel) {
        line.reel_in(any_slot) == reel and line.fits(any_slot, reel)
      }
    }

    invariant every done in slots[..at] {
      if line.is_ready(done) { picks.right_of(done) == line.reel_in(done) }
    }

    if line.reel_in(slot) is some(reel) and line.fits(slot, reel) { picks.put(slot, reel) }
  }

  Kit { line, picks }
}

pub fn Kit.reel_for(self, slot: Id<Slot>) -> Id<Reel>? { @picks.right_of(slot) }

pub fn Kit.slot_for(self, reel: Id<Reel>) -> Id<Slot>? { @picks.left_of(reel) }

pub fn Kit.standbys_of(self, slot: Id<Slot>) -> [Id<Reel>] {
  // The claims about warnings and splices rest on this function, so it's tied to the kit's own.
  claim result == standbys_in(@standbys, slot)

  if @standbys.get(slot) is some(reels) { reels } else { [] }
}

// Returns the slot's pick and then its standbys, which is the order that they're used in.
pub fn Kit.reels_of(self, slot: Id<Slot>) -> List<Id<Reel>> {
  claim match @picks.right_of(slot) {
    some(reel) => result == [reel] + standbys_in(@standbys, slot)
    none => result.is_empty()
  }

  var reels: List<Id<Reel>> = [@reel_for(slot) else return []]
  reels.extend(@standbys_of(slot))
  reels
}

// Returns the slot that the reel is a standby for.
pub fn Kit.standby_slot(self, reel: Id<Reel>) -> Id<Slot>? {
  claim every slot: Id<Slot> { (result == slot) == @standbys_of(slot).has(reel) }

  for slot, reels in @standbys {
    if reels.has(reel) { return slot }
  }

  none
}

// Returns the slot that has the reel as its pick or as a standby.
pub fn Kit.slot_served_by(self, reel: Id<Reel>) -> Id<Slot>? {
  @slot_for(reel) else @standby_slot(reel)
}

// Returns whether the reel is already in a slot where the new job needs its part.
pub fn Kit.stays(self, reel: Id<Reel>) -> Bool {
  @line.slot_of(reel) is some(slot) and @line.fits(slot, reel)
}

// Returns whether the new job needs the slot, and no reel is picked for it.
pub fn Kit.is_open(self, slot: Id<Slot>) -> Bool {
  // The claims about when there's an order rest on this function, so it's tied to the data itself.
  claim result == (@line.slots.get(slot)?.need is not none and @picks.right_of(slot) is none)

  @line.slots.at(slot).need is not none and @reel_for(slot) is none
}

// Returns whether the slot has to be loaded, or its reel is wanted elsewhere.
pub fn Kit.has_steps(self, slot: Id<Slot>) -> Bool {
  is_wanted = @line.reel_in(slot) is some(reel) and @slot_for(reel) is not none
  not @line.is_ready(slot) and (@reel_for(slot) is not none or is_wanted)
}

// The reel and the slot's standbys hold fewer parts than the run takes from the slot.
pub spec fn Kit.lacks_parts(self, slot: Id<Slot>, reel: Id<Reel>) -> Bool {
  @line.slots.get(slot)?.need is some(need)
    and @line.parts_on(reel) + @line.parts_on_all(@standbys_of(slot)) < need.count
}

// Counts the slot's standbys along with this reel, and returns how many parts the run would still
// lack, or none if they hold enough.
pub fn Kit.shortfall(self, slot: Id<Slot>, reel: Id<Reel>) -> Int? {
  require @line.fits(slot, reel)

  spec held = @line.parts_on(reel) + @line.parts_on_all(@standbys_of(slot))
  claim @line.slots.at(slot).need is some(need) and match result {
    some(lacking) => lacking > 0 and held + lacking == need.count
    none => held >= need.count
  }

  var lacking = try @line.shortfall_alone(slot, reel)
  for standby in @standbys_of(slot) {
    lacking -= @line.reels.at(standby).quantity
    if lacking <= 0 { return none }
  }

  lacking
}

// The reel that's picked for the slot holds too few parts for the run, even with its standbys.
pub spec fn Kit.needs_warning(self, slot: Id<Slot>) -> Bool {
  @picks.right_of(slot) is some(reel) and @lacks_parts(slot, reel)
}

pub fn Kit.is_short(self, slot: Id<Slot>) -> Bool {
  claim never panics
  claim result == @needs_warning(slot)

  @reel_for(slot) is some(reel) and @shortfall(slot, reel) is not none
}

// A pick has to have the slot's part, and mustn't disturb a shared feeder or take a standby.
pub fn Kit.can_pick(self, slot: Id<Slot>, reel: Id<Reel>) -> Bool {
  @line.fits(slot, reel)
    and not @stays(reel)
    and not @line.is_ready(slot)
    and @standby_slot(reel) is none
}

// Assigns the reel to the slot, in place of any earlier pick that has either. The slot keeps its
// standbys.
pub fn Kit.pick(edit self, slot: Id<Slot>, reel: Id<Reel>) {
  require @can_pick(slot, reel)

  claim @reel_for(slot) == reel and identical(@line, old @line)
  claim @standbys_of(slot) == (old self).standbys_of(slot)

  if @slot_for(reel) != slot { @unpick(reel) }
  @picks.put(slot, reel)
}

// Puts back a picked reel, and its slot's standbys with it.
pub fn Kit.unpick(edit self, reel: Id<Reel>) {
  require not @stays(reel)

  claim @slot_for(reel) is none and identical(@line, old @line)
  claim every slot: Id<Slot> {
    if (old self).reel_for(slot) == reel {
      @standbys_of(slot).is_empty()
    } else {
      @standbys_of(slot) == (old self).standbys_of(slot)
    }
  }

  if @picks.remove_right(reel) is some(slot) { _ = @standbys.swap_remove(slot) }
}

pub fn Kit.standby_refusal(self, reel: Id<Reel>) -> StandbyRefusal? {
  if @line.slot_of(reel) is some(slot) { return :on_the_line(slot) }
  if @slot_for(reel) is some(slot) { return :picked(slot) }
  if @standby_slot(reel) is some(slot) { return :standby(slot) }
  if @line.reels.at(reel).quantity == 0 { return :empty }
  none
}

// Makes the reel the slot's last standby.
pub fn Kit.add_standby(edit self, slot: Id<Slot>, reel: Id<Reel>) {
  require @line.fits(slot, reel), @reel_for(slot) is not none, @standby_refusal(reel) is none

  claim identical(self, Kit { ..old self, standbys: @standbys })
  claim @standbys_of(slot) == (old self).standbys_of(slot) + [reel]
  claim every other: Id<Slot> {
    if other != slot { @standbys_of(other) == (old self).standbys_of(other) }
  }

  @standbys.get_or_insert(slot, []).push(reel)
}

// Puts back a standby. The others keep their order.
pub fn Kit.remove_standby(edit self, reel: Id<Reel>) {
  claim identical(self, Kit { ..old self, standbys: @standbys })
  claim every slot: Id<Slot> {
    @standbys_of(slot) == (old self).standbys_of(slot).filter(other => other != reel)
  }

  slot = @standby_slot(reel) else return
  @standbys[slot] = @standbys_of(slot).filter(other => other != reel)
}

fn Kit.tick(self, slot: Id<Slot>, reel: Id<Reel>, occasion: Occasion, now: Duration) -> Tick {
  Tick { label: @line.label(reel), bank: @line.place(slot).bank, occasion, time: now }
}

// Moves the slot's reel to the shelf. A slot that has the right part is never emptied.
pub fn Kit.take_off(edit self, slot: Id<Slot>, reel: Id<Reel>, occasion: Occasion, now: Duration) {
  require @line.reel_in(slot) == reel, not @line.is_ready(slot)
  proved require not @history.is_repeat(@line.label(reel), now)

  claim is_move(old @line, @line, reel, none) and identical(@picks, old @picks)
  claim identical(@standbys, old @standbys)

  @history.add(@tick(slot, reel, occasion, now))
  @line.unmount(slot)
}

// Puts a reel from the shelf in the empty slot that it was picked for.
pub fn Kit.load(edit self, slot: Id<Slot>, reel: Id<Reel>, now: Duration) {
  require @reel_for(slot) == reel
  proved require not @history.is_repeat(@line.label(reel), now)

  claim is_move(old @line, @line, reel, slot) and identical(@picks, old @picks)
  claim identical(@standbys, old @standbys)

  @history.add(@tick(slot, reel, :step, now))
  @line.mount(slot, reel)
}
