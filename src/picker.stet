// The first stage, in which the operator searches for reels and picks them.
import idmap { Id }
import ./autopick { has_best_picks, is_free, only_adds_picks }
import ./kit { Kit, StandbyRefusal }
import ./line { Reel, Slot }
import ./notice { Notice }
import ./route { has_no_repeats }
import ./search { Catalog }

pub type Role = pick | standby

// The question of which slot a reel is for, when several want its part.
pub data SlotChoice { reel: Id<Reel>, role: Role, slots: List<Id<Slot>>, selected: Size }

pub type Picker {
  pub readonly kit: Kit,
  pub readonly typed: Text = "",
  pub readonly matches: List<Id<Reel>>,
  pub selected: Size = 0,
  pub choice: SlotChoice? = none,
  pub readonly notice: Notice? = none,
  catalog: Catalog,
  slots_by_name: List<Id<Slot>>,
}
  claim every slot: Id<Slot> { @slots_by_name.has(slot) == @kit.line.slots.has(slot) }
  claim has_no_repeats(@slots_by_name)

  // Picking moves no reel, and forgets no scan.
  claim every method {
    identical(@kit.line, old @kit.line) and identical(@kit.history, old @kit.history)
  }

pub fn Picker.new(take kit: Kit) -> Picker {
  catalog = Catalog.new(kit)
  slots_by_name = kit.line.slots_by_name()
  Picker { matches: catalog.find(""), kit, catalog, slots_by_name }
}

pub fn Picker.open_slots(self) -> List<Id<Slot>> {
  claim has_no_repeats(result) and every slot: Id<Slot> {
    result.has(slot) == (@kit.line.slots.has(slot) and @kit.is_open(slot))
  }

  @slots_by_name.filter(slot => @kit.is_open(slot))
}

pub fn Picker.short_slots(self) -> List<Id<Slot>> {
  claim every slot: Id<Slot> { result.has(slot) == @kit.needs_warning(slot) }

  @slots_by_name.filter(slot => @kit.is_short(slot))
}

pub fn Picker.search(edit self, typed: Str) {
  if typed == @typed { return }
  (@typed, @matches, @selected, @notice) = (typed, @catalog.find(typed), 0, none)
}

pub fn Picker.slots_wanting(self, reel: Id<Reel>) -> [Id<Slot>] {
  @catalog.slots_wanting(@kit.line.reels.at(reel).part)
}

// Returns the slot that the reel serves, or else the one that it would most likely go to.
pub fn Picker.likely_slot(self, reel: Id<Reel>) -> Id<Slot>? {
  slots = @slots_wanting(reel)
  @kit.slot_served_by(reel)
    else slots.first_where(slot => @kit.is_open(slot))
    else slots.first_where(slot => not @kit.line.is_ready(slot))
    else slots.first()
}

// Picks the selected reel, or puts it back if it's a pick or a standby already.
pub fn Picker.toggle_selected(edit self) {
  reel = @matches.get(@selected) else return @refuse("No reel matches.")
  label = copy @kit.line.label(reel)
  if @kit.stays(reel) {
    return @refuse("Both jobs use {label} where it is, so it stays.")
  }

  if @kit.slot_for(reel) is some(slot) {
    count = @kit.standbys_of(slot).size
    others = if count > 0 { ", with {count.with_noun("standby", "standbys")}" } else { "" }
    @kit.unpick(reel)
    @notice = Notice { tone: :good, text: "Put {label} back{others}." }
    return
  }

  if @kit.standby_slot(reel) is not none {
    @kit.remove_standby(reel)
    @notice = Notice { tone: :good, text: "Put {label} back." }
    return
  }

  if @slots_wanting(reel).is_empty() { return @refuse("The new job doesn't use that part.") }

  slots = @slots_wanting(reel).filter(slot => @kit.refusal(slot, reel) is none)
  match slots {
    [] => @refuse("That part is already in its slot, and stays there.")
    [only] => @pick(only, reel)
    else => {
      selected = slots.find_where(slot => @kit.is_open(slot)) else 0
      @choice = SlotChoice { reel, role: :pick, slots, selected }
    }
  }
}

// Picks a reel for each slot that's still to pick, in the order that they're listed.
pub fn Picker.pick_the_rest(edit self) {
  spec listed = (old self).open_slots()
  claim has_best_picks(old @kit, @kit, listed)

  // It undoes nothing that the operator did, and never picks a reel that's empty or in use.
  claim only_adds_picks(old @kit, @kit)
  claim @typed == old @typed and @matches == old @matches and @selected == old @selected

  // None of those slots is left with no reel while one is free, or short while a fuller one is.
  claim every slot in listed {
    every reel: Id<Reel> {
      if is_free(@kit, reel) and @kit.line.fits(slot, reel) {
        @kit.reel_for(slot) is some(picked)
          and if @kit.needs_warning(slot) { @kit.line.parts_on(picked) >= @kit.line.parts_on(reel) }
      }
    }
  }

  claim @notice is some(said)
    and (said.tone is :warning)
      == any slot in listed { @kit.reel_for(slot) is none or @kit.needs_warning(slot) }

  open = @open_slots()
  autopick.pick_for(edit @kit, open)
  @notice = notice.for_the_rest(@kit, open)
}

pub fn Picker.make_selected_standby(edit self) {
  reel = @matches.get(@selected) else return @refuse("No reel matches.")
  if @kit.standby_refusal(reel) is some(reason) { return @refuse(@describe(reel, reason)) }
  if @slots_wanting(reel).is_empty() { return @refuse("The new job doesn't use that part.") }

  slots = @slots_wanting(reel).filter(slot => @kit.reel_for(slot) is not none)
  match slots {
    [] => @refuse("No slot for that part has a reel yet. Pick one before its standbys.")
    [only] => @add_standby(only, reel)
    else => {
      selected = slots.find_where(slot => @kit.is_short(slot)) else 0
      @choice = SlotChoice { reel, role: :standby, slots, selected }
    }
  }
}

fn Picker.describe(self, reel: Id<Reel>, reason: StandbyRefusal) -> Text {
  line = @kit.line
  label = line.label(reel)
  match reason {
    :on_the_line(slot) => "{label} is in {line.place(slot)}, and a standby has to be on the shelf."
    :picked(slot) => "{label} is picked for {line.place(slot)}, so it can't be a standby."
    :standby(slot) => "{label} is already a standby for {line.place(slot)}."
    :empty => "{label} holds no parts, so it can't be a standby."
  }
}

pub fn Picker.accept_choice(edit self) {
  choice = @choice.take() else return
  slot = choice.slots[choice.selected]
  match choice.role {
    :pick => @pick(slot, choice.reel)
    :standby => @add_standby(slot, choice.reel)
  }
}

// The search is cleared for the next part, unless this one is still needed in another slot.
fn Picker.pick(edit self, slot: Id<Slot>, reel: Id<Reel>) {
  @kit.pick(slot, reel)  // allow(slow-guard): it looks through the standbys once, for one key
  if not @slots_wanting(reel).any(other => @kit.is_open(other)) { @search("") }

  done = "Picked {@kit.line.label(reel)} for {@kit.line.place(slot)}"
  @notice = notice.for_reel(@kit, slot, reel, done)
}

fn Picker.add_standby(edit self, slot: Id<Slot>, reel: Id<Reel>) {
  @kit.add_standby(slot, reel)  // allow(slow-guard): as in `pick`
  picked = @kit.reel_for(slot) else panic("a slot with a standby has a reel")
  done = "{@kit.line.label(reel)} is a standby for {@kit.line.place(slot)}"
  @notice = notice.for_reel(@kit, slot, picked, done)
}

fn Picker.refuse(edit self, take reason: Text) { @notice = notice.refusal(reason) }
