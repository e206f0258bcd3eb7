// The first stage, in which the operator searches for reels and picks them.
import idmap { Id }
import ./kit { Kit }
import ./line { Reel, Slot }
import ./names { name_order }
import ./notice { Notice }
import ./search { Catalog }

// The question of which slot a reel is for, when several want its part.
pub data SlotChoice { reel: Id<Reel>, slots: List<Id<Slot>>, selected: Size }

pub type Picker {
  pub readonly kit: Kit,
  pub readonly typed: Text = "",
  pub readonly matches: List<Id<Reel>>,
  pub selected: Size = 0,
  pub choice: SlotChoice? = none,
  pub readonly notice: Notice? = none,
  catalog: Catalog,
  slots_by_name: List<Id<Slot>>,
}
  // Picking moves no reel, and forgets no scan.
  claim every method {
    identical(@kit.line, old @kit.line) and identical(@kit.history, old @kit.history)
  }

pub fn Picker.new(take kit: Kit) -> Picker {
  catalog = Catalog.new(kit)
  slots_by_name = kit.line.slots.by_id.ids().sorted_by(slot => {
    place = kit.line.place(slot)
    (name_order(place.bank), place.number)
  })

  Picker { matches: catalog.find(""), kit, catalog, slots_by_name }
}

pub fn Picker.open_slots(self) -> List<Id<Slot>> {
  @slots_by_name.filter(slot => @kit.is_open(slot))
}

pub fn Picker.search(edit self, typed: Str) {
  if typed == @typed { return }
  (@typed, @matches, @selected, @notice) = (typed, @catalog.find(typed), 0, none)
}

pub fn Picker.slots_wanting(self, reel: Id<Reel>) -> [Id<Slot>] {
  @catalog.slots_wanting(@kit.line.reels.at(reel).part)
}

// Returns the slot that the reel is picked for, or else the one that it would most likely go to.
pub fn Picker.likely_slot(self, reel: Id<Reel>) -> Id<Slot>? {
  slots = @slots_wanting(reel)
  @kit.slot_for(reel)
    else slots.first_where(slot => @kit.is_open(slot))
    else slots.first_where(slot => not @kit.line.is_ready(slot))
    else slots.first()
}

// Picks the selected reel, or puts it back if it's picked already.
pub fn Picker.toggle_selected(edit self) {
  reel = @matches.get(@selected) else return @refuse("No reel matches.")
  label = copy @kit.line.label(reel)
  if @kit.stays(reel) {
    return @refuse("Both jobs use {label} where it is, so it stays.")
  }

  if @kit.slot_for(reel) is not none {
    @kit.unpick(reel)
    @notice = Notice { tone: :good, text: "Put {label} back." }
    return
  }

  if @slots_wanting(reel).is_empty() { return @refuse("The new job doesn't use that part.") }

  slots = @slots_wanting(reel).filter(slot => @kit.refusal(slot, reel) is none)
  match slots {
    [] => @refuse("That part is already in its slot, and stays there.")
    [only] => @pick(only, reel)
    else => {
      selected = slots.find_where(slot => @kit.is_open(slot)) else 0
      @choice = SlotChoice { reel, slots, selected }
    }
  }
}

pub fn Picker.accept_choice(edit self) {
  if @choice.take() is some(choice) { @pick(choice.slots[choice.selected], choice.reel) }
}

// The search is cleared for the next part, unless this one is still needed in another slot.
fn Picker.pick(edit self, slot: Id<Slot>, reel: Id<Reel>) {
  @kit.pick(slot, reel)
  if not @slots_wanting(reel).any(other => @kit.is_open(other)) { @search("") }

  done = "Picked {@kit.line.label(reel)} for {@kit.line.place(slot)}"
  @notice = notice.for_reel(@kit.line, slot, reel, done)
}

fn Picker.refuse(edit self, take reason: Text) { @notice = notice.refusal(reason) }
