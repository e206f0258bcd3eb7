// The first stage, in which the operator searches for reels and picks them.
//
// Slots come in two orders, and a function's name says which it gives. The lists of open and short
// slots, a scan and Ctrl-P go by name. "Which slot" and the "For slot" column go in file order,
// which is as the reels file and then the job first mention them.
import idmap { Id }
import ./autopick { has_best_picks, is_free, only_adds_picks }
import ./kit { Kit, StandbyRefusal }
import ./line { Line, Reel, Slot }
import ./lists { is_distinct }
import ./names { trimmed }
import ./notice { Notice }
import ./search { Catalog }

const unused_part = "The new job doesn't use that part."

pub type Role = pick | standby

// The question of which slot a reel is for, when several want its part.
pub data SlotChoice { reel: Id<Reel>, role: Role, slots: List<Id<Slot>>, selected: Size }

// What a reel is to the selection, which decides what Enter does with it.
type Standing = stays | picked(Id<Slot>) | standby(Id<Slot>) | unwanted | available

pub type Picker {
  pub readonly kit: Kit,
  pub readonly typed: Text = "",
  pub readonly matches: List<Id<Reel>>,
  pub selected: Size = 0,
  pub choice: SlotChoice? = none,
  pub readonly notice: Notice? = none,
  catalog: Catalog,
  slots_by_name: List<Id<Slot>>,
}
  claim every slot: Id<Slot> { @slots_by_name.has(slot) == @kit.line.slots.has(slot) }
  claim is_distinct(@slots_by_name)

  // A label wins over any part that it's a piece of.
  claim if reel_labeled(@kit.line, @typed) is some(reel) { @matches.first() == reel }

  // Picking moves no reel, and forgets no scan.
  claim every method {
    identical(@kit.line, old @kit.line) and identical(@kit.history, old @kit.history)
  }

// Returns the reel whose label is the whole search, as it is after a scan.
fn reel_labeled(line: Line, typed: Str) -> Id<Reel>? {
  if typed.is_empty() { none } else { line.reels.find(trimmed(typed)) }
}

pub fn Picker.new(take kit: Kit) -> Picker {
  catalog = Catalog.new(kit)
  slots_by_name = kit.line.slots_by_name()
  Picker { matches: catalog.find(""), kit, catalog, slots_by_name }
}

pub fn Picker.open_slots_by_name(self) -> List<Id<Slot>> {
  claim is_distinct(result) and every slot: Id<Slot> {
    result.has(slot) == (@kit.line.slots.has(slot) and @kit.is_open(slot))
  }

  @slots_by_name.filter(slot => @kit.is_open(slot))
}

pub fn Picker.short_slots_by_name(self) -> List<Id<Slot>> {
  claim every slot: Id<Slot> { result.has(slot) == @kit.needs_warning(slot) }

  @slots_by_name.filter(slot => @kit.is_short(slot))
}

pub fn Picker.search(edit self, typed: Str) {
  claim @typed == typed and identical(@kit, old @kit)
  claim if typed != old @typed { @selected == 0 }

  if typed == @typed { return }

  var matches = @catalog.find(typed)
  if reel_labeled(@kit.line, typed) is some(reel) {
    matches = [reel] + matches.filter(other => other != reel)
  }

  (@typed, @matches, @selected, @notice) = (typed, matches, 0, none)
}

// Returns the slots that want this reel's part.
pub fn Picker.slots_in_file_order(self, reel: Id<Reel>) -> [Id<Slot>] {
  @catalog.slots_wanting(@kit.line.reels.at(reel).part)
}

// Returns the slot that the reel serves, or else the one that it would most likely go to.
pub fn Picker.likely_slot(self, reel: Id<Reel>) -> Id<Slot>? {
  slots = @slots_in_file_order(reel)
  @kit.slot_served_by(reel)
    else slots.first_where(slot => @kit.is_open(slot))
    else slots.first_where(slot => not @kit.line.is_ready(slot))
    else slots.first()
}

fn Picker.standing(self, reel: Id<Reel>) -> Standing {
  if @kit.stays(reel) { return :stays }
  if @kit.slot_for(reel) is some(slot) { return :picked(slot) }
  if @kit.standby_slot(reel) is some(slot) { return :standby(slot) }
  if @slots_in_file_order(reel).is_empty() { :unwanted } else { :available }
}

// Answers Enter, which ends a scan if the search is the selected reel's label.
pub fn Picker.enter(edit self) {
  // A scan changes no standby, and no pick but to give its own reel to a slot that had none.
  claim if reel_labeled(old @kit.line, old @typed) is some(scanned) and old @selected == 0 {
    @typed == "" and only_picks(old @kit, @kit, scanned)
  }

  reel = @matches.get(@selected) else return @refuse("No reel matches.")
  if reel_labeled(@kit.line, @typed) == reel { @pick_scanned(reel) } else { @toggle(reel) }
}

// Picks the reel, or puts it back if it's a pick or a standby already.
fn Picker.toggle(edit self, reel: Id<Reel>) {
  match @standing(reel) {
    :stays => @refuse(@describe_staying(reel))
    :picked(slot) => @put_back_pick(slot, reel)
    :standby(_) => @put_back_standby(reel)
    :unwanted => @refuse(unused_part)
    :available => @pick_or_ask(reel)
  }
}

fn Picker.put_back_pick(edit self, slot: Id<Slot>, reel: Id<Reel>) {
  count = @kit.standbys_of(slot).size
  others = if count > 0 { ", with {count.with_noun("standby", "standbys")}" } else { "" }
  @kit.unpick(reel)
  @notice = Notice { tone: :good, text: "Put {@kit.line.label(reel)} back{others}." }
}

fn Picker.put_back_standby(edit self, reel: Id<Reel>) {
  @kit.remove_standby(reel)
  @notice = Notice { tone: :good, text: "Put {@kit.line.label(reel)} back." }
}

fn Picker.pick_or_ask(edit self, reel: Id<Reel>) {
  slots = @slots_in_file_order(reel).filter(slot => @kit.can_pick(slot, reel))
  match slots {
    [] => @refuse("That part is already in its slot, and stays there.")
    [only] => @pick(only, reel)
    else => {
      selected = slots.find_where(slot => @kit.is_open(slot)) else 0
      @choice = SlotChoice { reel, role: :pick, slots, selected }
    }
  }
}

fn Picker.describe_staying(self, reel: Id<Reel>) -> Text {
  "Both jobs use {@kit.line.label(reel)} where it is, so it stays."
}

spec fn only_picks(before: Kit, after: Kit, reel: Id<Reel>) -> Bool {
  identical(after.standbys, before.standbys) and every slot: Id<Slot> {
    after.reel_for(slot) == before.reel_for(slot)
      or (before.reel_for(slot) is none and after.reel_for(slot) == reel)
  }
}

// A scanner presses Enter by itself, and may read twice, so this asks nothing and undoes nothing.
// The search is cleared for the next scan.
fn Picker.pick_scanned(edit self, reel: Id<Reel>) {
  claim @typed == "" and only_picks(old @kit, @kit, reel)

  @search("")
  match @standing(reel) {
    :stays => @refuse(@describe_staying(reel))
    :picked(slot) =>
      @refuse("{@kit.line.label(reel)} is already picked for {@kit.line.place(slot)}.")
    :standby(slot) => @refuse(@describe_standby_refusal(reel, :standby(slot)))
    :unwanted => @refuse(unused_part)
    :available => {
      slot = @open_slots_by_name().first_where(open => @kit.line.fits(open, reel))
        else return @refuse("Every slot for that part already has a reel.")
      @pick(slot, reel)
    }
  }
}

// Picks a reel for each slot that's still to pick, in the order that they're listed.
pub fn Picker.pick_the_rest(edit self) {
  spec listed = (old self).open_slots_by_name()
  claim has_best_picks(old @kit, @kit, listed)

  // It undoes nothing that the operator did, and never picks a reel that's empty or in use.
  claim only_adds_picks(old @kit, @kit)
  claim @typed == old @typed and @matches == old @matches and @selected == old @selected

  // None of those slots is left with no reel while one is free, or short while a fuller one is.
  claim every slot in listed {
    every reel: Id<Reel> {
      if is_free(@kit, reel) and @kit.line.fits(slot, reel) {
        @kit.reel_for(slot) is some(picked)
          and if @kit.needs_warning(slot) { @kit.line.parts_on(picked) >= @kit.line.parts_on(reel) }
      }
    }
  }

  claim @notice is some(said)
    and (said.tone is :warning)
      == any slot in listed { @kit.reel_for(slot) is none or @kit.needs_warning(slot) }

  open = @open_slots_by_name()
  autopick.pick_for(edit @kit, open)
  @notice = notice.for_the_rest(@kit, open)
}

pub fn Picker.make_selected_standby(edit self) {
  reel = @matches.get(@selected) else return @refuse("No reel matches.")
  if @kit.standby_refusal(reel) is some(reason) {
    return @refuse(@describe_standby_refusal(reel, reason))
  }

  if @slots_in_file_order(reel).is_empty() { return @refuse(unused_part) }

  slots = @slots_in_file_order(reel).filter(slot => @kit.reel_for(slot) is not none)
  match slots {
    [] => @refuse("No slot for that part has a reel yet. Pick one before its standbys.")
    [only] => @add_standby(only, reel)
    else => {
      selected = slots.find_where(slot => @kit.is_short(slot)) else 0
      @choice = SlotChoice { reel, role: :standby, slots, selected }
    }
  }
}

fn Picker.describe_standby_refusal(self, reel: Id<Reel>, reason: StandbyRefusal) -> Text {
  line = @kit.line
  label = line.label(reel)
  match reason {
    :on_the_line(slot) => "{label} is in {line.place(slot)}, and a standby has to be on the shelf."
    :picked(slot) => "{label} is picked for {line.place(slot)}, so it can't be a standby."
    :standby(slot) => "{label} is already a standby for {line.place(slot)}."
    :empty => "{label} holds no parts, so it can't be a standby."
  }
}

pub fn Picker.accept_choice(edit self) {
  choice = @choice.take() else return
  slot = choice.slots[choice.selected]
  match choice.role {
    :pick => @pick(slot, choice.reel)
    :standby => @add_standby(slot, choice.reel)
  }
}

// The search is cleared for the next part, unless this one is still needed in another slot.
fn Picker.pick(edit self, slot: Id<Slot>, reel: Id<Reel>) {
  claim @typed == old @typed or @typed == ""
  claim if (old @kit).reel_for(slot) is none and (old @kit).slot_for(reel) is none {
    only_picks(old @kit, @kit, reel)
  }

  @kit.pick(slot, reel)  // allow(slow-guard): it looks through the standbys once, for one key
  if not @slots_in_file_order(reel).any(other => @kit.is_open(other)) { @search("") }

  done = "Picked {@kit.line.label(reel)} for {@kit.line.place(slot)}"
  @notice = notice.for_reel(@kit, slot, reel, done)
}

fn Picker.add_standby(edit self, slot: Id<Slot>, reel: Id<Reel>) {
  @kit.add_standby(slot, reel)  // allow(slow-guard): as in `pick`
  picked = @kit.reel_for(slot) else panic("a slot with a standby has a reel")
  done = "{@kit.line.label(reel)} is a standby for {@kit.line.place(slot)}"
  @notice = notice.for_reel(@kit, slot, picked, done)
}

fn Picker.refuse(edit self, take reason: Text) { @notice = notice.refusal(reason) }
