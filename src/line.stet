// The assembly line as it stands: its slots, what the new job needs in them, and where each reel
// is.
import idmap { Id, NamedIdMap, Pairs }
import ./lists { is_distinct }
import ./names { bank_key, name_order }

// A bank's name, a reel's label or a part number.
pub type Name = Text where not it.is_empty(), "can't be blank"

pub type Positive = Int where it >= 1

// Where a slot is. Within a bank, the numbers rise from left to right.
pub data Place { bank: Name, number: Size }

Place is Shown {
  fn text(self) -> Text { "{@bank}-{@number}" }
}

// What the new job takes from one slot. `count` is for the whole run, as it's planned.
pub data Need { part: Name, per_board: Positive, count: Size }

// A slot that the new job doesn't use has no need.
pub data Slot { place: Place, need: Need? = none }

pub data Reel { part: Name, quantity: Size }

pub type Conflict = slot_listed_twice(Place) | reel_listed_twice(Text) | slot_is_full(Place)

// Slots are named by their places, and reels by their labels. A reel that isn't mounted is on the
// shelf.
pub type Line {
  pub readonly slots: NamedIdMap<Place, Slot> = NamedIdMap.new(),
  pub readonly reels: NamedIdMap<Text, Reel> = NamedIdMap.new(),
  pub readonly mounted: Pairs<Slot, Reel> = Pairs.new(),
  // Each reel that has been mounted or unmounted since the line was read, in that order.
  pub readonly moves: List<Id<Reel>> = [],
  // Each bank's name as it was first read, by its key.
  spellings: Map<List<u8>, Name> = Map(),
}
  claim @mounted.joins(@slots.by_id, @reels.by_id)

  // Each slot is found under its own place, so no real slot is listed twice and given two reels.
  claim every slot: Id<Slot> {
    if @slots.has(slot) { @slots.find(@slots.at(slot).place) == slot }
  }

  claim every place: Place {
    if @slots.find(place) is some(slot) { @slots.at(slot).place == place }
  }

  // A bank has one spelling here, so other modules can compare banks by their names.
  claim every key, bank in @spellings { bank_key(bank) == key }
  claim every slot: Id<Slot> {
    if @slots.get(slot)?.place is some(place) { @spellings.get(bank_key(place.bank)) == place.bank }
  }

pub fn Line.new() -> Line { Line {} }

// Returns the same place, with its bank spelled as it is on this line.
pub fn Line.spelled(self, place: Place) -> Place {
  Place { ..place, bank: @spellings.get(bank_key(place.bank)) else place.bank }
}

pub spec fn is_same_place(a: Place, b: Place) -> Bool {
  bank_key(a.bank) == bank_key(b.bank) and a.number == b.number
}

fn Line.find_or_add_slot(edit self, place: Place) -> Id<Slot> {
  spelled = @spelled(place)
  @spellings[bank_key(place.bank)] = spelled.bank
  @slots.find_or_add_by(spelled, _ => Slot { place: spelled })
}

pub spec fn Line.need_at(self, place: Place) -> Need? {
  @slots.get(try @slots.find(@spelled(place)))?.need
}

pub fn Line.add_need(edit self, place: Place, need: Need) {
  claim fails == ((old self).need_at(place) is not none)
  claim every any_place: Place {
    @need_at(any_place)
      == if succeeds and is_same_place(any_place, place) {
        some(need)
      } else {
        (old self).need_at(any_place)
      }
  }

  slot = @find_or_add_slot(place)
  if @slots.at(slot).need is not none { fail Conflict.slot_listed_twice(@place(slot)) }
  @slots.at(slot).need = need
}

// Adds a reel that's mounted at `place`, or that's on the shelf if that's none.
pub fn Line.add_reel(edit self, label: Name, reel: Reel, place: Place?) {
  claim if succeeds {
    @reels.find(label) is some(found)
      and @reels.at(found) == reel
      and @place_of(found) == place.map(given => @spelled(given))
  }

  if place is some(wanted)
      and @slots.find(@spelled(wanted)) is some(slot)
      and @reel_in(slot) is not none {
    fail Conflict.slot_is_full(@place(slot))
  }

  added = @reels.add(label, reel) else fail Conflict.reel_listed_twice(label)
  if place is some(free) { @mounted.put(@find_or_add_slot(free), added) }
}

// The reel is now in the slot `to`, or on the shelf if that's none. Its move is on the list that's
// saved, and nothing else has changed.
pub spec fn is_move(before: Line, after: Line, reel: Id<Reel>, to: Id<Slot>?) -> Bool {
  after.moves == before.moves + [reel]
    and identical(after.slots, before.slots)
    and identical(after.reels, before.reels)
    and after.mounted.left_of(reel) == to
    and every other: Id<Reel> {
      if other != reel {
        after.mounted.left_of(other) == before.mounted.left_of(other)
      }
    }
}

pub fn Line.mount(edit self, slot: Id<Slot>, reel: Id<Reel>) {
  require @slots.has(slot), @reels.has(reel)
  require @reel_in(slot) is none, @slot_of(reel) is none

  claim is_move(old self, self, reel, slot)

  @mounted.put(slot, reel)
  @moves.push(reel)
}

pub fn Line.unmount(edit self, slot: Id<Slot>) {
  claim match (old self).reel_in(slot) {
    some(reel) => is_move(old self, self, reel, none)
    none => @moves == old @moves
  }

  if @mounted.remove_left(slot) is some(reel) { @moves.push(reel) }
}

pub fn Line.place(self, slot: Id<Slot>) -> read Place { @slots.at(slot).place }

// Returns the slots by their banks' names, and then from left to right.
pub fn Line.slots_by_name(self) -> List<Id<Slot>> {
  claim every slot: Id<Slot> { result.has(slot) == @slots.has(slot) }
  claim is_distinct(result)

  @slots.by_id.ids().sorted_by(slot => {
    place = @place(slot)
    (name_order(place.bank), place.number)
  })
}

pub fn Line.label(self, reel: Id<Reel>) -> Str { @reels.name_of(reel) }

pub fn Line.reel_in(self, slot: Id<Slot>) -> Id<Reel>? { @mounted.right_of(slot) }

pub fn Line.slot_of(self, reel: Id<Reel>) -> Id<Slot>? { @mounted.left_of(reel) }

pub fn Line.place_of(self, reel: Id<Reel>) -> Place? { @place(try @slot_of(reel)) }

// Returns whether the reel has the part that the new job needs in the slot.
pub fn Line.fits(self, slot: Id<Slot>, reel: Id<Reel>) -> Bool {
  @slots.has(slot)
    and @reels.has(reel)
    and @slots.at(slot).need is some(need)
    and need.part == @reels.at(reel).part
}

// Returns whether the slot already holds the part that the new job needs there.
pub fn Line.is_ready(self, slot: Id<Slot>) -> Bool {
  // The claims about shared feeders rest on this function, so it's tied to the data itself.
  claim result
    == (@mounted.right_of(slot) is some(reel)
      and @slots.at(slot).need?.part == @reels.at(reel).part)

  @reel_in(slot) is some(reel) and @fits(slot, reel)
}

pub spec fn Line.parts_on(self, reel: Id<Reel>) -> Int { @reels.get(reel)?.quantity else 0 }

pub spec fn Line.parts_on_all(self, reels: [Id<Reel>]) -> Int { reels.sum(reel => @parts_on(reel)) }

// Returns how far this reel alone falls short of the slot's need, or none if it holds enough.
pub fn Line.shortfall_alone(self, slot: Id<Slot>, reel: Id<Reel>) -> Int? {
  require @fits(slot, reel)

  claim @slots.at(slot).need is some(need) and match result {
    some(lacking) => lacking > 0 and @reels.at(reel).quantity + lacking == need.count
    none => @reels.at(reel).quantity >= need.count
  }

  need = @slots.at(slot).need else panic("a reel only fits a slot that has a need")
  lacking = need.count - @reels.at(reel).quantity
  if lacking > 0 { lacking } else { none }
}
