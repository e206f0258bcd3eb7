// Chooses reels for the slots that are still to pick, so that the operator needn't search for each.
import idmap { Id }
import ./kit { Kit }
import ./line { Line, Reel, Slot }
import ./lists { is_distinct }

// The reel holds some parts, and is neither picked nor a standby. A shared feeder counts as picked.
pub spec fn is_free(kit: Kit, reel: Id<Reel>) -> Bool {
  kit.line.parts_on(reel) > 0
    and kit.slot_for(reel) is none
    and every slot: Id<Slot> { not kit.standbys_of(slot).has(reel) }
}

spec fn row_of(line: Line, reel: Id<Reel>) -> Int {
  if line.reels.has(reel) { line.reels.by_id.position_of(reel) } else { 0 }
}

spec fn is_enough_on_shelf(line: Line, slot: Id<Slot>, reel: Id<Reel>) -> Bool {
  line.slot_of(reel) is none
    and line.slots.get(slot)?.need is some(need)
    and line.parts_on(reel) >= need.count
}

// For this slot, reel `a` is to be picked in preference to `b`, or is the same reel.
spec fn is_preferred(line: Line, slot: Id<Slot>, a: Id<Reel>, b: Id<Reel>) -> Bool {
  if is_enough_on_shelf(line, slot, a) != is_enough_on_shelf(line, slot, b) {
    is_enough_on_shelf(line, slot, a)
  } else if line.parts_on(a) != line.parts_on(b) {
    line.parts_on(a) > line.parts_on(b)
  } else if (line.slot_of(a) is none) != (line.slot_of(b) is none) {
    line.slot_of(a) is none
  } else {
    row_of(line, a) <= row_of(line, b)
  }
}

// The slot has a pick, which is preferred to this reel.
spec fn has_better(kit: Kit, slot: Id<Slot>, reel: Id<Reel>) -> Bool {
  kit.reel_for(slot) is some(picked) and is_preferred(kit.line, slot, picked, reel)
}

// Each of these slots got the best of the free reels that the earlier ones left, if they left any.
pub spec fn has_best_picks(before: Kit, after: Kit, slots: [Id<Slot>]) -> Bool {
  every at in 0..slots.size {
    every reel: Id<Reel> {
      if is_free(before, reel) and before.line.fits(slots[at], reel) {
        has_better(after, slots[at], reel)
          or any earlier in 0..at { after.reel_for(slots[earlier]) == reel }
      }
    }
  }
}

// No reel has moved, no pick or standby has changed, and each new pick is of a reel that was free.
pub spec fn only_adds_picks(before: Kit, after: Kit) -> Bool {
  identical(after.line, before.line)
    and identical(after.standbys, before.standbys)
    and identical(after.history, before.history)
    and every slot: Id<Slot> {
      after.reel_for(slot) == before.reel_for(slot)
        or (before.reel_for(slot) is none
          and after.reel_for(slot) is some(reel)
          and is_free(before, reel))
    }
}

// Gives each of these slots the best reel that's still free, in this order.
pub fn pick_for(edit kit: Kit, slots: [Id<Slot>]) {
  proved require is_distinct(slots)
    and every slot in slots { kit.line.slots.has(slot) and kit.is_open(slot) }

  claim never panics
  claim only_adds_picks(old kit, kit)
  claim has_best_picks(old kit, kit, slots)

  var on_shelf = piles_of(kit, is_on_shelf: true), on_line = piles_of(kit, is_on_shelf: false)
  for at, slot in slots {
    invariant only_adds_picks(old kit, kit)
    invariant are_piles(kit, on_shelf, true) and are_piles(kit, on_line, false)
    invariant every other: Id<Slot> {
      if not slots[..at].has(other) { kit.reel_for(other) == (old kit).reel_for(other) }
    }

    invariant has_best_picks(old kit, kit, slots[..at])

    pick_best(edit kit, slot, edit on_shelf, edit on_line)
  }
}

// Free reels by their part. Each list ends with its fullest, and of those the first in the file.
type Piles = Map<Text, List<Id<Reel>>>

spec fn pile_in(piles: Piles, part: Text) -> [Id<Reel>] {
  if piles.get(part) is some(reels) { reels } else { [] }
}

spec fn ends_with_best(line: Line, reels: [Id<Reel>]) -> Bool {
  every k in 0..reels.size {
    every i in 0..k {
      line.parts_on(reels[i]) < line.parts_on(reels[k])
        or (line.parts_on(reels[i]) == line.parts_on(reels[k])
          and row_of(line, reels[i]) > row_of(line, reels[k]))
    }
  }
}

// The piles have just the free reels that are on the shelf, or else just those on the line.
spec fn are_piles(kit: Kit, piles: Piles, is_on_shelf: Bool) -> Bool {
  every part: Text {
    ends_with_best(kit.line, pile_in(piles, part)) and every reel: Id<Reel> {
      pile_in(piles, part).has(reel)
        == (is_free(kit, reel)
          and kit.line.reels.get(reel)?.part == part
          and (kit.line.slot_of(reel) is none) == is_on_shelf)
    }
  }
}

fn piles_of(kit: Kit, is_on_shelf: Bool) -> Piles {
  claim never panics
  claim are_piles(kit, result, is_on_shelf)

  var piles: Piles = Map()
  reels = free_reels(kit, is_on_shelf)
  for at, reel in reels {
    invariant every part: Text { ends_with_best(kit.line, pile_in(piles, part)) }
    invariant every part: Text {
      every other: Id<Reel> {
        pile_in(piles, part).has(other)
          == (reels[..at].has(other) and kit.line.reels.get(other)?.part == part)
      }
    }

    piles.get_or_insert(kit.line.reels.at(reel).part, []).push(reel)
  }

  piles
}

fn free_reels(kit: Kit, is_on_shelf: Bool) -> List<Id<Reel>> {
  claim never panics
  claim ends_with_best(kit.line, result)
  claim every reel: Id<Reel> {
    result.has(reel) == (is_free(kit, reel) and (kit.line.slot_of(reel) is none) == is_on_shelf)
  }

  reels = kit.line.reels.by_id
  free = reels.ids().filter(reel => {
    (kit.line.slot_of(reel) is none) == is_on_shelf
      and reels.at(reel).quantity > 0
      and kit.slot_served_by(reel) is none
  })

  prove every reel: Id<Reel> {
    if is_free(kit, reel) { reels.ids().has(reel) and kit.slot_served_by(reel) is none }
  }

  free.sorted_by(reel => (reels.at(reel).quantity, -reels.position_of(reel)))
}

fn pick_best(edit kit: Kit, slot: Id<Slot>, edit on_shelf: Piles, edit on_line: Piles) {
  proved require kit.line.slots.has(slot) and kit.is_open(slot)
  proved require are_piles(kit, on_shelf, true) and are_piles(kit, on_line, false)

  claim never panics
  claim only_adds_picks(old kit, kit)
  claim are_piles(kit, on_shelf, true) and are_piles(kit, on_line, false)
  claim every other: Id<Slot> {
    if other != slot { kit.reel_for(other) == (old kit).reel_for(other) }
  }

  claim every reel: Id<Reel> {
    if is_free(old kit, reel) and kit.line.fits(slot, reel) { has_better(kit, slot, reel) }
  }

  need = kit.line.slots.at(slot).need else panic("an open slot has a need")
  edit shelved = on_shelf.get_or_insert(need.part, [])
  edit mounted = on_line.get_or_insert(need.part, [])
  reel = take_best(kit.line, need.count, edit shelved, edit mounted) else return
  kit.pick(slot, reel)  // allow(slow-guard): it only looks through the standbys
}

// The shelf's fullest reel wins, unless it's short and the line has a fuller one.
fn take_best(
  line: Line,
  needed: Size,
  edit shelved: List<Id<Reel>>,
  edit mounted: List<Id<Reel>>,
) -> Id<Reel>? {
  from_shelf = shelved.last() else return mounted.pop()
  from_line = mounted.last() else return shelved.pop()
  held = line.reels.at(from_shelf).quantity
  if held >= needed or held >= line.reels.at(from_line).quantity {
    shelved.pop()
  } else {
    mounted.pop()
  }
}
