// Chooses reels for the slots that are still to pick, so that the operator needn't search for each.
import idmap { Id }
import ./kit { Kit }
import ./line { Line, Reel, Slot }

// Free reels by their part. Each list ends with its fullest, and of those the first in the file.
type Piles = Map<Text, List<Id<Reel>>>

// Gives each of these open slots the best reel that's still free, in this order. Returns the slots
// that got one.
pub fn pick_for(edit kit: Kit, slots: [Id<Slot>]) -> List<Id<Slot>> {
  var on_shelf = piles_of(kit, is_on_shelf: true), on_line = piles_of(kit, is_on_shelf: false)
  var filled = List<Id<Slot>>()
  for slot in slots {
    need = kit.line.slots.at(slot).need else panic("an open slot has a need")
    edit shelved = on_shelf.get_or_insert(need.part, [])
    edit mounted = on_line.get_or_insert(need.part, [])
    reel = take_best(kit.line, need.count, edit shelved, edit mounted) else continue
    kit.pick(slot, reel)  // allow(slow-guard): it only looks through the standbys
    filled.push(slot)
  }

  filled
}

fn piles_of(kit: Kit, is_on_shelf: Bool) -> Piles {
  reels = kit.line.reels.by_id
  reels.ids()
    .filter(reel => (kit.line.slot_of(reel) is none) == is_on_shelf)
    .filter(reel => reels.at(reel).quantity > 0 and kit.slot_served_by(reel) is none)
    .sorted_by(reel => (reels.at(reel).quantity, -reels.position_of(reel)))
    .group_by(reel => copy reels.at(reel).part)
}

// The shelf's fullest reel wins, unless it's short and the line has a fuller one.
fn take_best(
  line: Line,
  needed: Size,
  edit shelved: List<Id<Reel>>,
  edit mounted: List<Id<Reel>>,
) -> Id<Reel>? {
  from_shelf = shelved.last() else return mounted.pop()
  from_line = mounted.last() else return shelved.pop()
  held = line.reels.at(from_shelf).quantity
  if held >= needed or held >= line.reels.at(from_line).quantity {
    shelved.pop()
  } else {
    mounted.pop()
  }
}
