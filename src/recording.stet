// What a run has taken from the reels, and where its splices have left them.
import idmap { Id }
import ./changeover { Changeover }
import ./kit { Kit }
import ./line { Line, Place, Positive, Reel, Slot }
import ./lists { is_distinct }

// A reel as the run leaves it. It has no slot if it's on the shelf.
pub data Change { reel: Id<Reel>, quantity: Size, slot: Id<Slot>? }

// `unaccounted` is how many more parts the slot used than its reels held.
pub data SlotUse { slot: Id<Slot>, changes: List<Change>, unaccounted: Size }

pub type Recording { pub readonly boards: Positive, pub readonly uses: List<SlotUse> }

spec fn parts_used(line: Line, slot: Id<Slot>, boards: Int) -> Int {
  (line.slots.get(slot)?.need?.per_board else 0) * boards
}

// The changes take what the slot used from its reels, or all that they hold if that's less.
spec fn takes_exactly(kit: Kit, use: SlotUse, used: Int) -> Bool {
  held = kit.line.parts_on_all(kit.reels_of(use.slot))
  taken = use.changes.sum(change => kit.line.parts_on(change.reel) - change.quantity)
  taken == min(used, held) and use.unaccounted == used - taken
}

// The changes are to the slot's first few reels. The last of them gave a part and is in the slot,
// and the others are on the shelf with nothing left.
spec fn goes_in_order(kit: Kit, use: SlotUse) -> Bool {
  reels = kit.reels_of(use.slot)
  use.changes.size <= reels.size and every at in 0..use.changes.size {
    change = use.changes[at]
    change.reel == reels[at]
      and if at == use.changes.size - 1 {
        change.slot == use.slot and change.quantity < kit.line.parts_on(change.reel)
      } else {
        change.slot is none and change.quantity == 0
      }
  }
}

// Returns none if some slot would use too many parts to count.
pub fn Recording.of(changeover: Changeover, boards: Positive) -> Recording? {
  require changeover.is_finished()

  spec kit = changeover.kit
  claim (result is not none)
    == every slot: Id<Slot> { parts_used(kit.line, slot, boards) <= 1 << 56 }

  // Each slot of the job is taken from once, whether it's shared or not.
  claim if result is some(recording) {
    listed = recording.uses.map(use => use.slot)
    recording.boards == boards and is_distinct(listed) and every slot: Id<Slot> {
      listed.has(slot) == (kit.line.slots.get(slot)?.need is not none)
    }
  }

  claim if result is some(recording) {
    every use in recording.uses {
      takes_exactly(kit, use, parts_used(kit.line, use.slot, boards)) and goes_in_order(kit, use)
    }
  }

  line = changeover.kit.line
  var uses = List<SlotUse>()
  slots = line.slots_by_name()
  for at, slot in slots {
    invariant uses.map(use => use.slot)
      == slots[..at].filter(done => line.slots.get(done)?.need is not none)

    need = line.slots.at(slot).need else continue
    used = try Size.of(i128(need.per_board) * boards)
    uses.push(use_parts(changeover.kit, slot, used))
  }

  Recording { boards, uses }
}

fn use_parts(kit: Kit, slot: Id<Slot>, used: Size) -> SlotUse {
  claim result.slot == slot and takes_exactly(kit, result, used) and goes_in_order(kit, result)

  var changes = List<Change>(), unaccounted = used
  reels = kit.reels_of(slot)
  prove every i in 1..reels.size {
    reels[i] == kit.standbys_of(slot)[i - 1] and kit.line.parts_on(reels[i]) > 0
  }

  for at, reel in reels {
    invariant unaccounted == max(used - kit.line.parts_on_all(reels[..at]), 0)
    invariant changes.sum(change => kit.line.parts_on(change.reel) - change.quantity)
      == used - unaccounted
    invariant changes.size == at and every i in 0..at {
      changes[i].reel == reels[i]
        and changes[i].slot is none
        and if i < at - 1 or unaccounted > 0 { changes[i].quantity == 0 }
    }

    invariant if at > 0 and unaccounted < used {
      changes[at - 1].quantity < kit.line.parts_on(reels[at - 1])
    }

    if unaccounted == 0 { break }
    held = kit.line.reels.at(reel).quantity
    taken = min(held, unaccounted)
    changes.push(Change { reel, quantity: held - taken, slot: none })
    unaccounted -= taken
  }

  if unaccounted == used { return SlotUse { slot, changes: [], unaccounted } }

  // No standby is empty, so the last reel that was reached gave a part.
  changes[changes.size - 1].slot = slot
  SlotUse { slot, changes, unaccounted }
}

pub fn Recording.changes(self) -> List<Change> { @uses.flat_map(use => use.changes) }

pub fn Change.place(self, line: Line) -> Place? { line.place(try @slot) }

pub fn describe_stock(quantity: Size, place: Place?) -> Text {
  location = if place is some(mounted) { "in {mounted}" } else { "on the shelf" }
  "{quantity.with_commas()} {location}"
}

// Describes each reel that changes, with its count and place before the run and after it.
pub fn Recording.describe_changes(self, line: Line) -> List<Text> {
  @changes().map(change => {
    before = describe_stock(line.reels.at(change.reel).quantity, line.place_of(change.reel))
    "{line.label(change.reel)}: {before} → {describe_stock(change.quantity, change.place(line))}"
  })
}

pub fn Recording.warnings(self, line: Line) -> List<Text> {
  @uses.filter(use => use.unaccounted > 0).map(use => {
    "{use.unaccounted.with_noun("part is", "parts are")} unaccounted for in {line.place(use.slot)}."
  })
}
