// When each standby will have to be spliced on, if the run goes as planned.
import idmap { Id }
import ./kit { Kit }
import ./line { Reel, Slot }

// `boards` is how many whole boards the slot's earlier reels can build.
pub data Splice { slot: Id<Slot>, standby: Id<Reel>, boards: Size }

// The planned run uses up the slot's reel and the standbys before this one, and needs more.
pub spec fn is_due(kit: Kit, splice: Splice) -> Bool {
  standbys = kit.standbys_of(splice.slot)
  need = kit.line.slots.get(splice.slot)?.need else return false
  reel = kit.reel_for(splice.slot) else return false
  position = standbys.find(splice.standby) else return false
  earlier = kit.line.parts_on(reel) + kit.line.parts_on_all(standbys[..position])
  earlier < need.count and splice.boards == earlier / need.per_board
}

// Returns the splices with the fewest boards first, and then by their banks' names and their slots.
pub fn splices(kit: Kit) -> List<Splice> {
  claim every splice: Splice { result.has(splice) == is_due(kit, splice) }
  claim every k in 1..result.size { result[k - 1].boards <= result[k].boards }

  var found = List<Splice>()
  slots = kit.line.slots_by_name()
  for at, slot in slots {
    invariant every splice: Splice {
      found.has(splice) == (slots[..at].has(splice.slot) and is_due(kit, splice))
    }

    found.extend(splices_at(kit, slot))
  }

  found.sorted_by(splice => splice.boards)
}

fn splices_at(kit: Kit, slot: Id<Slot>) -> List<Splice> {
  claim every splice: Splice {
    result.has(splice) == (splice.slot == slot and is_due(kit, splice))
  }

  reel = kit.reel_for(slot) else return []
  need = kit.line.slots.at(slot).need else panic("a slot with a reel has a need")
  var found = List<Splice>(), earlier: Int = kit.line.reels.at(reel).quantity
  standbys = kit.standbys_of(slot)
  for at, standby in standbys {
    invariant min(earlier, need.count)
      == min(kit.line.parts_on(reel) + kit.line.parts_on_all(standbys[..at]), need.count)
    invariant every splice: Splice {
      found.has(splice)
        == (splice.slot == slot and standbys[..at].has(splice.standby) and is_due(kit, splice))
    }

    if earlier >= need.count { continue }
    found.push(Splice { slot, standby, boards: earlier / need.per_board })
    earlier += kit.line.reels.at(standby).quantity
  }

  found
}
