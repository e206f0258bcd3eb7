// The way that the operator walks: each bank once, and each bank's slots from left to right.
import idmap { Id }
import ./kit { Kit }
import ./line { Line, Place, Slot }

const digits = ascii_set("0123456789")

// Sorts bank T2 before bank T10.
fn name_order(bank: Str) -> (Str, Size, Str) { (bank.trim_chars(digits), bank.size, bank) }

// Returns, for each bank, the banks that now hold reels which are picked for it. They're in
// reverse order of name, since they're taken from the end.
fn suppliers_by_bank(kit: Kit) -> Map<Text, List<Text>> {
  var suppliers = Map<Text, List<Text>>()
  for slot in kit.line.slots.by_id.ids() {
    edit banks = suppliers.get_or_insert(kit.line.place(slot).bank, [])
    if kit.reel_for(slot) is some(reel) and kit.line.slot_of(reel) is some(source) {
      banks.push(kit.line.place(source).bank)
    }
  }

  for _, edit banks in suppliers {
    banks.sort_by(bank => name_order(bank))
    banks.reverse()
  }

  suppliers
}

// Numbers the banks in the order to visit them. That's by name, except that a bank is brought
// forward to come before those that it gives reels to. Among banks that wait for each other, some
// reel is bound to be reached too late.
fn rank_banks(kit: Kit) -> Map<Text, Size> {
  var suppliers = suppliers_by_bank(kit), ranks = Map<Text, Size>(), seen = Set<Text>()
  for first in suppliers.keys().sorted_by(bank => name_order(bank)) {
    if not seen.add(first) { continue }

    var waiting: List<Text> = [first]
    while waiting.pop() is some(bank) {
      if suppliers[bank].pop() is some(supplier) {
        waiting.push(bank)
        if seen.add(supplier) { waiting.push(supplier) }
      } else {
        ranks[bank] = ranks.size
      }
    }
  }

  ranks
}

// Once these stops leave a bank they never return to it, and within a bank they never go left.
pub spec fn is_one_walk(line: Line, stops: [Id<Slot>]) -> Bool {
  every stop in stops { line.slots.has(stop) } and every k in 0..stops.size {
    every i in 0..k {
      if line.place(stops[i]).bank == line.place(stops[k]).bank {
        line.place(stops[i]).number <= line.place(stops[k]).number
          and every j in i..k { line.place(stops[j]).bank == line.place(stops[k]).bank }
      }
    }
  }
}

pub spec fn has_no_repeats(stops: [Id<Slot>]) -> Bool {
  every k in 0..stops.size {
    every i in 0..k { stops[i] != stops[k] }
  }
}

// Returns all of the line's slots, in the order that they're passed.
pub fn route(kit: Kit) -> List<Id<Slot>> {
  claim every slot: Id<Slot> { result.has(slot) == kit.line.slots.has(slot) }
  claim is_one_walk(kit.line, result) and has_no_repeats(result)

  ranks = rank_banks(kit)
  kit.line.slots.by_id.ids().sorted_by(slot => {
    place = kit.line.place(slot)
    (ranks[place.bank], place.bank[..], place.number)
  })
}
