// The order in which the banks are visited.
import idmap { Id }
import ./kit { Kit }
import ./line { Line, Slot }

const digits = ascii_set("0123456789")

// Sorts bank T2 before bank T10.
fn name_order(bank: Str) -> (Str, Size, Str) { (bank.trim_chars(digits), bank.size, bank) }

// The slot that now holds the reel which is picked for this one.
pub spec fn source_of(kit: Kit, slot: Id<Slot>) -> Id<Slot>? {
  kit.line.slot_of(try kit.reel_for(slot))
}

pub spec fn first_visit(banks: [Text], bank: Text) -> Int { banks.find(bank) else banks.size }

// The bank that gives this slot its reel, unless that's the slot's own.
pub spec fn giver_of(kit: Kit, slot: Id<Slot>) -> Text? {
  giver = kit.line.place(try source_of(kit, slot)).bank
  if giver == kit.line.place(slot).bank { none } else { giver }
}

// Each bank is listed before those that it gives reels to.
pub spec fn lists_givers_first(kit: Kit, banks: [Text]) -> Bool {
  every slot: Id<Slot> {
    if giver_of(kit, slot) is some(giver) {
      first_visit(banks, giver) < first_visit(banks, kit.line.place(slot).bank)
    }
  }
}

pub spec fn ranks_givers_first(kit: Kit, ranks: Map<Text, Size>) -> Bool {
  every slot: Id<Slot> {
    if giver_of(kit, slot) is some(giver) { ranks[giver] < ranks[kit.line.place(slot).bank] }
  }
}

pub spec fn ranks_every_bank(line: Line, ranks: Map<Text, Size>) -> Bool {
  every slot: Id<Slot> {
    if line.slots.has(slot) { ranks.has(line.place(slot).bank) }
  }
}

// Numbers the banks in the order to visit them. That's by name, except that a bank is brought
// forward to come before those that it gives reels to. Among banks that wait for each other, some
// reel is bound to be reached too late.
pub fn rank_banks(kit: Kit) -> Map<Text, Size> {
  claim ranks_every_bank(kit.line, result)
  claim every banks: List<Text> {
    if lists_givers_first(kit, banks) { ranks_givers_first(kit, result) }
  }

  suppliers = suppliers_by_bank(kit)
  prove every banks: List<Text> {
    if lists_givers_first(kit, banks) { is_in_supply_order(suppliers, banks) }
  }

  rank_after_suppliers(suppliers)
}

spec fn lists_only_suppliers(kit: Kit, suppliers: Map<Text, List<Text>>) -> Bool {
  every bank, givers in suppliers {
    every giver in givers {
      any slot: Id<Slot> {
        source_of(kit, slot) is some(source)
          and kit.line.place(slot).bank == bank
          and kit.line.place(source).bank == giver
      }
    }
  }
}

spec fn lists_supplier(kit: Kit, suppliers: Map<Text, List<Text>>, slot: Id<Slot>) -> Bool {
  if kit.line.slots.has(slot) {
    suppliers.get(kit.line.place(slot).bank) is some(givers)
      and if source_of(kit, slot) is some(source) { givers.has(kit.line.place(source).bank) }
  }
}

// Returns, for each bank, the banks that now hold reels which are picked for it. They're in
// reverse order of name, since they're taken from the end.
fn suppliers_by_bank(kit: Kit) -> Map<Text, List<Text>> {
  claim lists_only_suppliers(kit, result)
  claim every slot: Id<Slot> { lists_supplier(kit, result, slot) }

  var suppliers = Map<Text, List<Text>>()
  slots = kit.line.slots.by_id.ids()
  for at, slot in slots {
    invariant lists_only_suppliers(kit, suppliers)
    invariant every done in slots[..at] { lists_supplier(kit, suppliers, done) }

    edit banks = suppliers.get_or_insert(kit.line.place(slot).bank, [])
    if kit.reel_for(slot) is some(reel) and kit.line.slot_of(reel) is some(source) {
      banks.push(kit.line.place(source).bank)
    }
  }

  for _, edit banks in suppliers {
    banks.sort_by(bank => name_order(bank))
    banks.reverse()
  }

  suppliers
}

// Each bank is listed after all the other banks that it takes reels from.
spec fn is_in_supply_order(suppliers: Map<Text, List<Text>>, banks: [Text]) -> Bool {
  every bank, givers in suppliers {
    every giver in givers {
      giver == bank or first_visit(banks, giver) < first_visit(banks, bank)
    }
  }
}

// Each ranked bank comes after all the other banks that it takes reels from.
spec fn puts_suppliers_first(suppliers: Map<Text, List<Text>>, ranks: Map<Text, Size>) -> Bool {
  every bank, givers in suppliers {
    if ranks.has(bank) {
      every giver in givers {
        giver == bank or (ranks.has(giver) and ranks[giver] < ranks[bank])
      }
    }
  }
}

// The state of the search in `rank_after_suppliers`. Each waiting bank waits for those above it.
spec fn is_search(
  suppliers: Map<Text, List<Text>>,
  unasked: Map<Text, List<Text>>,
  seen: Set<Text>,
  waiting: [Text],
  ranks: Map<Text, Size>,
) -> Bool {
  (every bank: Text { unasked.has(bank) == suppliers.has(bank) })
    and (every bank, givers in suppliers {
      (every giver in unasked[bank] { givers.has(giver) })
        and every giver in givers { unasked[bank].has(giver) or seen.has(giver) }
    })
    and (every bank: Text { seen.has(bank) == (ranks.has(bank) or waiting.has(bank)) })
    and (every bank in waiting { not ranks.has(bank) })
    and (every k in 0..waiting.size {
      every i in 0..k { waiting[i] != waiting[k] }
    })
    and (every _, rank in ranks { rank < ranks.size })
}

// A depth-first search, which ranks a bank once all its suppliers have been seen.
fn rank_after_suppliers(suppliers: Map<Text, List<Text>>) -> Map<Text, Size> {
  claim every bank, _ in suppliers { result.has(bank) }
  claim every banks: List<Text> {
    if is_in_supply_order(suppliers, banks) { puts_suppliers_first(suppliers, result) }
  }

  var unasked = copy suppliers, ranks = Map<Text, Size>(), seen = Set<Text>()
  by_name = suppliers.keys().sorted_by(bank => name_order(bank))
  for at, first in by_name {
    invariant is_search(suppliers, unasked, seen, [], ranks)
    invariant every done in by_name[..at] { seen.has(done) }
    invariant every banks: List<Text> {
      if is_in_supply_order(suppliers, banks) { puts_suppliers_first(suppliers, ranks) }
    }

    if not seen.add(first) { continue }

    var waiting: List<Text> = [first]
    while waiting.pop() is some(bank) {
      invariant is_search(suppliers, unasked, seen, waiting, ranks)
      invariant every done in by_name[..at + 1] { seen.has(done) }
      invariant every banks: List<Text> {
        if is_in_supply_order(suppliers, banks) {
          puts_suppliers_first(suppliers, ranks) and every k in 0..waiting.size {
            every i in 0..k {
              first_visit(banks, waiting[k]) < first_visit(banks, waiting[i])
            }
          }
        }
      }

      if unasked[bank].pop() is some(supplier) {
        waiting.push(bank)
        if seen.add(supplier) { waiting.push(supplier) }
      } else {
        ranks[bank] = ranks.size
      }
    }
  }

  ranks
}
