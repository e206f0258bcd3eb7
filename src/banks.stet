// The order in which the banks are visited.
import idmap { Id }
import ./kit { Kit }
import ./line { Line, Slot }
import ./lists { is_distinct }
import ./names { name_order }

// The slot that now holds the reel which is picked for this one.
pub spec fn source_of(kit: Kit, slot: Id<Slot>) -> Id<Slot>? {
  kit.line.slot_of(try kit.reel_for(slot))
}

pub spec fn first_visit(banks: [Text], bank: Text) -> Int { banks.find(bank) else banks.size }

// The bank that gives this slot its reel, unless that's the slot's own.
pub spec fn giver_of(kit: Kit, slot: Id<Slot>) -> Text? {
  giver = kit.line.place(try source_of(kit, slot)).bank
  if giver == kit.line.place(slot).bank { none } else { giver }
}

// Each bank is listed before those that it gives reels to.
pub spec fn lists_givers_first(kit: Kit, banks: [Text]) -> Bool {
  every slot: Id<Slot> {
    if giver_of(kit, slot) is some(giver) {
      first_visit(banks, giver) < first_visit(banks, kit.line.place(slot).bank)
    }
  }
}

pub spec fn ranks_givers_first(kit: Kit, ranks: Map<Text, Size>) -> Bool {
  every slot: Id<Slot> {
    if giver_of(kit, slot) is some(giver) { ranks[giver] < ranks[kit.line.place(slot).bank] }
  }
}

pub spec fn ranks_every_bank(line: Line, ranks: Map<Text, Size>) -> Bool {
  every slot: Id<Slot> {
    if line.slots.has(slot) { ranks.has(line.place(slot).bank) }
  }
}

pub spec fn needs_no_other_bank(kit: Kit, bank: Text) -> Bool {
  every slot: Id<Slot> {
    if giver_of(kit, slot) is not none { kit.line.place(slot).bank != bank }
  }
}

// Returns the bank of the last step that was ticked off, if it has steps left and none of them
// needs a reel that's still in another bank.
pub fn bank_to_finish(kit: Kit) -> Text? {
  claim if result is some(bank) {
    kit.history.last_bank() == bank and needs_no_other_bank(kit, bank)
  }

  claim if kit.history.last_bank() is some(bank) and needs_no_other_bank(kit, bank) {
    (result is not none) == any slot: Id<Slot> {
      kit.line.slots.get(slot)?.place.bank == bank and kit.has_steps(slot)
    }
  }

  bank = try kit.history.last_bank()
  var has_steps = false
  for slot in kit.line.slots.by_id.ids() {
    if kit.line.place(slot).bank != bank or not kit.has_steps(slot) { continue }

    has_steps = true
    reel = kit.reel_for(slot) else continue
    if kit.line.place_of(reel) is some(source) and source.bank != bank { return none }
  }

  if has_steps { bank } else { none }
}

// Numbers the banks in the order to visit them. A bank that's half done is first. The rest go by
// name, except that a bank is brought forward to come before those that it gives reels to. Among
// banks that wait for each other, some reel is bound to be reached too late.
pub fn rank_banks(kit: Kit) -> Map<Text, Size> {
  claim ranks_every_bank(kit.line, result)
  claim every banks: List<Text> {
    if lists_givers_first(kit, banks) { ranks_givers_first(kit, result) }
  }

  claim if bank_to_finish(kit) is some(first) {
    result.has(first) and every bank, rank in result { bank == first or result[first] < rank }
  }

  suppliers = suppliers_by_bank(kit)
  prove every banks: List<Text> {
    if lists_givers_first(kit, banks) { is_in_supply_order(suppliers, banks) }
  }

  var ranks = rank_after_suppliers(suppliers)
  if bank_to_finish(kit) is some(bank) { ranks[bank] = 0 }
  ranks
}

spec fn lists_only_suppliers(kit: Kit, suppliers: Map<Text, List<Text>>) -> Bool {
  every bank, givers in suppliers {
    every giver in givers {
      any slot: Id<Slot> {
        source_of(kit, slot) is some(source)
          and kit.line.place(slot).bank == bank
          and kit.line.place(source).bank == giver
      }
    }
  }
}

spec fn lists_supplier(kit: Kit, suppliers: Map<Text, List<Text>>, slot: Id<Slot>) -> Bool {
  if kit.line.slots.has(slot) {
    suppliers.get(kit.line.place(slot).bank) is some(givers)
      and if source_of(kit, slot) is some(source) { givers.has(kit.line.place(source).bank) }
  }
}

// Returns, for each bank, the banks that now hold reels which are picked for it. They're in
// reverse order of name, since they're taken from the end.
fn suppliers_by_bank(kit: Kit) -> Map<Text, List<Text>> {
  claim lists_only_suppliers(kit, result)
  claim every slot: Id<Slot> { lists_supplier(kit, result, slot) }

  var suppliers = Map<Text, List<Text>>()
  slots = kit.line.slots.by_id.ids()
  for at, slot in slots {
    invariant lists_only_suppliers(kit, suppliers)
    invariant every done in slots[..at] { lists_supplier(kit, suppliers, done) }

    edit banks = suppliers.get_or_insert(kit.line.place(slot).bank, [])
    if kit.reel_for(slot) is some(reel) and kit.line.slot_of(reel) is some(source) {
      banks.push(kit.line.place(source).bank)
    }
  }

  for _, edit banks in suppliers {
    banks.sort_by(bank => name_order(bank))
    banks.reverse()
  }

  suppliers
}

// Each bank is listed after all the other banks that it takes reels from.
spec fn is_in_supply_order(suppliers: Map<Text, List<Text>>, banks: [Text]) -> Bool {
  every bank, givers in suppliers {
    every giver in givers {
      giver == bank or first_visit(banks, giver) < first_visit(banks, bank)
    }
  }
}

// Each ranked bank comes after all the other banks that it takes reels from.
spec fn puts_suppliers_first(suppliers: Map<Text, List<Text>>, ranks: Map<Text, Size>) -> Bool {
  every bank, givers in suppliers {
    if ranks.has(bank) {
      every giver in givers {
        giver == bank or (ranks.has(giver) and ranks[giver] < ranks[bank])
      }
    }
  }
}

// `unasked` is what's left of `suppliers`, and all that has gone from it has been seen.
spec fn has_seen_the_rest(
  suppliers: Map<Text, List<Text>>,
  unasked: Map<Text, List<Text>>,
  seen: Set<Text>,
) -> Bool {
  (every bank: Text { unasked.has(bank) == suppliers.has(bank) })
    and every bank, givers in suppliers {
      (every giver in unasked[bank] { givers.has(giver) })
        and every giver in givers { unasked[bank].has(giver) or seen.has(giver) }
    }
}

// Each bank that has been seen is either ranked or waiting, and only once.
spec fn is_ranked_or_waiting(seen: Set<Text>, ranks: Map<Text, Size>, waiting: [Text]) -> Bool {
  (every bank: Text { seen.has(bank) == (ranks.has(bank) or waiting.has(bank)) })
    and (every bank in waiting { not ranks.has(bank) })
    and is_distinct(waiting)
}

// A depth-first search, which ranks a bank once all its suppliers have been seen. Ranks start at 1.
fn rank_after_suppliers(suppliers: Map<Text, List<Text>>) -> Map<Text, Size> {
  proved require every _, givers in suppliers {
    every giver in givers { suppliers.has(giver) }
  }

  claim never panics
  claim terminates
  claim every bank, _ in suppliers { result.has(bank) }
  claim every _, rank in result { rank > 0 }
  claim every banks: List<Text> {
    if is_in_supply_order(suppliers, banks) { puts_suppliers_first(suppliers, result) }
  }

  var unasked = copy suppliers, ranks = Map<Text, Size>(), seen = Set<Text>()
  by_name = suppliers.keys().sorted_by(bank => name_order(bank))
  for at, first in by_name {
    invariant has_seen_the_rest(suppliers, unasked, seen)
    invariant every bank: Text { seen.has(bank) == ranks.has(bank) }
    invariant every _, rank in ranks { 0 < rank <= ranks.size }
    invariant every done in by_name[..at] { seen.has(done) }
    invariant every banks: List<Text> {
      if is_in_supply_order(suppliers, banks) { puts_suppliers_first(suppliers, ranks) }
    }

    if not seen.add(first) { continue }

    var waiting: List<Text> = [first]
    while waiting.pop() is some(bank) {
      decreases 2 * unasked.values().sum(givers => givers.size) + waiting.size
      invariant every waiter in waiting { suppliers.has(waiter) }
      invariant has_seen_the_rest(suppliers, unasked, seen)
      invariant is_ranked_or_waiting(seen, ranks, waiting)
      invariant every _, rank in ranks { 0 < rank <= ranks.size }
      invariant every done in by_name[..at + 1] { seen.has(done) }
      invariant every banks: List<Text> {
        if is_in_supply_order(suppliers, banks) { puts_suppliers_first(suppliers, ranks) }
      }

      // Each waiting bank waits for those above it, so none of those can be waiting for it.
      invariant every banks: List<Text> {
        if is_in_supply_order(suppliers, banks) {
          every k in 0..waiting.size {
            every i in 0..k {
              first_visit(banks, waiting[k]) < first_visit(banks, waiting[i])
            }
          }
        }
      }

      // These steps make the proof much quicker.
      prove suppliers.has(bank) and unasked.has(bank)
      spec left = unasked[bank]
      if unasked[bank].pop() is some(supplier) {
        prove left == unasked[bank] + [supplier]
        prove left.has(supplier)
        prove suppliers[bank].has(supplier)
        prove suppliers.has(supplier)
        waiting.push(bank)
        if seen.add(supplier) { waiting.push(supplier) }
      } else {
        prove every giver in suppliers[bank] {
          giver == bank or ranks.has(giver) or waiting.has(giver)
        }

        prove every banks: List<Text> {
          if is_in_supply_order(suppliers, banks) {
            every giver in suppliers[bank] { giver == bank or ranks.has(giver) }
          }
        }

        ranks[bank] = ranks.size + 1
      }
    }
  }

  ranks
}
