// The way that the operator walks: each bank once, and each bank's slots from left to right.
import idmap { Id }
import ./banks {
  bank_to_finish, first_visit, giver_of, lists_givers_first, rank_banks, ranks_every_bank,
  ranks_givers_first, source_of,
}
import ./kit { Kit }
import ./line { Line, Slot }
import ./lists { is_distinct }

// Once these stops leave a bank they never return to it, and within a bank they never go left.
pub spec fn is_one_walk(line: Line, stops: [Id<Slot>]) -> Bool {
  every stop in stops { line.slots.has(stop) } and every k in 0..stops.size {
    every i in 0..k {
      if line.place(stops[i]).bank == line.place(stops[k]).bank {
        line.place(stops[i]).number <= line.place(stops[k]).number
          and every j in i..k { line.place(stops[j]).bank == line.place(stops[k]).bank }
      }
    }
  }
}

// One walk that passes each of the line's slots once.
pub spec fn is_whole_walk(line: Line, stops: [Id<Slot>]) -> Bool {
  is_one_walk(line, stops)
    and is_distinct(stops)
    and every slot: Id<Slot> { stops.has(slot) == line.slots.has(slot) }
}

// No stop in another bank comes before one in this bank.
pub spec fn comes_first(line: Line, bank: Text, stops: [Id<Slot>]) -> Bool {
  every k in 0..stops.size {
    every i in 0..k {
      if line.place(stops[k]).bank == bank { line.place(stops[i]).bank == bank }
    }
  }
}

// The slot's reel is on the shelf, or in one of the slots that have been reached.
pub spec fn is_in_reach(kit: Kit, slot: Id<Slot>, reached: [Id<Slot>]) -> Bool {
  if kit.reel_for(slot) is some(reel) and kit.line.slot_of(reel) is some(source) {
    reached.has(source)
  }
}

pub spec fn reaches_every_reel(kit: Kit, stops: [Id<Slot>]) -> Bool {
  every at in 0..stops.size { is_in_reach(kit, stops[at], stops[..at + 1]) }
}

// Returns all of the line's slots, in the order that they're passed.
pub fn route(kit: Kit) -> List<Id<Slot>> {
  claim never panics
  claim terminates
  claim is_whole_walk(kit.line, result)
  claim if bank_to_finish(kit) is some(bank) { comes_first(kit.line, bank, result) }

  // If any walk would reach each reel by the time that it's needed, this one does.
  claim every other: List<Id<Slot>> {
    if is_whole_walk(kit.line, other) and reaches_every_reel(kit, other) {
      reaches_every_reel(kit, result)
    }
  }

  ranks = rank_banks(kit)
  stops = sorted_slots(kit.line, ranks)
  prove every other: List<Id<Slot>> {
    if is_whole_walk(kit.line, other) and reaches_every_reel(kit, other) {
      reaches_every_reel(kit, stops)
    }
  } by {
    // The other walk shows that no reel has to go left, and that no banks wait for each other.
    walk_carries_right(kit, other)
    walk_visits_givers_first(kit, other)
    sorted_walk_reaches_every_reel(kit, ranks, stops)
  }

  stops
}

// The stops go by their banks' ranks.
spec fn follows_ranks(line: Line, ranks: Map<Text, Size>, stops: [Id<Slot>]) -> Bool {
  every k in 0..stops.size {
    every i in 0..k {
      ranks[line.place(stops[i]).bank] <= ranks[line.place(stops[k]).bank]
    }
  }
}

fn sorted_slots(line: Line, ranks: Map<Text, Size>) -> List<Id<Slot>> {
  proved require ranks_every_bank(line, ranks)

  claim is_whole_walk(line, result)
  claim follows_ranks(line, ranks, result)

  stops = line.slots.by_id.ids().sorted_by(slot => {
    place = line.place(slot)
    (ranks[place.bank], place.bank[..], place.number)
  })

  prove every slot: Id<Slot> { stops.has(slot) == line.slots.has(slot) }
  prove every stop in stops { line.slots.has(stop) and ranks.has(line.place(stop).bank) }
  prove is_distinct(stops)
  prove follows_ranks(line, ranks, stops)
  prove is_one_walk(line, stops)
  stops
}

// No reel is picked for a slot to its left in the same bank.
spec fn carries_right(kit: Kit) -> Bool {
  every slot: Id<Slot> {
    if source_of(kit, slot) is some(source)
        and source != slot
        and kit.line.place(source).bank == kit.line.place(slot).bank {
      kit.line.place(source).number < kit.line.place(slot).number
    }
  }
}

proof fn walk_carries_right(kit: Kit, stops: [Id<Slot>]) {
  require is_whole_walk(kit.line, stops), reaches_every_reel(kit, stops)

  claim carries_right(kit)
}

proof fn walk_visits_givers_first(kit: Kit, stops: List<Id<Slot>>) {
  require is_whole_walk(kit.line, stops), reaches_every_reel(kit, stops)
  require stops.size <= Size.max_items()

  claim any banks: List<Text> { lists_givers_first(kit, banks) }

  visited = stops.map(stop => bank_of(kit.line, stop))
  prove every at in 0..stops.size {
    if giver_of(kit, stops[at]) is some(giver) {
      first_visit(visited, giver) < first_visit(visited, visited[at])
    }
  }
}

spec fn bank_of(line: Line, slot: Id<Slot>) -> Text {
  if line.slots.has(slot) { line.place(slot).bank } else { "" }
}

proof fn sorted_walk_reaches_every_reel(kit: Kit, ranks: Map<Text, Size>, stops: [Id<Slot>]) {
  require ranks_every_bank(kit.line, ranks), ranks_givers_first(kit, ranks), carries_right(kit)
  require is_whole_walk(kit.line, stops), follows_ranks(kit.line, ranks, stops)

  claim reaches_every_reel(kit, stops)
}
