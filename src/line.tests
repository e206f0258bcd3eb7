const a1 = Place { bank: "A", number: 1 }

// Returns a line that needs 100 of R10K in A-1, and has this reel there.
fn line_holding(reel: Reel) -> (Line, Id<Slot>, Id<Reel>) {
  var line = Line.new()
  line.add_need(a1, Need { part: "R10K", per_board: 1, count: 100 })
  line.add_reel("r1", reel, a1)
  slot = line.slots.find(a1) else panic("the slot was added")
  (line, slot, line.reel_in(slot) else panic("the reel was mounted"))
}

test "a mounted reel is found from its slot, and the slot from the reel" {
  (line, slot, reel) = line_holding(Reel { part: "R10K", quantity: 100 })
  expect line.slot_of(reel) == slot and line.label(reel) == "r1" and "{line.place(slot)}" == "A-1"
}

test "a slot is ready only if its reel has exactly the right part" {
  part = each("R10K", "R10k", "R10K1")
  (line, slot, _) = line_holding(Reel { part, quantity: 100 })
  expect line.is_ready(slot) == (part == "R10K")
}

test "a reel is short only if it has fewer parts than the run takes" {
  (quantity, lacking): (Size, Int?) = each((0, 100), (99, 1), (100, none), (101, none))
  (line, slot, reel) = line_holding(Reel { part: "R10K", quantity })
  expect line.shortfall_alone(slot, reel) == lacking
}

test "a slot has one need and one reel, and a label has one reel" {
  reel = Reel { part: "R10K", quantity: 100 }
  var line = line_holding(reel).0
  expect line.add_need(a1, Need { part: "C1U", per_board: 1, count: 1 }) fails :slot_listed_twice(_)
  expect line.add_reel("r2", reel, a1) fails :slot_is_full(_)
  expect line.add_reel("r1", reel, none) fails :reel_listed_twice("r1")
  expect line.reels.by_id.size() == 1
}
