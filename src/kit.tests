import ./fixtures { kit_of, picks_of, reel_named, slot_named }

const reels = "shared,R,50,A,1 old,X,50,A,2 r2,R,50,, r3,R,50,, c1,C,50,,"
const job = "A,1,R,1 A,2,R,1 A,3,R,1"

test "only a feeder with the same part in the same slot starts out picked" {
  kit = kit_of(reels, job)
  expect picks_of(kit) == "A-1=shared"
  expect not kit.is_open(slot_named(kit.line, "A-1")) and kit.is_open(slot_named(kit.line, "A-2"))
}

test "a reel that's picked for another slot leaves the first" {
  expect picks_of(kit_of(reels, job, "A-2=r2 A-3=r2")) == "A-1=shared A-3=r2"
}

test "a second pick for a slot replaces the first" {
  expect picks_of(kit_of(reels, job, "A-2=r2 A-2=r3")) == "A-1=shared A-2=r3"
}

test "a pick can be taken back" {
  var kit = kit_of(reels, job, "A-2=r2 A-3=r3")
  kit.unpick(reel_named(kit.line, "r2"))
  expect picks_of(kit) == "A-1=shared A-3=r3"
}

test "a wrong part is refused, and so is a pick that would disturb a shared feeder" {
  kit = kit_of(reels, job)
  (place, label, is_allowed) =
    each(("A-2", "c1", false), ("A-1", "r2", false), ("A-2", "shared", false), ("A-2", "r2", true))
  expect kit.can_pick(slot_named(kit.line, place), reel_named(kit.line, label)) == is_allowed
}

const spares = reels + " r4,R,50,, r5,R,50,, r6,R,50,C,1 r7,R,0,,"

test "standbys keep their order when one is put back" {
  var kit = kit_of(spares, job, "A-1=+r5+r2+r4+r3")
  kit.remove_standby(reel_named(kit.line, "r2"))
  expect picks_of(kit) == "A-1=shared+r5+r4+r3"
}

test "a slot's standbys are put back when it loses its pick, but not when it gets another" {
  var kit = kit_of(spares, job, "A-1=+r5 A-2=r2+r3")
  kit.unpick(reel_named(kit.line, "r2"))
  expect picks_of(kit) == "A-1=shared+r5" and kit.standby_slot(reel_named(kit.line, "r3")) is none
  expect picks_of(kit_of(spares, job, "A-2=r2+r3 A-3=r2 A-2=r4")) == "A-1=shared A-2=r4 A-3=r2"
  expect picks_of(kit_of(spares, job, "A-2=r2+r3 A-2=r4")) == "A-1=shared A-2=r4+r3"
}

test "a standby has to be on the shelf, free and not empty, and then it can't be picked" {
  kit = kit_of(spares, job, "A-2=r2+r3")
  (a2, a3) = (slot_named(kit.line, "A-2"), slot_named(kit.line, "A-3"))
  (label, refusal): (Str, StandbyRefusal?) = each(
    ("r6", :on_the_line(slot_named(kit.line, "C-1"))),
    ("r2", :picked(a2)),
    ("r3", :standby(a2)),
    ("r7", :empty),
    ("r4", none),
  )
  expect kit.standby_refusal(reel_named(kit.line, label)) == refusal
  expect not kit.can_pick(a3, reel_named(kit.line, "r3"))
}

test "standbys that hold just enough cover a slot" {
  (last, lacking): (Int, Int?) = each((2, 1), (3, none), (1 << 56, none))
  kit = kit_of("r1,R,4,A,1 r2,R,3,, r3,R,{last},,", "A,1,R,1", "A-1=+r2+r3")
  expect kit.shortfall(slot_named(kit.line, "A-1"), reel_named(kit.line, "r1")) == lacking
}
