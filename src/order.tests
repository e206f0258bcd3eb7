import ./fixtures { kit_of }

fn order_text(kit: Kit) -> Text {
  order(kit)
    .map(step => "{kit.line.place(step.slot)} {step.action.name} {kit.line.label(step.reel)}")
    .join(", ")
}

fn obstacles_text(kit: Kit) -> Text {
  obstacles(kit)
    .map(obstacle => match obstacle {
      :no_reel(slot) => "{kit.line.place(slot)} is open"
      :out_of_reach(slot, reel) => "{kit.line.place(slot)} can't reach {kit.line.label(reel)}"
    })
    .join(", ")
}

test "a swap takes off and then loads, and shared or unused feeders are left alone" {
  kit = kit_of(
    "shared,R,1,A,1 old,X,50,A,2 unused,X,50,A,3 c1,C,50,, r2,R,50,,",
    "B,1,R,1 A,2,C,1 A,1,R,1",
    "A-2=c1 B-1=r2",
  )
  expect obstacles_text(kit) == ""
  expect order_text(kit) == "A-2 take_off old, A-2 load c1, B-1 load r2"
}

test "a reel is carried to the right, or to another bank" {
  kit = kit_of("r1,R,50,A,1 c1,C,50,B,1", "A,2,R,1 A,3,C,1", "A-2=r1 A-3=c1")
  expect obstacles_text(kit) == ""
  expect order_text(kit) == "B-1 take_off c1, A-1 take_off r1, A-2 load r1, A-3 load c1"
}

test "a reel can't be carried to the left, or both ways between two banks" {
  expect obstacles_text(kit_of("r1,R,50,A,2", "A,1,R,1", "A-1=r1")) == "A-1 can't reach r1"
  swap = kit_of("r1,R,50,A,1 c1,C,50,B,1", "A,1,C,1 B,1,R,1", "A-1=c1 B-1=r1")
  expect obstacles_text(swap) == "B-1 can't reach r1"
}

test "each slot with no reel is an obstacle, even if it holds some other part" {
  expect obstacles_text(kit_of("x1,X,50,A,2", "A,2,R,1 A,1,R,1")) == "A-1 is open, A-2 is open"
}

test "running the same job again takes no steps" {
  kit = kit_of("r1,R,50,A,1", "A,1,R,1")
  expect obstacles_text(kit) == "" and order_text(kit) == ""
}
