import ./fixtures { kit_of }

// The run is planned as 100 boards.
fn listed(reels: Str, job: Str, picks: Str) -> Text {
  kit = kit_of(reels, job, picks, boards: 100)
  splices(kit)
    .map(splice => "{kit.line.place(splice.slot)} {kit.line.label(splice.standby)} {splice.boards}")
    .join(", ")
}

test "parts that are left over from one reel count toward the next one's boards" {
  expect listed("R1,P,100,A,1 R2,P,150,, R3,P,500,,", "A,1,P,3", "A-1=+R2+R3")
    == "A-1 R2 33, A-1 R3 83"
  expect listed("R1,P,2,A,1 R2,P,1,, R3,P,1,,", "A,1,P,3", "A-1=+R3+R2") == "A-1 R3 0, A-1 R2 1"
}

test "a standby that the run doesn't reach has no splice" {
  (quantity, expected) = each((101, ""), (100, ""), (99, "A-1 R2 99"), (0, "A-1 R2 0"))
  expect listed("R1,P,{quantity},A,1 R2,P,500,, R3,P,9,,", "A,1,P,1", "A-1=+R2+R3") == expected
}

test "the fewest boards come first, then banks by name, then slots" {
  expect listed(
    "R1,P,60,T2,1 R2,Q,50,T10,1 R3,S,25,T2,2 R4,P,500,, R5,Q,500,, R6,S,500,,",
    "T2,1,P,1 T10,1,Q,2 T2,2,S,1",
    "T2-1=+R4 T10-1=+R5 T2-2=+R6",
  ) == "T2-2 R6 25, T10-1 R5 25, T2-1 R4 60"
}

test "splices that tie go by slot, and in one slot by the order they're used in" {
  expect listed(
    "a,P,0,A,10 b,P,0,A,9 c,P,1,, d,P,1,, e,P,1,,",
    "A,10,P,5 A,9,P,5",
    "A-10=+c A-9=+e+d",
  ) == "A-9 e 0, A-9 d 0, A-10 c 0"
}
