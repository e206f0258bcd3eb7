import ./fixtures { reel_named, slot_named }

const reels_header = "reel,part,quantity,bank,slot\n"
const job_header = "bank,slot,part,per_board\n"

fn reels_problem(text: Str) -> Text {
  _ = read_reels(text) catch e { return e.message }
  "accepted"
}

fn job_problem(rows: Str, boards: Positive = 10) -> Text {
  var line = Line.new()
  read_job(edit line, job_header + rows, boards) catch e { return e.message }
  "accepted"
}

test "the two files describe one line, whatever their spacing, columns and banks' case" {
  var line = read_reels("\u{feff}Slot, Bank,note,reel,part,quantity\r\n03, a,x,r1, R10K ,70\r\n")
  read_job(edit line, job_header + "A,3,R10K,4\n", 25)
  slot = line.slots.find(Place { bank: "A", number: 3 }) else panic("the slot was read")
  expect line.slots.at(slot).need == Need { part: "R10K", per_board: 4, count: 100 }
  expect line.reel_in(slot) is some(reel) and line.shortfall_alone(slot, reel) == 30
}

test "a reel with no bank or slot is on the shelf" {
  line = read_reels(reels_header + "r1,R10K,70, ,\n")
  expect line.reels.find("r1") is some(reel) and line.slot_of(reel) is none
}

test "a label can hold spaces, and any character that can be typed" {
  label = each("a b", "~", "é\u{a0}1", "料1")
  expect read_reels(reels_header + "{label},P,1,,").reels.find(label) is not none
}

test "a mistake in the reels is reported with its line" {
  (rows, problem) = each(
    ("r1,P,1,,\nr1,Q,1,,", "reel r1 is listed twice, on line 3"),
    ("r1,P,1,A,1\nr2,Q,1,a,01", "another reel is already in slot A-1, on line 3"),
    ("r1,P,1,A,", "give both a bank and a slot, or neither, on line 2"),
    ("r1,P,1,,4", "give both a bank and a slot, or neither, on line 2"),
    ("r1,P,-1,,", "quantity: must be at least 0, and not too large, on line 2"),
    ("r1, ,1,,", "part: can't be blank, on line 2"),
    (" ,P,1,,", "reel: can't be blank, on line 2"),
    ("r1,\u{a0},1,,", "part: can't be blank, on line 2"),
    ("r1,P,1,,\nr1\u{200b},P,1,,", "reel r1 is listed twice, on line 3"),
    ("r\t1,P,1,,", "reel: can't hold a tab, line break or control code, on line 2"),
    ("r1,P", "a row has a different number of cells than the header, on line 2"),
  )
  expect reels_problem(reels_header + rows) == problem
}

test "a mistake in the job is reported with its line" {
  expect job_problem("A,1,P,1\nA,1,Q,1") == "slot A-1 is listed twice, on line 3"
  expect job_problem("A,1,P,0") == "per_board: must be at least 1, on line 2"
  expect job_problem("A,1,P,{1 << 40}", boards: 1 << 40)
    == "the run would take too many parts to count, on line 2"
}

test "a missing column is reported even if there are no rows" {
  expect reels_problem("") == "there's no reel column"
  expect reels_problem("reel,part,quantity,bank\n") == "there's no slot column"
}

test "no text makes a reader panic" (rows: Text) {
  _ = reels_problem(reels_header + rows)
  _ = job_problem(rows)
}

test "a reel is short by what all the boards take, less what it holds" (
  per_board: u16,
  boards: u32,
  quantity: u32,
) {
  var line = read_reels(reels_header + "other,P,0,A,2\nr1,P,{quantity},A,1\n")
  job = job_header + "A,1,P,{Int(per_board) + 1}\nA,2,P,3\n"
  read_job(edit line, job, Int(boards) + 1)

  lacking = (Int(per_board) + 1) * (Int(boards) + 1) - Int(quantity)
  shortfall = line.shortfall_alone(slot_named(line, "A-1"), reel_named(line, "r1"))
  expect shortfall == if lacking > 0 { some(lacking) } else { none }
}
