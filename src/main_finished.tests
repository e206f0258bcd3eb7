// The whole program, as the finished screen checks the reels file.
import tasks
import ./keys { coded_escape, ctrl_p, ctrl_r, ctrl_s, down }
import ./main {
  all_right, edit_reels, operate, operate_while, plan_100_boards, reels_file, starting_reels, turn,
  write_sheets,
}

with main

// The reels file after a changeover to P in A-1 and Q in A-2, with the slot that each reel serves.
table Stock | part: Str | place: Str | serves: Str {
  kept      | "P"       | "A,1"      | "A-1"
  waiting   | "P"       | ","        | "A-1"
  loaded    | "Q"       | "A,2"      | "A-2"
  removed   | "Z"       | ","        | ""
  idle      | "Z"       | "B,1"      | ""
  spare     | "Q"       | ","        | ""
}

type Edit = other_part | other_count | shelved | moved | deleted | respelled

// A reel on the shelf has "," for its place, and so has one with no row.
fn Stock.place_after(self, change: Edit?) -> Text {
  match change {
    some(:shelved | :deleted) => ","
    some(:moved) => "C,{Int(self)}"
    else => @place
  }
}

fn Stock.row(self, change: Edit? = none) -> Text? {
  match change {
    some(:deleted) => none
    some(:other_part) => "{@name},X,500,{@place}"
    some(:other_count) => "{@name},{@part},499,{@place}"
    some(:respelled) => "{@name}\u{a0},{@part},0500,{@place.replace("A,", "a,0")}"
    else => "{@name},{@part},500,{@place_after(change)}"
  }
}

// What the finished screen should say of the file with these edits.
fn verdict_after(edits: Map<Stock, Edit>) -> Text {
  scanned: [Stock] = [:loaded, :removed]
  if scanned.any(reel => reel.place_after(edits.get(reel)) != reel.place) {
    return "couldn't check"
  }

  var slots = Stock.all
    .filter(reel => reel.serves != "" and edits.get(reel) != :respelled)
    .filter(reel => reel.row(edits.get(reel)) != reel.row())
    .map(reel => reel.serves)
  slots.dedup()
  if slots.is_empty() { all_right } else { "now differs for {slots.join(", ")}. Quit" }
}

test "a job whose slots are all shared is finished with no steps" {
  run_as_written()
  write_sheets("R1,P,100,A,1", "A,1,P,1")
  (exit_code, screens) = operate([turn("\t\r")])
  expect exit_code == 0 and screens[0].contains("0 of 0 done") and screens[0].contains("Finished.")
}

test "the finished screen warns of the slots whose reels someone has corrected in the file" {
  run_as_written()
  plan_100_boards("R2,Q,500,, R3,S,500,, R4,T,500,,", "A,1,Q,1 A,2,S,1 A,3,T,1")
  turns = [turn("{ctrl_p}\t\r"), turn("R2\rR3\rR4\r")]
  (exit_code, screens) =
    operate_while(turns, 0.5s, () => edit_reels("R2,Q,500,,\nR3,S,500", "R2,X,500,,\nR3,S,5"))
  expect screens[1].contains("3 of 3 done") and not screens[1].contains("right part")
  expect screens[1].contains("the reels file now differs for A-1, A-2. Quit and start again.")
  expect exit_code == 0
  expect Fs.files["reels.csv"] == reels_file("R2,X,500,A,1 R3,S,5,A,2 R4,T,500,A,3")
  expect operate([turn("")]).1[0].contains("\nA-1 Q needs 100\nA-2 S 95 short\n")
}

test "the finished screen warns of a shared feeder that was swapped, but not of other reels" {
  run_as_written()
  (rows, verdict) = each(
    ("R1,P,500,, R2,Q,500,, R3,S,500,A,1", "now differs for A-1. Quit and start again."),
    ("R1,P,500,A,1 R2,Q,500,, R3,S,7,, R9,P,500,,", all_right),
  )
  plan_100_boards("R1,P,500,A,1 R2,Q,500,, R3,S,500,,", "A,1,P,1 A,2,Q,1")
  turns = [turn("{ctrl_p}\t\r"), turn("R2\r")]
  (exit_code, screens) =
    operate_while(turns, 0.5s, () => Fs.files["reels.csv"] = reels_file(rows).into_bytes())
  expect screens[1].contains(verdict) and exit_code == 0
}

test "the file is checked each time that the finished screen opens, even with no steps" {
  run_as_written()
  plan_100_boards("R1,P,50,A,1 R2,P,500,,", "A,1,P,1")
  reopen = turn(each("{coded_escape}\t\r", ctrl_r + coded_escape))
  turns = [turn("{down}{ctrl_s}\t"), turn("\r"), reopen, reopen]
  (exit_code, screens) = operate_while(turns, 0.5s, () => {
    edit_reels("R2,P", "R2,X")
    _ = tasks.sleep(1s)
    edit_reels("R2,X", "R2,P")
    _ = tasks.sleep(1s)
    _ = Fs.files.swap_remove("reels.csv")
  })

  expect screens[1].contains("now differs for A-1.") and not screens[1].contains("right part")
  expect screens[2].contains(all_right)
  expect screens[3].contains("couldn't check") and not screens[3].contains("right part")
  expect exit_code == 0 and not Fs.files.has("reels.csv")
}

test "whatever others do to the file, every slot is only called right if the file agrees" (
  edits: Map<Stock, Edit>,
) {
  run_as_written()
  set_time_limit(120s)
  plan_100_boards(
    "kept,P,500,A,1 waiting,P,500,, loaded,Q,500,, removed,Z,500,A,2 idle,Z,500,B,1 spare,Q,500,,",
    "A,1,P,1 A,2,Q,1",
  )
  edited = reels_file(Stock.all.filter_map(reel => reel.row(edits.get(reel))).join(" "))
  turns = [turn("{ctrl_p}p{down}{ctrl_s}\t\rremoved\rloaded\r"), turn("{coded_escape}\t\r")]
  (_, screens) = operate_while(turns, 0.5s, () => Fs.files["reels.csv"] = copy edited.bytes)
  verdict = verdict_after(edits)
  expect screens[0].contains(all_right) and screens[1].contains(verdict)
  expect screens[1].contains("right part") == (verdict == all_right)
  expect Fs.files["reels.csv"] == edited
}

test "the finished screen counts the differing slots that it has no room to name" {
  run_as_written()
  reel_rows = List.filled_by(8, i => "r{i},P,500,A,{i + 1}").join(" ")
  plan_100_boards(reel_rows, List.filled_by(8, i => "A,{8 - i},P,1").join(" "))
  (_, screens) = operate_while([turn("\t"), turn("\r")], 0.5s, () => edit_reels("500", "400"))
  expect screens[1].replace("\n", " ")
    .contains("for A-1, A-2, A-3, A-4, A-5, A-6, and 2 more. Quit and start again.")
}

test "the finished screen saves no scan, and believes a lost one that's been entered by hand" {
  run_as_written()
  turns = [turn("res\r\t\rold\rnew\r"), turn("{coded_escape}\t\r"), turn("{coded_escape}\t\r")]
  Fs.free_bytes = 0
  (_, unsaved) = operate_while(turns, 0.5s, () => Fs.free_bytes = 1 << 20)
  expect unsaved.all(shown => shown.contains("couldn't check the reels file: a scan isn't saved."))

  Fs.files["reels.csv"] = copy starting_reels.bytes
  (exit_code, screens) = operate_while(turns, 0.5s, () => {
    edit_reels("RES,50,A,1", "RES,50,,")
    _ = tasks.sleep(1s)
    edit_reels("RES,50,,", "RES,50,A,1")
  })

  expect screens[1].contains("couldn't check") and screens[1].contains("Not saved")
  expect screens[2].contains(all_right) and not screens[2].contains("Not saved") and exit_code == 0
}

test "a reel that's listed twice stops the check and the recording, but loses no scan" {
  run_as_written()
  plan_100_boards("R1,P,500,, R9,Z,500,,", "A,1,P,1")
  turns = [turn("R1\r\t\rR1\r"), turn("{coded_escape}\t\r"), turn("{ctrl_r}\r{ctrl_r}")]
  (exit_code, screens) =
    operate_while(turns, 0.5s, () => Fs.files["reels.csv"].extend("R9,Z,500,,\n"))
  reason = "reel R9 is listed twice, on line 4."
  expect screens[1].replace("\n", " ")
    .contains("Finished, but couldn't check the reels file: {reason}")
  expect screens[2].contains("Not recorded: {reason}")
  expect not screens.any(shown => shown.contains("Not saved"))
  expect exit_code == 0 and Log.lines.is_empty()
  expect Fs.files["reels.csv"] == reels_file("R1,P,500,A,1 R9,Z,500,, R9,Z,500,,")
}
