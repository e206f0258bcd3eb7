import tasks
import ./keys { coded_escape, ctrl_c, ctrl_p, ctrl_q, ctrl_r, ctrl_s, down, escape }

with main

test "Ctrl-Q quits, and the terminal is put back" {
  // If the key were lost, the program would rightly keep running.
  run_as_written()
  Stdin.after(1s, "res\r")
  Stdin.after(2s, ctrl_q)
  expect main() == 0 and Terminal.mode is :normal
  expect Stdout.out.contains("Picked new for A-1.")
}

test "Ctrl-C isn't a success" {
  run_as_written()
  Stdin.after(1s, ctrl_c)
  expect main() == 130
}

test "the terminal is put back after SIGTERM" {
  run_as_written()  // If the signal were lost, the program would rightly keep running.
  Signals.after(1s, :term)
  _ = main()
  expect Terminal.mode is :normal and Signals.exit_signal == :term
}

test "starting with no terminal is reported" {
  Terminal.attached = false
  expect main() == 1 and Log.lines.any(line => line.contains("can't use the terminal"))
}

test "a file that's missing or wrong is reported before the screen opens" {
  run_as_written()
  Fs.files["job.csv"] = copy "bank,slot,part,per_board\nA,1,RES,2\nA,1,CAP,1\n".bytes
  expect main() == 1
  _ = Fs.files.swap_remove("reels.csv")
  expect main() == 1 and Stdout.out.is_empty()
  expect Log.lines == [
    "kitting: in the job: slot A-1 is listed twice, on line 3",
    `kitting: "reels.csv": no such file or folder`,
  ]
}

test "a changeover that's cut off carries on from its last scan" {
  run_as_written()
  Stdin.after(1s, "res\r\t\rold\r")
  Signals.after(2s, :hup)
  _ = main()
  expect Fs.files["reels.csv"] == "reel,part,quantity,bank,slot\nold,CAP,50,,\nnew,RES,50,,\n"

  Stdin.after(1s, "res\r\t\rnew\r{ctrl_q}")
  expect main() == 0
  expect Fs.files["reels.csv"] == "reel,part,quantity,bank,slot\nold,CAP,50,,\nnew,RES,50,A,1\n"
}

test "with a full disk the changeover goes on, and its moves are printed at the end" {
  run_as_written()
  Fs.free_bytes = 0
  Stdin.after(1s, "res\r\t\rold\rnew\r")
  Stdin.after(2s, ctrl_q)
  expect main() == 1 and Fs.files["reels.csv"] == starting_reels
  expect Stdout.out.contains("Not saved") and Stdout.out.contains("Finished, but couldn't check")
  expect Log.lines.last_items(2) == ["  old is on the shelf", "  new is in A-1"]
}

test "a save that failed is made up for at exit" {
  run_as_written()
  Fs.free_bytes = 0
  turns = [turn("res\r\t\rold\rnew\r", 2s)]
  (exit_code, _) = operate_while(turns, 1s, () => Fs.free_bytes = 1 << 20)
  expect exit_code == 0 and Stdout.out.contains("Not saved")
  expect Fs.files["reels.csv"] == "reel,part,quantity,bank,slot\nold,CAP,50,,\nnew,RES,50,A,1\n"
}

test "scans that someone's older copy of the file has undone are printed at the end" {
  run_as_written()
  turns = [turn("res\r\t\rold\rnew\r", 2s)]
  (exit_code, _) = operate_while(turns, 1s, () => Fs.files["reels.csv"] = copy starting_reels.bytes)
  expect exit_code == 1 and Fs.files["reels.csv"] == starting_reels
  expect Log.lines.last_items(2) == ["  old is on the shelf", "  new is in A-1"]
}

test "the warnings go by the number of boards on the command line" {
  run_as_written()
  plan_boards(26)
  Stdin.after(1s, "res\r")
  Stdin.after(2s, ctrl_q)
  expect main() == 0 and Stdout.out.contains("but it's 2 short for the run.")
}

test "a run of no boards is a bad command line" {
  plan_boards(0)
  expect main() == 2 and Stdout.out.is_empty()
}

test "bank 01 in the reels is bank 1 in the job" {
  run_as_written()
  write_sheets("R1,P,100,01,1 R3,S,100,01,2 R2,Q,100,,", "1,1,Q,1 1,2,S,1")
  (exit_code, screens) = operate([turn(""), turn("q\r\t\r"), turn("R1\rR2\r")])
  expect screens[0].contains("✓ S R3 100 01-2 stays")
    and screens[0].contains("1 slot still to pick")
  expect screens[1].contains("> 01-1 Take off R1 P to the shelf\n01-1 Load R2 Q\n\n")
  expect screens[2].contains("2 of 2 done") and exit_code == 0 and Log.lines.is_empty()
  expect Fs.files["reels.csv"] == reels_file("R1,P,100,, R3,S,100,01,2 R2,Q,100,01,1")
  expect operate([turn("\t")]).1[0].contains("01-1 Q R2 100 stays\n01-2 S R3 100 stays\n")
}

test "two reels in one slot of banks T02 and T2 are refused, but T20 is another bank" {
  run_as_written()
  write_sheets("R1,P,100,T20,5 R2,Q,100,T2,5", "T2,5,Q,1")
  expect operate([]).0 == 0

  write_sheets("R1,P,100,T02,5 R2,Q,100,T2,5", "T2,5,Q,1")
  expect operate([]).0 == 1
  expect Log.lines == ["kitting: in the reels: another reel is already in slot T02-5, on line 3"]
}

test "a job with no rows is refused, and the reels file is left alone" {
  run_as_written()
  write_sheets("R1,P,100,A,1", each("", " ", "\r\n\r\n"))
  expect operate([]).0 == 1 and Stdout.out.is_empty()
  expect Log.lines == ["kitting: the job has no rows"]
  expect Fs.files["reels.csv"] == reels_file("R1,P,100,A,1")
}

test "a job whose slots are all shared is finished with no steps" {
  run_as_written()
  write_sheets("R1,P,100,A,1", "A,1,P,1")
  (exit_code, screens) = operate([turn("\t\r")])
  expect exit_code == 0 and screens[0].contains("0 of 0 done") and screens[0].contains("Finished.")
}

const short_reel = "R1,P,100,A,1 R2,P,150,, R3,P,500,,"
const after_100_boards = "R1,P,0,, R2,P,0,, R3,P,450,A,1"

// Plans 100 boards. Returns the keys that make R2 and R3 standbys, and reach the finished screen.
fn write_short_reel() -> Turn {
  plan_100_boards(short_reel, "A,1,P,3")
  turn("{down}{ctrl_s}{down}{ctrl_s}\t\r")
}

test "quitting without confirming the recording changes no count" {
  run_as_written()
  keys = each("", ctrl_r, ctrl_r + ctrl_r, "{ctrl_r}\r", "{ctrl_r}\rR1\r\r", "{ctrl_r}\r{escape}")
  (exit_code, screens) = operate([write_short_reel(), turn(keys)])
  expect screens[0].contains("A-1 R2 P after 33 boards\nA-1 R3 P after 83 boards")
  expect exit_code == 0 and Fs.files["reels.csv"] == reels_file(short_reel)
  expect not Stdout.out.contains("Recorded")
}

test "a second Ctrl-R records the boards that were built, once, and exits" {
  run_as_written()
  (boards, rows) = each(
    ("100", after_100_boards),
    ("40", "R1,P,0,, R2,P,130,A,1 R3,P,500,,"),
    ("33", "R1,P,1,A,1 R2,P,150,, R3,P,500,,"),
  )
  Stdin.after(1s, write_short_reel().keys + "{ctrl_r}{boards}\r{ctrl_r}{ctrl_r}\r{ctrl_r}")
  expect main() == 0 and Fs.files["reels.csv"] == reels_file(rows) and Log.lines.is_empty()
  expect Stdout.out.utf8_lossy().count("Recorded {boards} boards.\nR1: 100 in A-1 → ") == 1
}

test "a reel that's just used up stays, and after a restart it's short and has no standby" {
  run_as_written()
  plan_100_boards("R1,P,100,A,1 R2,P,500,,", "A,1,P,1")
  Stdin.after(1s, "{down}{ctrl_s}\t\r{ctrl_r}\r{ctrl_r}")
  expect main() == 0 and not Stdout.out.contains("splice")
  expect Fs.files["reels.csv"] == reels_file("R1,P,0,A,1 R2,P,500,,")

  (_, screens) = operate([turn(""), turn("{down}{ctrl_s}\t\r")])
  expect screens[0].contains("✓ P R1 0 A-1 stays, 100 short\nP R2 500 A-1 shelf\n")
  expect screens[0].contains("\nA-1 P 100 short\n")
  expect screens[1].contains("A-1 R2 P after 0 boards")
}

const two_slots = "R1,P,50,, R2,P,30,, R3,P,400,, R4,P,100,C,1 R5,P,0,,"

// Plans 100 boards. Returns the keys that pick R1 and R2, give A-2 a standby, and open the order.
fn write_two_slots() -> Turn {
  plan_100_boards(two_slots, "A,1,P,1 A,2,P,1")
  turn("\r\r{down}\r\r{down}{ctrl_s}{down}\r\t\r")
}

test "a recording prints its changes and warnings, and a reel that it moves isn't a lost scan" {
  run_as_written()
  (exit_code, screens) = operate([
    write_two_slots(),
    turn("R1\r{ctrl_r}\r{ctrl_r}"),
    turn("R2\r{ctrl_r}\r"),
    turn(ctrl_r),
  ])
  expect screens[0].contains("> A-1 Load R1 P 50 short\nA-2 Load R2 P\n\n")
  expect screens[1].contains("1 of 2 done")
  expect screens[2].contains("50 parts are unaccounted for in A-1.")
  expect exit_code == 0 and Log.lines.is_empty()
  expect Fs.files["reels.csv"]
    == reels_file("R1,P,0,A,1 R2,P,0,, R3,P,330,A,2 R4,P,100,C,1 R5,P,0,,")
  expect Stdout.out.ends_with(
    "Recorded 100 boards.\nR1: 50 in A-1 → 0 in A-1\nR2: 30 in A-2 → 0 on the shelf\n"
      + "R3: 400 on the shelf → 330 in A-2\n50 parts are unaccounted for in A-1.\n"
  )
}

test "a count that's changed during the preview stops the recording" {
  run_as_written()
  edited = reels_file(short_reel.replace("150", "140"))
  turns = [write_short_reel(), turn("{ctrl_r}\r"), turn(ctrl_r)]
  (exit_code, screens) = operate_while(turns, 1.5s, () => Fs.files["reels.csv"] = copy edited.bytes)
  expect screens[2].contains("Not recorded: the file now has R2 with 140 on the shelf")
  expect exit_code == 0 and Fs.files["reels.csv"] == edited
}

test "a reel that's added during the preview is kept" {
  run_as_written()
  turns = [write_short_reel(), turn("{ctrl_r}\r"), turn(ctrl_r)]
  (exit_code, _) = operate_while(turns, 1.5s, () => Fs.files["reels.csv"].extend("R9,Q,70,,\n"))
  expect exit_code == 0 and Fs.files["reels.csv"] == reels_file("{after_100_boards} R9,Q,70,,")
}

test "a lost scan stops the recording, and is printed at the end" {
  run_as_written()
  older = reels_file(two_slots)
  turns = [write_two_slots(), turn("R1\rR2\r{ctrl_r}\r"), turn(ctrl_r)]
  (exit_code, screens) = operate_while(turns, 1.5s, () => Fs.files["reels.csv"] = copy older.bytes)
  expect screens[2].contains("Not recorded: the file was changed, and no longer says that R1 is in")
  expect exit_code == 1 and Fs.files["reels.csv"] == older
  expect Log.lines.last_items(2) == ["  R1 is in A-1", "  R2 is in A-2"]
}

test "a recording that couldn't be saved is only tried again by Ctrl-R" {
  run_as_written()
  (keys, rows) = each(("\r", short_reel), (ctrl_r, after_100_boards))
  turns = [write_short_reel(), turn("{ctrl_r}\r{ctrl_r}"), turn(keys)]
  Fs.free_bytes = 0
  (exit_code, screens) = operate_while(turns, 1.5s, () => Fs.free_bytes = 1 << 20)
  expect screens[1].contains("Not recorded: ")
  expect exit_code == 0 and Fs.files["reels.csv"] == reels_file(rows)
}

test "a recording that's in doubt is never made twice, and the exit says what became of it" {
  run_as_written()
  (is_mended, keys) = (each(true, false), each("", ctrl_r, "{coded_escape}{ctrl_r}40\r{ctrl_r}"))
  turns = [write_short_reel(), turn("{ctrl_r}\r{ctrl_r}"), turn(keys)]
  Fs.syncs_before_failure = 1
  (exit_code, screens) = operate_while(turns, 1.5s, () => {
    if is_mended { Fs.syncs_before_failure = none }
  })

  expect screens[1].contains("Can't tell if it was recorded: ")
  expect Fs.files["reels.csv"] == reels_file(after_100_boards)
  if is_mended {
    expect exit_code == 0 and Stdout.out.contains("Recorded 100 boards.") and Log.lines.is_empty()
  } else {
    expect exit_code == 1 and Log.lines.last() == "  R3: 500 on the shelf → 450 in A-1"
  }
}

test "Ctrl-P doesn't write the reels file, whether it picks from the shelf or the line" {
  run_as_written()
  rows = each("R1,P,200,, R2,P,900,, R3,Q,500,,", "R1,P,99,, R2,P,900,A,2 R3,Q,500,B,1")
  plan_100_boards(rows, "A,1,P,1 A,2,Q,1")
  Fs.free_bytes = 0  // Any save would be reported.
  (exit_code, screens) = operate([turn(ctrl_p), turn(ctrl_p)])
  expect screens[0].contains("Picked 2 reels.") and screens[1].contains("There's nothing to pick.")
  expect exit_code == 0 and Log.lines.is_empty() and Fs.files["reels.csv"] == reels_file(rows)
}

test "reels that Ctrl-P picked are warned of, loaded and recorded as those picked by hand are" {
  run_as_written()
  plan_100_boards("R1,P,50,, R2,Q,500,A,1", "A,1,P,1 A,2,Q,1")
  (exit_code, screens) = operate([
    turn(each(ctrl_p, "p\rq\r") + "\t"),
    turn("\r"),
    turn("R2\rR1\r", 3s),
    turn("R2\r"),
    turn("{ctrl_r}\r{ctrl_r}"),
  ])
  expect screens[0].contains("A-1 P R1 50 shelf, 50 short\nA-2 Q R2 500 in A-1\n")
  expect screens[1].contains(
    "> A-1 Take off R2 Q keep for A-2\nA-1 Load R1 P 50 short\nA-2 Load R2 Q\n\n"
  )
  expect screens[2].contains("Loaded R1 in A-1, but it's 50 short for the run.")
  expect screens[3].contains("Too few parts for the run in A-1.")
  expect exit_code == 0 and Fs.files["reels.csv"] == reels_file("R1,P,0,A,1 R2,Q,400,A,2")
}

test "the finished screen warns of the slots whose reels someone has corrected in the file" {
  run_as_written()
  plan_100_boards("R2,Q,500,, R3,S,500,, R4,T,500,,", "A,1,Q,1 A,2,S,1 A,3,T,1")
  turns = [turn("{ctrl_p}\t\r"), turn("R2\rR3\rR4\r")]
  (exit_code, screens) =
    operate_while(turns, 0.5s, () => edit_reels("R2,Q,500,,\nR3,S,500", "R2,X,500,,\nR3,S,5"))
  expect screens[1].contains("3 of 3 done") and not screens[1].contains("right part")
  expect screens[1].contains("the reels file now differs for A-1, A-2. Quit and start again.")
  expect exit_code == 0
  expect Fs.files["reels.csv"] == reels_file("R2,X,500,A,1 R3,S,5,A,2 R4,T,500,A,3")
  expect operate([turn("")]).1[0].contains("\nA-1 Q needs 100\nA-2 S 95 short\n")
}

test "the finished screen warns of a shared feeder that was swapped, but not of other reels" {
  run_as_written()
  (rows, verdict) = each(
    ("R1,P,500,, R2,Q,500,, R3,S,500,A,1", "now differs for A-1. Quit and start again."),
    ("R1,P,500,A,1 R2,Q,500,, R3,S,7,, R9,P,500,,", all_right),
  )
  plan_100_boards("R1,P,500,A,1 R2,Q,500,, R3,S,500,,", "A,1,P,1 A,2,Q,1")
  turns = [turn("{ctrl_p}\t\r"), turn("R2\r")]
  (exit_code, screens) =
    operate_while(turns, 0.5s, () => Fs.files["reels.csv"] = reels_file(rows).into_bytes())
  expect screens[1].contains(verdict) and exit_code == 0
}

test "the file is checked each time that the finished screen opens, even with no steps" {
  run_as_written()
  plan_100_boards("R1,P,50,A,1 R2,P,500,,", "A,1,P,1")
  reopen = turn(each("{coded_escape}\t\r", ctrl_r + coded_escape))
  turns = [turn("{down}{ctrl_s}\t"), turn("\r"), reopen, reopen]
  (exit_code, screens) = operate_while(turns, 0.5s, () => {
    edit_reels("R2,P", "R2,X")
    _ = tasks.sleep(1s)
    edit_reels("R2,X", "R2,P")
    _ = tasks.sleep(1s)
    _ = Fs.files.swap_remove("reels.csv")
  })

  expect screens[1].contains("now differs for A-1.") and not screens[1].contains("right part")
  expect screens[2].contains(all_right)
  expect screens[3].contains("couldn't check") and not screens[3].contains("right part")
  expect exit_code == 0 and not Fs.files.has("reels.csv")
}

// The reels file after a changeover to P in A-1 and Q in A-2, with the slot that each reel serves.
table Stock | part: Str | place: Str | serves: Str {
  kept      | "P"       | "A,1"      | "A-1"
  waiting   | "P"       | ","        | "A-1"
  loaded    | "Q"       | "A,2"      | "A-2"
  removed   | "Z"       | ","        | ""
  idle      | "Z"       | "B,1"      | ""
  spare     | "Q"       | ","        | ""
}

type Edit = other_part | other_count | shelved | moved | deleted | respelled

// A reel on the shelf has "," for its place, and so has one with no row.
fn Stock.place_after(self, change: Edit?) -> Text {
  match change {
    some(:shelved | :deleted) => ","
    some(:moved) => "C,{Int(self)}"
    else => @place
  }
}

fn Stock.row(self, change: Edit? = none) -> Text? {
  match change {
    some(:deleted) => none
    some(:other_part) => "{@name},X,500,{@place}"
    some(:other_count) => "{@name},{@part},499,{@place}"
    some(:respelled) => "{@name}\u{a0},{@part},0500,{@place.replace("A,", "a,0")}"
    else => "{@name},{@part},500,{@place_after(change)}"
  }
}

// What the finished screen should say of the file with these edits.
fn verdict_after(edits: Map<Stock, Edit>) -> Text {
  scanned: [Stock] = [:loaded, :removed]
  if scanned.any(reel => reel.place_after(edits.get(reel)) != reel.place) {
    return "couldn't check"
  }

  var slots = Stock.all
    .filter(reel => reel.serves != "" and edits.get(reel) != :respelled)
    .filter(reel => reel.row(edits.get(reel)) != reel.row())
    .map(reel => reel.serves)
  slots.dedup()
  if slots.is_empty() { all_right } else { "now differs for {slots.join(", ")}. Quit" }
}

test "whatever others do to the file, every slot is only called right if the file agrees" (
  edits: Map<Stock, Edit>,
) {
  run_as_written()
  set_time_limit(120s)
  plan_100_boards(
    "kept,P,500,A,1 waiting,P,500,, loaded,Q,500,, removed,Z,500,A,2 idle,Z,500,B,1 spare,Q,500,,",
    "A,1,P,1 A,2,Q,1",
  )
  edited = reels_file(Stock.all.filter_map(reel => reel.row(edits.get(reel))).join(" "))
  turns = [turn("{ctrl_p}p{down}{ctrl_s}\t\rremoved\rloaded\r"), turn("{coded_escape}\t\r")]
  (_, screens) = operate_while(turns, 0.5s, () => Fs.files["reels.csv"] = copy edited.bytes)
  verdict = verdict_after(edits)
  expect screens[0].contains(all_right) and screens[1].contains(verdict)
  expect screens[1].contains("right part") == (verdict == all_right)
  expect Fs.files["reels.csv"] == edited
}

test "the finished screen counts the differing slots that it has no room to name" {
  run_as_written()
  reel_rows = List.filled_by(8, i => "r{i},P,500,A,{i + 1}").join(" ")
  plan_100_boards(reel_rows, List.filled_by(8, i => "A,{8 - i},P,1").join(" "))
  (_, screens) = operate_while([turn("\t"), turn("\r")], 0.5s, () => edit_reels("500", "400"))
  expect screens[1].replace("\n", " ")
    .contains("for A-1, A-2, A-3, A-4, A-5, A-6, and 2 more. Quit and start again.")
}

test "the finished screen saves no scan, and believes a lost one that's been entered by hand" {
  run_as_written()
  turns = [turn("res\r\t\rold\rnew\r"), turn("{coded_escape}\t\r"), turn("{coded_escape}\t\r")]
  Fs.free_bytes = 0
  (_, unsaved) = operate_while(turns, 0.5s, () => Fs.free_bytes = 1 << 20)
  expect unsaved.all(shown => shown.contains("couldn't check the reels file: a scan isn't saved."))

  Fs.files["reels.csv"] = copy starting_reels.bytes
  (exit_code, screens) = operate_while(turns, 0.5s, () => {
    edit_reels("RES,50,A,1", "RES,50,,")
    _ = tasks.sleep(1s)
    edit_reels("RES,50,,", "RES,50,A,1")
  })

  expect screens[1].contains("couldn't check") and screens[1].contains("Not saved")
  expect screens[2].contains(all_right) and not screens[2].contains("Not saved") and exit_code == 0
}

// Deletes a row once the order is open, scans R0, R2 and R3, and tries to record the run.
fn operate_without(row: Str) -> (u8, List<Text>) {
  plan_100_boards("R0,Z,0,A,1 R2,Q,500,, R3,S,500,,", "A,1,Q,1 A,2,S,1")
  turns = [turn("{ctrl_p}\t\r"), turn("R0\r"), turn("R2\rR3\r"), turn("{ctrl_r}\r{ctrl_r}")]
  operate_while(turns, 0.5s, () => edit_reels("{row}\n", ""))
}

test "a reel whose row is deleted comes off with nothing to report" {
  run_as_written()
  (exit_code, screens) = operate_without("R0,Z,0,A,1")
  expect Fs.files["reels.csv"] == reels_file("R2,Q,400,A,1 R3,S,400,A,2")
  expect not screens.any(shown => shown.contains("Not saved")) and screens[2].contains(all_right)
  expect exit_code == 0 and Log.lines.is_empty()
}

test "if a reel whose row is deleted is loaded, that move alone is unsaved" {
  run_as_written()
  (exit_code, screens) = operate_without("R2,Q,500,,")
  expect Fs.files["reels.csv"] == reels_file("R0,Z,0,, R3,S,500,A,2")
  expect screens[2].contains("Not saved: reel R2 is no longer listed")
  expect screens[2].contains("couldn't check") and not screens[2].contains("right part")
  expect screens[3].contains("Not recorded: reel R2 is no longer listed.")
  expect exit_code == 1
    and Log.lines == [
      "kitting: can't save the reels: reel R2 is no longer listed. Enter these by hand:",
      "  R2 is in A-1",
    ]
}
