// The whole program, as it records a run.
import ./keys { coded_escape, ctrl_r, ctrl_s, down, escape }
import ./main {
  edit_reels, Turn, operate, operate_while, plan_100_boards, reels_file, run_main, turn,
}

with main

const short_reel = "R1,P,100,A,1 R2,P,150,, R3,P,500,,"
const after_100_boards = "R1,P,0,, R2,P,0,, R3,P,450,A,1"

// Plans 100 boards. Returns the keys that make R2 and R3 standbys, and reach the finished screen.
fn write_short_reel() -> Turn {
  plan_100_boards(short_reel, "A,1,P,3")
  turn("{down}{ctrl_s}{down}{ctrl_s}\t\r")
}

const two_slots = "R1,P,50,, R2,P,30,, R3,P,400,, R4,P,100,C,1 R5,P,0,,"

// Plans 100 boards. Returns the keys that pick R1 and R2, give A-2 a standby, and open the order.
fn write_two_slots() -> Turn {
  plan_100_boards(two_slots, "A,1,P,1 A,2,P,1")
  turn("\r\r{down}\r\r{down}{ctrl_s}{down}\r\t\r")
}

test "quitting without confirming the recording changes no count" {
  run_as_written()
  keys = each("", ctrl_r, ctrl_r + ctrl_r, "{ctrl_r}\r", "{ctrl_r}\rR1\r\r", "{ctrl_r}\r{escape}")
  (exit_code, screens) = operate([write_short_reel(), turn(keys)])
  expect screens[0].contains("A-1 R2 P after 33 boards\nA-1 R3 P after 83 boards")
  expect exit_code == 0 and Fs.files["reels.csv"] == reels_file(short_reel)
  expect not Stdout.out.contains("Recorded")
}

test "a second Ctrl-R records the boards that were built, once, and exits" {
  run_as_written()
  (boards, rows) = each(
    ("100", after_100_boards),
    ("40", "R1,P,0,, R2,P,130,A,1 R3,P,500,,"),
    ("33", "R1,P,1,A,1 R2,P,150,, R3,P,500,,"),
  )
  Stdin.after(1s, write_short_reel().keys + "{ctrl_r}{boards}\r{ctrl_r}{ctrl_r}\r{ctrl_r}")
  expect run_main() == 0 and Fs.files["reels.csv"] == reels_file(rows) and Log.lines.is_empty()
  expect Stdout.out.utf8_lossy().count("Recorded {boards} boards.\nR1: 100 in A-1 → ") == 1
}

test "a reel that's just used up stays, and after a restart it's short and has no standby" {
  run_as_written()
  plan_100_boards("R1,P,100,A,1 R2,P,500,,", "A,1,P,1")
  Stdin.after(1s, "{down}{ctrl_s}\t\r{ctrl_r}\r{ctrl_r}")
  expect run_main() == 0 and not Stdout.out.contains("splice")
  expect Fs.files["reels.csv"] == reels_file("R1,P,0,A,1 R2,P,500,,")

  (_, screens) = operate([turn(""), turn("{down}{ctrl_s}\t\r")])
  expect screens[0].contains("✓ P R1 0 A-1 stays, 100 short\nP R2 500 A-1 shelf\n")
  expect screens[0].contains("\nA-1 P 100 short\n")
  expect screens[1].contains("A-1 R2 P after 0 boards")
}

test "a recording prints its changes and warnings, and a reel that it moves isn't a lost scan" {
  run_as_written()
  (exit_code, screens) = operate([
    write_two_slots(),
    turn("R1\r{ctrl_r}\r{ctrl_r}"),
    turn("R2\r{ctrl_r}\r"),
    turn(ctrl_r),
  ])
  expect screens[0].contains("> A-1 Load R1 P 50 short\nA-2 Load R2 P\n\n")
  expect screens[1].contains("1 of 2 done")
  expect screens[2].contains("50 parts are unaccounted for in A-1.")
  expect exit_code == 0 and Log.lines.is_empty()
  expect Fs.files["reels.csv"]
    == reels_file("R1,P,0,A,1 R2,P,0,, R3,P,330,A,2 R4,P,100,C,1 R5,P,0,,")
  expect Stdout.out.ends_with(
    "Recorded 100 boards.\nR1: 50 in A-1 → 0 in A-1\nR2: 30 in A-2 → 0 on the shelf\n"
      + "R3: 400 on the shelf → 330 in A-2\n50 parts are unaccounted for in A-1.\n"
  )
}

test "a count that's changed during the preview stops the recording" {
  run_as_written()
  edited = reels_file(short_reel.replace("150", "140"))
  turns = [write_short_reel(), turn("{ctrl_r}\r"), turn(ctrl_r)]
  (exit_code, screens) = operate_while(turns, 1.5s, () => Fs.files["reels.csv"] = copy edited.bytes)
  expect screens[2].contains("Not recorded: the file now has R2 with 140 on the shelf")
  expect exit_code == 0 and Fs.files["reels.csv"] == edited
}

test "a reel that's added during the preview is kept" {
  run_as_written()
  turns = [write_short_reel(), turn("{ctrl_r}\r"), turn(ctrl_r)]
  (exit_code, _) = operate_while(turns, 1.5s, () => Fs.files["reels.csv"].extend("R9,Q,70,,\n"))
  expect exit_code == 0 and Fs.files["reels.csv"] == reels_file("{after_100_boards} R9,Q,70,,")
}

test "a changed count on a standby that the run doesn't reach is warned of, and is kept" {
  run_as_written()
  plan_100_boards("R1,P,500,A,1 R2,P,500,,", "A,1,P,1")
  turns = [turn("{down}{ctrl_s}\t"), turn("\r"), turn("{ctrl_r}100\r{ctrl_r}")]
  (exit_code, screens) = operate_while(turns, 0.5s, () => edit_reels("R2,P,500", "R2,P,400"))
  expect screens[1].contains("the reels file now differs for A-1.")
  expect exit_code == 0 and Fs.files["reels.csv"] == reels_file("R1,P,400,A,1 R2,P,400,,")
}

test "a corrected count on a reel that was empty is kept, and the run's parts are unaccounted for" {
  run_as_written()
  plan_100_boards("R1,P,0,A,1", "A,1,P,1")
  turns = [turn("\t\r"), turn("{ctrl_r}100\r"), turn(ctrl_r)]
  (exit_code, screens) = operate_while(turns, 0.5s, () => edit_reels("R1,P,0", "R1,P,900"))
  expect screens[1].contains("100 parts are unaccounted for in A-1.")
  expect screens[1].contains("which changes 0 reels.")
    and Stdout.out.contains("Recorded 100 boards.")
  expect exit_code == 0 and Fs.files["reels.csv"] == reels_file("R1,P,900,A,1")
}

test "a lost scan stops the recording, and is printed at the end" {
  run_as_written()
  older = reels_file(two_slots)
  turns = [write_two_slots(), turn("R1\rR2\r{ctrl_r}\r"), turn(ctrl_r)]
  (exit_code, screens) = operate_while(turns, 1.5s, () => Fs.files["reels.csv"] = copy older.bytes)
  expect screens[2].contains("Not recorded: the file was changed, and no longer says that R1 is in")
  expect exit_code == 1 and Fs.files["reels.csv"] == older
  expect Log.lines.last_items(2) == ["  R1 is in A-1", "  R2 is in A-2"]
}

test "a recording that couldn't be saved is only tried again by Ctrl-R" {
  run_as_written()
  (keys, rows) = each(("\r", short_reel), (ctrl_r, after_100_boards))
  turns = [write_short_reel(), turn("{ctrl_r}\r{ctrl_r}"), turn(keys)]
  Fs.free_bytes = 0
  (exit_code, screens) = operate_while(turns, 1.5s, () => Fs.free_bytes = 1 << 20)
  expect screens[1].contains("Not recorded: ")
  expect exit_code == 0 and Fs.files["reels.csv"] == reels_file(rows)
}

test "a recording that's in doubt is never made twice, and the exit says what became of it" {
  run_as_written()
  (is_mended, keys) = (each(true, false), each("", ctrl_r, "{coded_escape}{ctrl_r}40\r{ctrl_r}"))
  turns = [write_short_reel(), turn("{ctrl_r}\r{ctrl_r}"), turn(keys)]
  Fs.syncs_before_failure = 1
  (exit_code, screens) = operate_while(turns, 1.5s, () => {
    if is_mended { Fs.syncs_before_failure = none }
  })

  expect screens[1].contains("Can't tell if it was recorded: ")
  expect Fs.files["reels.csv"] == reels_file(after_100_boards)
  if is_mended {
    expect exit_code == 0 and Stdout.out.contains("Recorded 100 boards.") and Log.lines.is_empty()
  } else {
    expect exit_code == 1 and Log.lines.last() == "  R3: 500 on the shelf → 450 in A-1"
  }
}
