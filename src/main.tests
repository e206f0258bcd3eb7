// Starting and stopping the whole program, what it reads, and Ctrl-P from start to finish.
import ./keys { ctrl_c, ctrl_p, ctrl_q, ctrl_r }

with main

test "Ctrl-Q quits, and the terminal is put back" {
  // If the key were lost, the program would rightly keep running.
  run_as_written()
  Stdin.after(1s, "res\r")
  Stdin.after(2s, ctrl_q)
  expect main() == 0 and Terminal.mode is :normal
  expect Stdout.out.contains("Picked new for A-1.")
}

test "Ctrl-C isn't a success" {
  run_as_written()
  Stdin.after(1s, ctrl_c)
  expect main() == 130
}

test "the terminal is put back after SIGTERM" {
  run_as_written()  // If the signal were lost, the program would rightly keep running.
  Signals.after(1s, :term)
  _ = main()
  expect Terminal.mode is :normal and Signals.exit_signal == :term
}

test "starting with no terminal is reported" {
  Terminal.attached = false
  expect main() == 1 and Log.lines.any(line => line.contains("can't use the terminal"))
}

test "a run of no boards is a bad command line" {
  plan_boards(0)
  expect main() == 2 and Stdout.out.is_empty()
}

test "the warnings go by the number of boards on the command line" {
  run_as_written()
  plan_boards(26)
  Stdin.after(1s, "res\r")
  Stdin.after(2s, ctrl_q)
  expect main() == 0 and Stdout.out.contains("but it's 2 short for the run.")
}

test "a file that's missing or wrong is reported before the screen opens" {
  run_as_written()
  Fs.files["job.csv"] = copy "bank,slot,part,per_board\nA,1,RES,2\nA,1,CAP,1\n".bytes
  expect main() == 1
  _ = Fs.files.swap_remove("reels.csv")
  expect main() == 1 and Stdout.out.is_empty()
  expect Log.lines == [
    "kitting: in the job: slot A-1 is listed twice, on line 3",
    `kitting: "reels.csv": no such file or folder`,
  ]
}

test "a job with no rows is refused, and the reels file is left alone" {
  run_as_written()
  write_sheets("R1,P,100,A,1", each("", " ", "\r\n\r\n"))
  expect operate([]).0 == 1 and Stdout.out.is_empty()
  expect Log.lines == ["kitting: the job has no rows"]
  expect Fs.files["reels.csv"] == reels_file("R1,P,100,A,1")
}

test "bank 01 in the reels is bank 1 in the job" {
  run_as_written()
  write_sheets("R1,P,100,01,1 R3,S,100,01,2 R2,Q,100,,", "1,1,Q,1 1,2,S,1")
  (exit_code, screens) = operate([turn(""), turn("q\r\t\r"), turn("R1\rR2\r")])
  expect screens[0].contains("✓ S R3 100 01-2 stays")
    and screens[0].contains("1 slot still to pick")
  expect screens[1].contains("> 01-1 Take off R1 P to the shelf\n01-1 Load R2 Q\n\n")
  expect screens[2].contains("2 of 2 done") and exit_code == 0 and Log.lines.is_empty()
  expect Fs.files["reels.csv"] == reels_file("R1,P,100,, R3,S,100,01,2 R2,Q,100,01,1")
  expect operate([turn("\t")]).1[0].contains("01-1 Q R2 100 stays\n01-2 S R3 100 stays\n")
}

test "two reels in one slot of banks T02 and T2 are refused, but T20 is another bank" {
  run_as_written()
  write_sheets("R1,P,100,T20,5 R2,Q,100,T2,5", "T2,5,Q,1")
  expect operate([]).0 == 0

  write_sheets("R1,P,100,T02,5 R2,Q,100,T2,5", "T2,5,Q,1")
  expect operate([]).0 == 1
  expect Log.lines == ["kitting: in the reels: another reel is already in slot T02-5, on line 3"]
}

test "Ctrl-P doesn't write the reels file, whether it picks from the shelf or the line" {
  run_as_written()
  rows = each("R1,P,200,, R2,P,900,, R3,Q,500,,", "R1,P,99,, R2,P,900,A,2 R3,Q,500,B,1")
  plan_100_boards(rows, "A,1,P,1 A,2,Q,1")
  Fs.free_bytes = 0  // Any save would be reported.
  (exit_code, screens) = operate([turn(ctrl_p), turn(ctrl_p)])
  expect screens[0].contains("Picked 2 reels.") and screens[1].contains("There's nothing to pick.")
  expect exit_code == 0 and Log.lines.is_empty() and Fs.files["reels.csv"] == reels_file(rows)
}

test "reels that Ctrl-P picked are warned of, loaded and recorded as those picked by hand are" {
  run_as_written()
  plan_100_boards("R1,P,50,, R2,Q,500,A,1", "A,1,P,1 A,2,Q,1")
  (exit_code, screens) = operate([
    turn(each(ctrl_p, "p\rq\r") + "\t"),
    turn("\r"),
    turn("R2\rR1\r", 3s),
    turn("R2\r"),
    turn("{ctrl_r}\r{ctrl_r}"),
  ])
  expect screens[0].contains("A-1 P R1 50 shelf, 50 short\nA-2 Q R2 500 in A-1\n")
  expect screens[1].contains(
    "> A-1 Take off R2 Q keep for A-2\nA-1 Load R1 P 50 short\nA-2 Load R2 Q\n\n"
  )
  expect screens[2].contains("Loaded R1 in A-1, but it's 50 short for the run.")
  expect screens[3].contains("Too few parts for the run in A-1.")
  expect exit_code == 0 and Fs.files["reels.csv"] == reels_file("R1,P,0,A,1 R2,Q,400,A,2")
}
