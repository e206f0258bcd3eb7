// The whole program, as it saves scans and reports those that it couldn't.
import tasks
import ./keys { ctrl_p, ctrl_q, ctrl_r }
import ./main {
  all_right, edit_reels, operate_while, plan_100_boards, reels_file, run_main, starting_reels, turn,
}

with main

// Deletes a row once the order is open, scans R0, R2 and R3, and tries to record the run.
fn operate_without(row: Str) -> (u8, List<Text>) {
  plan_100_boards("R0,Z,0,A,1 R2,Q,500,, R3,S,500,,", "A,1,Q,1 A,2,S,1")
  turns = [turn("{ctrl_p}\t\r"), turn("R0\r"), turn("R2\rR3\r"), turn("{ctrl_r}\r{ctrl_r}")]
  operate_while(turns, 0.5s, () => edit_reels("{row}\n", ""))
}

test "a changeover that's cut off carries on from its last scan" {
  run_as_written()
  Stdin.after(1s, "res\r\t\rold\r")
  Signals.after(2s, :hup)
  _ = run_main()
  expect Fs.files["reels.csv"] == "reel,part,quantity,bank,slot\nold,CAP,50,,\nnew,RES,50,,\n"

  Stdin.after(1s, "res\r\t\rnew\r{ctrl_q}")
  expect run_main() == 0
  expect Fs.files["reels.csv"] == "reel,part,quantity,bank,slot\nold,CAP,50,,\nnew,RES,50,A,1\n"
}

test "with a full disk the changeover goes on, and its moves are printed at the end" {
  run_as_written()
  Fs.free_bytes = 0
  Stdin.after(1s, "res\r\t\rold\rnew\r")
  Stdin.after(2s, ctrl_q)
  expect run_main() == 1 and Fs.files["reels.csv"] == starting_reels
  expect Stdout.out.contains("Not saved") and Stdout.out.contains("Finished, but couldn't check")
  expect Log.lines.last_items(2) == ["  old is on the shelf", "  new is in A-1"]
}

test "a save that failed is made up for at exit" {
  run_as_written()
  Fs.free_bytes = 0
  turns = [turn("res\r\t\rold\rnew\r", 2s)]
  (exit_code, _) = operate_while(turns, 1s, () => Fs.free_bytes = 1 << 20)
  expect exit_code == 0 and Stdout.out.contains("Not saved")
  expect Fs.files["reels.csv"] == "reel,part,quantity,bank,slot\nold,CAP,50,,\nnew,RES,50,A,1\n"
}

test "a save that's tried again overrules a place that was entered by hand" {
  run_as_written()
  plan_100_boards("R1,P,500,A,1 R2,Q,500,,", "A,1,Q,1")
  turns = [turn("R2\r\t\r"), turn("R1\r"), turn("R2\r")]
  (exit_code, screens) = operate_while(turns, 0.5s, () => {
    _ = Fs.files.swap_remove("reels.csv")
    _ = tasks.sleep(1s)
    Fs.files["reels.csv"] = reels_file("R1,P,500,C,9 R2,Q,500,,").into_bytes()
  })

  expect screens[1].contains("Not saved: the file has gone")
  expect screens[2].contains(all_right) and not screens[2].contains("Not saved")
  expect exit_code == 0 and Fs.files["reels.csv"] == reels_file("R1,P,500,, R2,Q,500,A,1")
}

test "scans that someone's older copy of the file has undone are printed at the end" {
  run_as_written()
  turns = [turn("res\r\t\rold\rnew\r", 2s)]
  (exit_code, _) = operate_while(turns, 1s, () => Fs.files["reels.csv"] = copy starting_reels.bytes)
  expect exit_code == 1 and Fs.files["reels.csv"] == starting_reels
  expect Log.lines.last_items(2) == ["  old is on the shelf", "  new is in A-1"]
}

test "a reel whose row is deleted comes off with nothing to report" {
  run_as_written()
  (exit_code, screens) = operate_without("R0,Z,0,A,1")
  expect Fs.files["reels.csv"] == reels_file("R2,Q,400,A,1 R3,S,400,A,2")
  expect not screens.any(shown => shown.contains("Not saved")) and screens[2].contains(all_right)
  expect exit_code == 0 and Log.lines.is_empty()
}

test "if a reel whose row is deleted is loaded, that move alone is unsaved" {
  run_as_written()
  (exit_code, screens) = operate_without("R2,Q,500,,")
  expect Fs.files["reels.csv"] == reels_file("R0,Z,0,, R3,S,500,A,2")
  expect screens[2].contains("Not saved: reel R2 is no longer listed")
  expect screens[2].contains("couldn't check") and not screens[2].contains("right part")
  expect screens[3].contains("Not recorded: reel R2 is no longer listed.")
  expect exit_code == 1
    and Log.lines == [
      "kitting: can't save the reels: reel R2 is no longer listed. Enter these by hand:",
      "  R2 is in A-1",
    ]
}
