// A scanner's second read of a label: on the screens alone, and then in the whole program, with its
// clock, slow saves and a terminal that stalls.
import io
import sim
import tasks
import ./bench { Bench }
import ./fixtures { kit_of }
import ./keys { coded_escape, escape }
import ./main {
  Stall, Turn, operate, operate_while, plan_100_boards, reels_file, turn, write_sheets,
}

with main

// Keeps the program's saves waiting, as another terminal that's saving would.
fn hold_reels_file(time: Duration) {
  io.update("reels.csv", contents => {
    _ = tasks.sleep(time)
    copy (contents else panic("the file was written"))
  }) catch e {
    panic("can't hold the file: {e}")
  }
}

// Each of these reels moves to the right, so its label is in two steps.
type Label = first | second | third

const three_moves: List<(Label, Text)> = [
  (:first, "slot 1: Take off first"),
  (:second, "slot 2: Take off second"),
  (:first, "slot 3: Load first"),
  (:second, "slot 4: Load second"),
  (:third, "slot 5: Take off third"),
  (:third, "slot 6: Load third"),
]

fn write_three_moves() -> Turn {
  write_sheets("first,P,100,A,1 second,Q,100,A,2 third,S,100,A,5", "A,3,P,1 A,4,Q,1 A,6,S,1")
  turn("p\rq\rs\r\t\r")
}

table Pause | time: Duration {
  instant   | 10ms
  brief     | 700ms
  almost    | 1990ms
  long      | 3s
}

// The scanner reads a label, or else the next step's. The operator may then go back and return.
data Read { label: Label?, goes_back: Bool, pause: Pause }
type Reads = List<Read> where it.size <= 12

// A plain model of the order in `three_moves`.
data Ticks { done: Size = 0, times: Map<Label, Duration> = Map() }

// Returns whether the label is a repeat.
fn Ticks.scan(edit self, label: Label, now: Duration) -> Bool {
  if @times.get(label) is some(then) and now - then <= 2s { return true }
  if three_moves.get(@done) is some(step) and step.0 == label {
    @times[label] = now
    @done += 1
  }

  false
}

fn Ticks.next_label(self) -> Label { three_moves.get(@done).map(step => step.0) else :third }

fn Ticks.instruction(self) -> Text { three_moves.get(@done).map(step => step.1) else "Finished." }

test "the check screen ignores a repeat, whatever is left to settle, and however it's sent" {
  (reels, job, picks) =
    each(("", "", ""), ("", "B,1,Q,1", ""), ("R2,Q,50,B,2", "B,1,Q,1", "B-1=R2"))
  repeat = each("R1\r", " R1\u{200b}\r\n", "R\x1d1\r", "\x1b[200~R1\x1b[201~\r")
  var bench = Bench.new(kit_of("R1,P,50,A,2 {reels}", "A,1,P,1 {job}", "A-1=R1 {picks}"))
  screen = bench.press("\tR1\r" + repeat.repeat(2))
  expect screen.contains("Check the selection") and screen.contains("Ignored R1 as a repeat.")
}

test "the check screen ignores a step's repeat, but Enter or any other scan opens the order" {
  var bench = Bench.new(kit_of("R1,P,50,A,1", "A,2,P,1", "A-2=R1"))
  screen = bench.press("\t\rR1\r{coded_escape}\tR1\r")
  expect screen.contains("Check the selection") and screen.contains("Ignored R1 as a repeat.")
  expect bench.press(each("\r", "R1\r", "R9\r")).contains("0 of 1 done")
}

test "a label that's read twice ticks off one step, and can be scanned again later" {
  run_as_written()
  write_sheets("R1,P,100,A,1", "A,2,P,1")
  scans = [turn("p\r\t\r"), turn("R1\r", 100ms), turn("R1\r", 3s)]
  screen_after = operate(scans).1[2]
  expect screen_after.contains("1 of 2 done") and screen_after.contains("Ignored R1 as a repeat.")
  expect screen_after.contains("Bank A, slot 2: Load R1 (P)")
  expect Fs.files["reels.csv"] == reels_file("R1,P,100,,")

  write_sheets("R1,P,100,A,1", "A,2,P,1")
  expect operate([scans[0], scans[1], scans[2], turn("R1\r")]).1[3].contains("2 of 2 done")
  expect Fs.files["reels.csv"] == reels_file("R1,P,100,A,2")
}

test "another label is handled at once after a repeat" {
  run_as_written()
  sim.set_max_delay(0ms)  // The times have to be exact.
  write_sheets("R1,P,100,A,1 R2,Q,100,,", "A,1,Q,1")
  (_, screens) =
    operate([turn("q\r\t\r"), turn("R1\r", 40ms), turn("R1\r", 40ms), turn("R2\r", 20ms)])
  expect screens[2].contains("Ignored R1 as a repeat.") and screens[3].contains("2 of 2 done")
  expect Fs.files["reels.csv"] == reels_file("R1,P,100,, R2,Q,100,A,1")
}

test "a repeat of a take-off on the check screen neither opens the order nor ticks off the load" {
  run_as_written()
  plan_100_boards("R1,P,500,A,2", "A,1,P,1")
  turns = [
    turn("p\r\t"),
    turn("R1\r", 250ms),
    turn("R1\r", 250ms),
    turn("R1\r", 500ms),
    turn("\rR1\r", 3s),
    turn("R1\r"),
  ]
  (_, screens) =
    operate_while(turns, 4s, () => { expect Fs.files["reels.csv"] == reels_file("R1,P,500,,") })

  expect screens[3].contains("Check the selection")
    and screens[3].contains("Ignored R1 as a repeat.")
  expect screens[4].contains("0 of 1 done") and screens[5].contains("1 of 1 done")
  expect Fs.files["reels.csv"] == reels_file("R1,P,500,A,1")
}

test "a scan is ignored just when its label ticked off a step in the last two seconds" (
  reads: Reads,
) {
  run_as_written()
  sim.set_max_delay(0ms)  // The times have to be exact.
  set_time_limit(120s)
  var turns: List<Turn> = [write_three_moves()], model = Ticks {}
  var expected = List<(Size, Text, Bool)>()
  for next in reads {
    if model.done == three_moves.size { break }

    label = next.label else model.next_label()
    is_repeat = model.scan(label, turns.sum(done => done.wait.ms()) * 1ms)
    expected.push((turns.size, model.instruction(), is_repeat))
    turns.push(turn("{label.name}\r", next.pause.time))
    if next.goes_back { turns.extend([turn(escape, 200ms), turn("\t\r", 10ms)]) }
  }

  (_, screens) = operate(turns)
  for (at, instruction, is_repeat) in expected {
    expect screens[at].contains(instruction) and screens[at].contains("as a repeat") == is_repeat
  }
}

test "a read at exactly two seconds is a repeat, with a save in between or without" {
  run_as_written()
  sim.set_max_delay(0ms)  // The times have to be exact.
  between = turn(each("second\r", ""), 10ms)
  (_, screens) = operate([write_three_moves(), turn("first\r", 1990ms), between, turn("first\r")])
  expect screens[3].contains("Ignored first as a repeat.")
}

test "a repeat is ignored even if it has to wait for a slow save" {
  run_as_written()
  write_sheets("R1,P,100,A,1", "A,2,P,1")
  turns = [turn("p\r\t\r"), turn("R1\r", 100ms), turn("R1\r", 5s)]
  (_, screens) = operate_while(turns, 0s, () => hold_reels_file(10s))
  expect screens[2].contains("1 of 2 done") and screens[2].contains("Not saved")
}

test "reads within two seconds tick off no label twice, however long the saves wait" (
  reads: Reads,
  busy_seconds: u8,
) {
  run_as_written()
  set_time_limit(120s)
  var turns: List<Turn> = [write_three_moves()], model = Ticks {}
  for next in reads {
    label = next.label else model.next_label()
    _ = model.scan(label, 0s)
    turns.push(turn("{label.name}\r", 150ms))
  }

  turns.push(turn("", 10s))
  (_, screens) = operate_while(turns, 0s, () => hold_reels_file(busy_seconds % 8 * 1s))
  expect screens[turns.size - 1].contains(model.instruction())
}

test "a repeat is ignored even if it has to wait for a terminal that takes no output" {
  run_as_written()
  plan_100_boards("R1,P,500,A,1", "A,2,P,1")
  turns = [turn("p\r\t\r"), turn("R1\r", 100ms), turn("R1\r", 6s), turn("R1\r")]
  (_, screens) = operate_while(
    turns,
    5s,
    () => { expect Fs.files["reels.csv"] == reels_file("R1,P,500,,") },
    stalls: [Stall { start: 0.9s, end: 4.1s }],
  )
  expect screens[1].contains("0 of 2 done")
  expect screens[2].contains("1 of 2 done") and screens[2].contains("Ignored R1 as a repeat.")
  expect screens[3].contains("2 of 2 done")
}

test "reads within two seconds tick off no label twice, whenever the terminal stalls" (
  others: List<Label>,
  first_stalled: u8,
  extra_tenths: u8,
) {
  run_as_written()
  set_time_limit(120s)

  // The first two reads tick off steps, and the last would tick off the third.
  labels = [Label.first, Label.second] + others.first_items(9) + [Label.first]
  turns = [write_three_moves()]
    + labels.map(label => turn("{label.name}\r", 150ms))
    + [turn("", 13s), turn("first\r")]
  start = 950ms + first_stalled % (labels.size - 1) * 150ms
  (_, screens) = operate(turns, [Stall { start, end: start + 2.5s + extra_tenths % 70 * 100ms }])
  expect screens[turns.size - 2].contains("2 of 6 done")
  expect screens[turns.size - 1].contains("3 of 6 done")
}

test "the time before a stall and after it counts toward the two seconds, but not the stall" {
  run_as_written()
  sim.set_max_delay(0ms)  // The times have to be exact.
  (wait, done) = each((6490ms, "1 of 2 done"), (6510ms, "2 of 2 done"))
  plan_100_boards("R1,P,500,A,1", "A,2,P,1")
  turns = [turn("p\r\t\r"), turn("R1\r", 0.5s), turn("R9\r", wait), turn("R1\r")]
  expect operate(turns, [Stall { start: 1.5s, end: 6.5s }]).1[3].contains(done)
}
