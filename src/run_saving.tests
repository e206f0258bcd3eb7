import sim
import system { FakeDisk }
import tasks
import ./fixtures { finished, reel_named, slot_named }
import ./kit { Kit }

with Fs, Disk, FileInfo, FileControl = FakeDisk.new()

const header = "Reel,part,quantity,bank,slot,note\r\n"

const stock = header
  + "r1,P,100,a,01,\"x, y\"\r\nr2,P,\"150\",,,\r\nr3,P,0500,,,\r\nq1,Q,900,b,01,\r\nq2,Q,7,,,\r\n"
  + "old,X,5,C,1,\r\ns1,S,200,,,\r\n"

// `stock` once s1 has taken the place of old, and then after a run of 100 boards.
const set_up = stock.replace("5,C,1", "5,,").replace("200,,", "200,C,1")

const after_run = header
  + "r1,P,0,,,\"x, y\"\r\nr2,P,\"0\",,,\r\nr3,P,450,A,1,\r\nq1,Q,800,b,01,\r\nq2,Q,7,,,\r\n"
  + "old,X,5,,,\r\ns1,S,100,C,1,\r\n"

fn write(text: Str) { Fs.files["reels.csv"] = copy text.bytes }

data Shift { saver: Saver, run: RunSaver, line: Line, recording: Recording }

// Starts from `stock`, and finishes a changeover whose scans haven't been saved yet.
fn unsaved_shift() -> Shift {
  write(stock)
  var line = sheets.read_reels(stock)
  sheets.read_job(edit line, "bank,slot,part,per_board\nA,1,P,3\nB,1,Q,1\nC,1,S,1\n", 100)
  var kit = Kit.new(line)
  kit.pick(slot_named(line, "C-1"), reel_named(line, "s1"))
  for (place, label) in [("A-1", "r2"), ("A-1", "r3"), ("B-1", "q2")] {
    kit.add_standby(slot_named(line, place), reel_named(line, label))
  }

  done = finished(kit)
  recording = Recording.of(done, 100) else panic("the parts can be counted")
  Shift { saver: Saver.new("reels.csv"), run: RunSaver.new(), line: done.kit.line, recording }
}

fn saved_shift() -> Shift {
  var shift = unsaved_shift()
  shift.saver.keep_up(shift.line)
  expect Fs.files["reels.csv"] == set_up
  shift
}

fn Shift.record(edit self) -> Text? { @run.record(edit @saver, @line, @recording) }

// The file has all of the recording or none of it, and the operator is never told the wrong one.
fn Shift.check(self) {
  match @run.state {
    :unrecorded => { expect Fs.files["reels.csv"] == set_up }
    :recorded(_) => { expect Fs.files["reels.csv"] == after_run }
    :in_doubt(_) => {
      expect Fs.files["reels.csv"] == set_up or Fs.files["reels.csv"] == after_run
    }
  }
}

test "a recording writes only the cells that change, keeps others' edits, and is made once" {
  run_as_written()
  var shift = saved_shift()
  (from, to) = each(
    ("q2,Q,7,,,", "q2,Z,8,D,4,"),
    ("q2,Q,7,,,\r\n", "r9,Q,70,,,\r\n"),
    ("900,b,01,", "900,B,1,"),
    ("x, y", "z"),
  )
  write(set_up.replace(from, to))
  expected = after_run.replace(from.replace("900", "800"), to.replace("900", "800"))
  expect shift.record() is none and Fs.files["reels.csv"] == expected

  write(set_up)
  expect shift.record() is none and Fs.files["reels.csv"] == set_up
}

test "nothing is recorded while a reel that would change differs, or a scan is lost" {
  run_as_written()
  var shift = saved_shift()
  (from, to, problem) = each(
    ("150", "140", "the file now has r2 with 140 on the shelf, not 150 on the shelf"),
    ("r3,P", "r3,Q", "the file now has r3 as Q, not P"),
    ("0500,,", "500,D,1", "the file now has r3 with 500 in D-1, not 500 on the shelf"),
    ("900,b,01", "900,,", "the file now has q1 with 900 on the shelf, not 900 in B-1"),
    ("r3,", "r4,", "reel r3 is no longer listed"),
    ("q2,", "r3,", "reel r3 is listed twice, on line 6"),
    ("5,,", "5,C,2", "the file was changed, and no longer says that old is on the shelf"),
  )
  write(set_up.replace(from, to))
  expect shift.record() == problem and Fs.files["reels.csv"] == set_up.replace(from, to)

  write(set_up)
  expect shift.record() is none and Fs.files["reels.csv"] == after_run
}

test "a scan that's lost just before the recording is written stops it" {
  run_as_written()
  shift = saved_shift()
  expect recorded_in(
    set_up.replace("5,,", "5,C,2"),
    shift.line,
    shift.recording,
  ) fails InvalidSheet { .. }
}

test "nothing is recorded on a full disk, and the next try saves any scans first" {
  run_as_written()
  var shift = if each(true, false) { saved_shift() } else { unsaved_shift() }
  at_first = copy Fs.files["reels.csv"]
  Fs.free_bytes = 0
  expect shift.record() is not none and shift.run.state is :unrecorded
  expect Fs.files["reels.csv"] == at_first

  Fs.free_bytes = 1 << 20
  expect shift.record() is none and Fs.files["reels.csv"] == after_run
}

test "whatever the disk does, and even if the power then fails, a run is recorded once" {
  var shift = saved_shift()
  simulate(() => { _ = shift.record() })
  shift.check()
  if each(true, false) { Disk.restart(Sim.below(9)) }
  shift.check()

  expect shift.record() is none and Fs.files["reels.csv"] == after_run
  Disk.restart(Sim.below(9))
  shift.check()
}

test "a power cut at any point leaves all of the recording or none" {
  run_as_written()
  var shift = saved_shift()
  Fs.power_loss_after = each(0..20)
  _ = shift.record()
  Disk.restart(each(0..9))
  shift.check()
}

test "if the disk fails once the file has been replaced, the next try finds the recording" {
  run_as_written()
  var shift = saved_shift()
  Fs.syncs_before_failure = 1
  expect shift.record() is not none and shift.run.state is :in_doubt(_)
  expect Fs.files["reels.csv"] == after_run

  Fs.syncs_before_failure = none
  write(after_run.replace("450", "449"))
  expect shift.record() is not none and shift.run.state is :in_doubt(_)

  write(after_run)
  expect shift.record() is none and Fs.files["reels.csv"] == after_run
}

test "of two terminals that record the same run at the same time, one is refused" {
  run_as_written()
  shift = saved_shift()
  problems = tasks.map_index(2, _ => {
    var own = copy shift
    own.record()
  })

  expect problems.count(problem => problem is none) == 1 and Fs.files["reels.csv"] == after_run
}
