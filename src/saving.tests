import sim
import system { FakeDisk }
import tasks
import ./fixtures { finished, reel_named, slot_named }
import ./kit { Kit }

with Fs, Disk, FileInfo, FileControl = FakeDisk.new()

const header = "Reel,part,quantity,bank,slot,note\r\n"
const before = header + " old ,CAP,50,a,01,\"x, y\"\r\n\r\nnew,RES,50,,,\r\n"
const after = header + " old ,CAP,50,,,\"x, y\"\r\n\r\nnew,RES,50,A,1,\r\n"

// Returns the line of `before`, once new has taken the place of old.
fn swapped() -> Line {
  var line = sheets.read_reels(before)
  slot = slot_named(line, "A-1")
  line.unmount(slot)
  line.mount(slot, reel_named(line, "new"))
  line
}

fn write(text: Str) { Fs.files["reels.csv"] = copy text.bytes }

test "a save only changes banks and slots, and keeps others' edits" {
  run_as_written()
  write(before.replace("50", "40") + "extra,LED,9,B,1,\r\n")
  var saver = Saver.new("reels.csv")
  saver.keep_up(swapped())
  expect saver.problem is none
  expect Fs.files["reels.csv"] == after.replace("50", "40") + "extra,LED,9,B,1,\r\n"
}

test "a file that no longer agrees with the line is left alone, until it's mended" {
  run_as_written()
  edited = after.replace("new", "other") + "new,RES,50,,,\r\n"
  write(edited)
  var saver = Saver.new("reels.csv")
  saver.keep_up(swapped())
  expect saver.problem == "another reel is already in slot A-1, on line 5"
  expect Fs.files["reels.csv"] == edited

  write(before)
  saver.save(swapped())
  expect saver.problem is none and Fs.files["reels.csv"] == after
}

test "the load of a reel that has no row is saved once its row is back" {
  run_as_written()
  write(header + "old,CAP,50,A,1,\r\n")
  var saver = Saver.new("reels.csv")
  saver.keep_up(swapped())
  expect saver.problem == "reel new is no longer listed"
  expect Fs.files["reels.csv"] == header + "old,CAP,50,,,\r\n"

  write(after.replace("A,1", ","))
  saver.save(swapped())
  expect saver.problem is none and Fs.files["reels.csv"] == after
}

test "the take-off of a reel that has no row isn't reported even if the save fails" {
  run_as_written()
  write(header + "new,RES,50,,,\r\n")
  Fs.free_bytes = 0
  var saver = Saver.new("reels.csv")
  saver.keep_up(swapped())
  expect saver.problem is not none and saver.unsaved_moves(swapped()) == ["new is in A-1"]
}

test "a take-off is a lost scan if its deleted row comes back with the reel in a slot" {
  run_as_written()
  write(header + "new,RES,50,,,\r\n")
  var saver = Saver.new("reels.csv")
  saver.keep_up(swapped())

  restored = header + "new,RES,50,A,1,\r\nold,CAP,50,B,7,\r\n"
  write(restored)
  saver.save(swapped())
  expect saver.problem is not none and saver.unsaved_moves(swapped()) == ["old is on the shelf"]
  expect Fs.files["reels.csv"] == restored
}

test "a file that has gone, or isn't text, isn't replaced" {
  run_as_written()
  var saver = Saver.new("reels.csv")
  saver.save(swapped())
  expect saver.problem == "the file has gone" and not Fs.files.has("reels.csv")

  Fs.files["reels.csv"] = [0xff]
  saver.save(swapped())
  expect saver.problem == "the file isn't UTF-8" and Fs.files["reels.csv"] == [0xff]
}

test "a move that couldn't be saved goes with the next one, and isn't tried at every key" {
  run_as_written()
  var line = sheets.read_reels(before), saver = Saver.new("reels.csv")
  slot = slot_named(line, "A-1")
  line.unmount(slot)
  saver.keep_up(line)
  expect saver.unsaved_moves(line) == ["old is on the shelf"]

  write(before)
  saver.keep_up(line)
  expect saver.problem is not none and Fs.files["reels.csv"] == before

  line.mount(slot, reel_named(line, "new"))
  saver.keep_up(line)
  expect saver.problem is none and saver.unsaved_moves(line).is_empty()
  expect Fs.files["reels.csv"] == after
}

test "a saved move that's changed by hand is reported but not redone, and later ones are saved" {
  run_as_written()
  write(before)
  var line = sheets.read_reels(before), saver = Saver.new("reels.csv")
  slot = slot_named(line, "A-1")
  line.unmount(slot)
  saver.keep_up(line)

  write(header + "old,CAP,50,B,7,\r\nnew,RES,50,,,\r\n")
  line.mount(slot, reel_named(line, "new"))
  saver.keep_up(line)
  expect Fs.files["reels.csv"] == header + "old,CAP,50,B,7,\r\nnew,RES,50,A,1,\r\n"
  expect saver.problem == "the file was changed, and no longer says that old is on the shelf"
  expect saver.unsaved_moves(line) == ["old is on the shelf"]

  // The stores may drop a reel that has come off the line.
  write(header + "new,RES,50,A,1,\r\n")
  saver.save(line)
  expect saver.problem is none

  _ = Fs.files.swap_remove("reels.csv")
  saver.save(line)
  expect saver.problem is not none
  expect saver.unsaved_moves(line) == ["old is on the shelf", "new is in A-1"]
}

test "a move that was saved survives a power cut" {
  write(before)
  var saver = Saver.new("reels.csv")
  simulate(() => saver.keep_up(swapped()))
  Disk.restart(Sim.below(9))
  expect Fs.files["reels.csv"] == after
    or (Fs.files["reels.csv"] == before and saver.problem is not none)
}

test "whatever the disk does, the file is whole, and a move is saved or reported" {
  write(before)
  var saver = Saver.new("reels.csv")
  simulate(() => saver.keep_up(swapped()))
  expect Fs.files["reels.csv"] == after
    or (Fs.files["reels.csv"] == before and saver.problem is not none)
}

test "two terminals that save at the same time lose neither's moves" {
  run_as_written()
  both = header + "r1,CAP,50,A,1,\r\nr2,RES,50,B,1,\r\n"
  write(both)
  _ = tasks.map(["A-1", "B-1"], place => {
    var line = sheets.read_reels(both), saver = Saver.new("reels.csv")
    line.unmount(slot_named(line, place))
    saver.keep_up(line)
  })

  expect Fs.files["reels.csv"] == header + "r1,CAP,50,,,\r\nr2,RES,50,,,\r\n"
}

type Label = first | second | third

type Event =
  | scan(Label)
  // Someone opens the file in a spreadsheet, and later saves their copy over it.
  | open_copy
  | save_copy

type Events = List<Event> where it.size <= 12

const three_reels = header + "first,CAP,50,A,1,\r\nsecond,CAP,50,A,2,\r\nthird,CAP,50,,,\r\n"

fn whereabouts(line: Line, label: Str) -> Text {
  slot = line.slot_of(reel_named(line, label)) else return "{label} is on the shelf"
  "{label} is in {line.place(slot)}"
}

// The reel comes off if it's on the line, and otherwise goes in the first empty slot. Returns false
// if there's none.
fn move(edit line: Line, label: Label) -> Bool {
  reel = reel_named(line, label.name)
  empty = line.slots.by_id.ids().first_where(slot => line.reel_in(slot) is none)
  match (line.slot_of(reel), empty) {
    (some(slot), _) => line.unmount(slot)
    (none, some(slot)) => line.mount(slot, reel)
    (none, none) => return false
  }

  true
}

// The operator is told of each reel that a restart would have in the wrong place, and is only
// alarmed if there's something to enter.
fn check_report(saver: Saver, line: Line) {
  restarted = sheets.read_reels(io.read_text("reels.csv"))
  to_enter = saver.unsaved_moves(line)
  for label in Label.all {
    truth = whereabouts(line, label.name)
    expect whereabouts(restarted, label.name) == truth or to_enter.has(truth)
  }

  expect (saver.problem is none) == to_enter.is_empty()
}

test "whenever others save the file, each scan is either in it or reported" (events: Events) {
  run_as_written()
  write(three_reels)
  var line = sheets.read_reels(three_reels), saver = Saver.new("reels.csv")
  var opened: Text = three_reels
  for event in events {
    match event {
      :open_copy => opened = io.read_text("reels.csv")
      :save_copy => write(opened)
      :scan(label) => {
        if not move(edit line, label) { continue }

        saver.keep_up(line)
        check_report(saver, line)
      }
    }
  }

  saver.save(line)
  check_report(saver, line)
}

type StoresEvent = scan(Label) | delete_row(Label)
type StoresEvents = List<StoresEvent> where it.size <= 12

test "whichever rows are deleted, the others' scans are saved, and only a loaded reel is reported" (
  events: StoresEvents,
) {
  run_as_written()
  write(three_reels)
  var line = sheets.read_reels(three_reels), saver = Saver.new("reels.csv"), deleted = Set<Label>()
  for event in events {
    match event {
      :delete_row(label) => {
        _ = deleted.add(label)
        rows = io.read_text("reels.csv").lines().filter(row => not row.starts_with(label.name))
        write(rows.join("\r\n") + "\r\n")
        saver.save(line)
      }
      :scan(label) => if move(edit line, label) { saver.keep_up(line) }
    }

    saved = sheets.read_reels(io.read_text("reels.csv"))
    var to_enter = List<Text>()
    for label in Label.all {
      reel = reel_named(line, label.name)
      if not deleted.has(label) {
        expect whereabouts(saved, label.name) == whereabouts(line, label.name)
      } else {
        expect saved.reels.find(label.name) is none
        if line.moves.has(reel) and line.slot_of(reel) is not none {
          to_enter.push(whereabouts(line, label.name))
        }
      }
    }

    expect saver.unsaved_moves(line).sorted() == to_enter.sorted()
    expect (saver.problem is none) == to_enter.is_empty()
  }
}

const stock = header
  + "r1,P,100,a,01,\"x, y\"\r\nr2,P,\"150\",,,\r\nr3,P,0500,,,\r\nq1,Q,900,b,01,\r\nq2,Q,7,,,\r\n"
  + "old,X,5,C,1,\r\ns1,S,200,,,\r\n"

// `stock` once s1 has taken the place of old, and then after a run of 100 boards.
const set_up = stock.replace("5,C,1", "5,,").replace("200,,", "200,C,1")

const after_run = header
  + "r1,P,0,,,\"x, y\"\r\nr2,P,\"0\",,,\r\nr3,P,450,A,1,\r\nq1,Q,800,b,01,\r\nq2,Q,7,,,\r\n"
  + "old,X,5,,,\r\ns1,S,100,C,1,\r\n"

data Shift { saver: Saver, line: Line, recording: Recording }

// Starts from `stock`, and finishes a changeover whose scans haven't been saved yet.
fn unsaved_shift() -> Shift {
  write(stock)
  var line = sheets.read_reels(stock)
  sheets.read_job(edit line, "bank,slot,part,per_board\nA,1,P,3\nB,1,Q,1\nC,1,S,1\n", 100)
  var kit = Kit.new(line)
  kit.pick(slot_named(line, "C-1"), reel_named(line, "s1"))
  for (place, label) in [("A-1", "r2"), ("A-1", "r3"), ("B-1", "q2")] {
    kit.add_standby(slot_named(line, place), reel_named(line, label))
  }

  done = finished(kit)
  recording = Recording.of(done, 100) else panic("the parts can be counted")
  Shift { saver: Saver.new("reels.csv"), line: done.kit.line, recording }
}

fn saved_shift() -> Shift {
  var shift = unsaved_shift()
  shift.saver.keep_up(shift.line)
  expect Fs.files["reels.csv"] == set_up
  shift
}

fn Shift.record(edit self) -> Text? { @saver.record(@line, @recording) }

test "a recording writes only the cells that change, keeps others' edits, and is made once" {
  run_as_written()
  var shift = saved_shift()
  (from, to) = each(
    ("q2,Q,7,,,", "q2,Z,8,D,4,"),
    ("q2,Q,7,,,\r\n", "r9,Q,70,,,\r\n"),
    ("900,b,01,", "900,B,1,"),
    ("x, y", "z"),
  )
  write(set_up.replace(from, to))
  expected = after_run.replace(from.replace("900", "800"), to.replace("900", "800"))
  expect shift.record() is none and Fs.files["reels.csv"] == expected

  write(set_up)
  expect shift.record() is none and Fs.files["reels.csv"] == set_up
}

test "nothing is recorded while a reel that would change differs, or a scan is lost" {
  run_as_written()
  var shift = saved_shift()
  (from, to, problem) = each(
    ("150", "140", "the file now has r2 with 140 on the shelf, not 150 on the shelf"),
    ("r3,P", "r3,Q", "the file now has r3 as Q, not P"),
    ("0500,,", "500,D,1", "the file now has r3 with 500 in D-1, not 500 on the shelf"),
    ("900,b,01", "900,,", "the file now has q1 with 900 on the shelf, not 900 in B-1"),
    ("r3,", "r4,", "reel r3 is no longer listed"),
    ("q2,", "r3,", "reel r3 is listed twice, on line 6"),
    ("5,,", "5,C,2", "the file was changed, and no longer says that old is on the shelf"),
  )
  write(set_up.replace(from, to))
  expect shift.record() == problem and Fs.files["reels.csv"] == set_up.replace(from, to)

  write(set_up)
  expect shift.record() is none and Fs.files["reels.csv"] == after_run
}

test "a scan that's lost just before the recording is written stops it" {
  run_as_written()
  shift = saved_shift()
  expect recorded_in(
    set_up.replace("5,,", "5,C,2"),
    shift.line,
    shift.recording,
  ) fails InvalidSheet { .. }
}

test "nothing is recorded on a full disk, and the next try saves any scans first" {
  run_as_written()
  var shift = if each(true, false) { saved_shift() } else { unsaved_shift() }
  at_first = copy Fs.files["reels.csv"]
  Fs.free_bytes = 0
  expect shift.record() is not none and shift.saver.run is :unrecorded
  expect Fs.files["reels.csv"] == at_first

  Fs.free_bytes = 1 << 20
  expect shift.record() is none and Fs.files["reels.csv"] == after_run
}

// The file has all of the recording or none of it, and the operator is never told the wrong one.
fn Shift.check(self) {
  match @saver.run {
    :unrecorded => { expect Fs.files["reels.csv"] == set_up }
    :recorded(_) => { expect Fs.files["reels.csv"] == after_run }
    :in_doubt(_) => {
      expect Fs.files["reels.csv"] == set_up or Fs.files["reels.csv"] == after_run
    }
  }
}

test "whatever the disk does, and even if the power then fails, a run is recorded once" {
  var shift = saved_shift()
  simulate(() => { _ = shift.record() })
  shift.check()
  if each(true, false) { Disk.restart(Sim.below(9)) }
  shift.check()

  expect shift.record() is none and Fs.files["reels.csv"] == after_run
  Disk.restart(Sim.below(9))
  shift.check()
}

test "a power cut at any point leaves all of the recording or none" {
  run_as_written()
  var shift = saved_shift()
  Fs.power_loss_after = each(0..20)
  _ = shift.record()
  Disk.restart(each(0..9))
  shift.check()
}

test "if the disk fails once the file has been replaced, the next try finds the recording" {
  run_as_written()
  var shift = saved_shift()
  Fs.syncs_before_failure = 1
  expect shift.record() is not none and shift.saver.run is :in_doubt(_)
  expect Fs.files["reels.csv"] == after_run

  Fs.syncs_before_failure = none
  write(after_run.replace("450", "449"))
  expect shift.record() is not none and shift.saver.run is :in_doubt(_)

  write(after_run)
  expect shift.record() is none and Fs.files["reels.csv"] == after_run
}

test "of two terminals that record the same run at the same time, one is refused" {
  run_as_written()
  shift = saved_shift()
  problems = tasks.map_index(2, _ => {
    var own = copy shift
    own.record()
  })

  expect problems.count(problem => problem is none) == 1 and Fs.files["reels.csv"] == after_run
}
