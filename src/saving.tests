import sim
import system { FakeDisk }
import tasks
import ./fixtures { reel_named, slot_named }

with Fs, Disk, FileInfo, FileControl = FakeDisk.new()

const header = "Reel,part,quantity,bank,slot,note\r\n"
const before = header + " old ,CAP,50,a,01,\"x, y\"\r\n\r\nnew,RES,50,,,\r\n"
const after = header + " old ,CAP,50,,,\"x, y\"\r\n\r\nnew,RES,50,A,1,\r\n"

// Returns the line of `before`, once new has taken the place of old.
fn swapped() -> Line {
  var line = sheets.read_reels(before)
  slot = slot_named(line, "A-1")
  line.unmount(slot)
  line.mount(slot, reel_named(line, "new"))
  line
}

fn write(text: Str) { Fs.files["reels.csv"] = copy text.bytes }

test "a save only changes banks and slots, and keeps others' edits" {
  run_as_written()
  write(before.replace("50", "40") + "extra,LED,9,B,1,\r\n")
  var saver = Saver.new("reels.csv")
  saver.keep_up(swapped())
  expect saver.problem() is none
  expect Fs.files["reels.csv"] == after.replace("50", "40") + "extra,LED,9,B,1,\r\n"
}

test "a file that no longer agrees with the line is left alone, until it's mended" {
  run_as_written()
  edited = after.replace("new", "other") + "new,RES,50,,,\r\n"
  write(edited)
  var saver = Saver.new("reels.csv")
  saver.keep_up(swapped())
  expect saver.problem() == "another reel is already in slot A-1, on line 5"
  expect Fs.files["reels.csv"] == edited

  write(before)
  saver.save(swapped())
  expect saver.problem() is none and Fs.files["reels.csv"] == after
}

test "the load of a reel that has no row is saved once its row is back" {
  run_as_written()
  write(header + "old,CAP,50,A,1,\r\n")
  var saver = Saver.new("reels.csv")
  saver.keep_up(swapped())
  expect saver.problem() == "reel new is no longer listed"
  expect Fs.files["reels.csv"] == header + "old,CAP,50,,,\r\n"

  write(after.replace("A,1", ","))
  saver.save(swapped())
  expect saver.problem() is none and Fs.files["reels.csv"] == after
}

test "the take-off of a reel that has no row isn't reported even if the save fails" {
  run_as_written()
  write(header + "new,RES,50,,,\r\n")
  Fs.free_bytes = 0
  var saver = Saver.new("reels.csv")
  saver.keep_up(swapped())
  expect saver.problem() is not none and saver.unsaved_moves(swapped()) == ["new is in A-1"]
}

test "a take-off is a lost scan if its deleted row comes back with the reel in a slot" {
  run_as_written()
  write(header + "new,RES,50,,,\r\n")
  var saver = Saver.new("reels.csv")
  saver.keep_up(swapped())

  restored = header + "new,RES,50,A,1,\r\nold,CAP,50,B,7,\r\n"
  write(restored)
  saver.save(swapped())
  expect saver.problem() is not none and saver.unsaved_moves(swapped()) == ["old is on the shelf"]
  expect Fs.files["reels.csv"] == restored
}

test "a file that has gone, or isn't text, isn't replaced" {
  run_as_written()
  var saver = Saver.new("reels.csv")
  saver.save(swapped())
  expect saver.problem() == "the file has gone" and not Fs.files.has("reels.csv")

  Fs.files["reels.csv"] = [0xff]
  saver.save(swapped())
  expect saver.problem() == "the file isn't UTF-8" and Fs.files["reels.csv"] == [0xff]
}

test "a move that couldn't be saved goes with the next one, and isn't tried at every key" {
  run_as_written()
  var line = sheets.read_reels(before), saver = Saver.new("reels.csv")
  slot = slot_named(line, "A-1")
  line.unmount(slot)
  saver.keep_up(line)
  expect saver.unsaved_moves(line) == ["old is on the shelf"]

  write(before)
  saver.keep_up(line)
  expect saver.problem() is not none and Fs.files["reels.csv"] == before

  line.mount(slot, reel_named(line, "new"))
  saver.keep_up(line)
  expect saver.problem() is none and saver.unsaved_moves(line).is_empty()
  expect Fs.files["reels.csv"] == after
}

test "a saved move that's changed by hand is reported but not redone, and later ones are saved" {
  run_as_written()
  write(before)
  var line = sheets.read_reels(before), saver = Saver.new("reels.csv")
  slot = slot_named(line, "A-1")
  line.unmount(slot)
  saver.keep_up(line)

  write(header + "old,CAP,50,B,7,\r\nnew,RES,50,,,\r\n")
  line.mount(slot, reel_named(line, "new"))
  saver.keep_up(line)
  expect Fs.files["reels.csv"] == header + "old,CAP,50,B,7,\r\nnew,RES,50,A,1,\r\n"
  expect saver.problem() == "the file was changed, and no longer says that old is on the shelf"
  expect saver.unsaved_moves(line) == ["old is on the shelf"]

  // The stores may drop a reel that has come off the line.
  write(header + "new,RES,50,A,1,\r\n")
  saver.save(line)
  expect saver.problem() is none

  _ = Fs.files.swap_remove("reels.csv")
  saver.save(line)
  expect saver.problem() is not none
  expect saver.unsaved_moves(line) == ["old is on the shelf", "new is in A-1"]
}

test "a move that was saved survives a power cut" {
  write(before)
  var saver = Saver.new("reels.csv")
  simulate(() => saver.keep_up(swapped()))
  Disk.restart(Sim.below(9))
  expect Fs.files["reels.csv"] == after
    or (Fs.files["reels.csv"] == before and saver.problem() is not none)
}

test "whatever the disk does, the file is whole, and a move is saved or reported" {
  write(before)
  var saver = Saver.new("reels.csv")
  simulate(() => saver.keep_up(swapped()))
  expect Fs.files["reels.csv"] == after
    or (Fs.files["reels.csv"] == before and saver.problem() is not none)
}

test "two terminals that save at the same time lose neither's moves" {
  run_as_written()
  both = header + "r1,CAP,50,A,1,\r\nr2,RES,50,B,1,\r\n"
  write(both)
  _ = tasks.map(["A-1", "B-1"], place => {
    var line = sheets.read_reels(both), saver = Saver.new("reels.csv")
    line.unmount(slot_named(line, place))
    saver.keep_up(line)
  })

  expect Fs.files["reels.csv"] == header + "r1,CAP,50,,,\r\nr2,RES,50,,,\r\n"
}

type Label = first | second | third

type Event =
  | scan(Label)
  // Someone opens the file in a spreadsheet, and later saves their copy over it.
  | open_copy
  | save_copy

type Events = List<Event> where it.size <= 12

const three_reels = header + "first,CAP,50,A,1,\r\nsecond,CAP,50,A,2,\r\nthird,CAP,50,,,\r\n"

fn whereabouts(line: Line, label: Str) -> Text {
  slot = line.slot_of(reel_named(line, label)) else return "{label} is on the shelf"
  "{label} is in {line.place(slot)}"
}

// The reel comes off if it's on the line, and otherwise goes in the first empty slot. Returns false
// if there's none.
fn move(edit line: Line, label: Label) -> Bool {
  reel = reel_named(line, label.name)
  empty = line.slots.by_id.ids().first_where(slot => line.reel_in(slot) is none)
  match (line.slot_of(reel), empty) {
    (some(slot), _) => line.unmount(slot)
    (none, some(slot)) => line.mount(slot, reel)
    (none, none) => return false
  }

  true
}

// The operator is told of each reel that a restart would have in the wrong place, and is only
// alarmed if there's something to enter.
fn check_report(saver: Saver, line: Line) {
  restarted = sheets.read_reels(io.read_text("reels.csv"))
  to_enter = saver.unsaved_moves(line)
  for label in Label.all {
    truth = whereabouts(line, label.name)
    expect whereabouts(restarted, label.name) == truth or to_enter.has(truth)
  }

  expect (saver.problem() is none) == to_enter.is_empty()
}

test "whenever others save the file, each scan is either in it or reported" (events: Events) {
  run_as_written()
  write(three_reels)
  var line = sheets.read_reels(three_reels), saver = Saver.new("reels.csv")
  var opened: Text = three_reels
  for event in events {
    match event {
      :open_copy => opened = io.read_text("reels.csv")
      :save_copy => write(opened)
      :scan(label) => {
        if not move(edit line, label) { continue }

        saver.keep_up(line)
        check_report(saver, line)
      }
    }
  }

  saver.save(line)
  check_report(saver, line)
}

type StoresEvent = scan(Label) | delete_row(Label)
type StoresEvents = List<StoresEvent> where it.size <= 12

test "whichever rows are deleted, the others' scans are saved, and only a loaded reel is reported" (
  events: StoresEvents,
) {
  run_as_written()
  write(three_reels)
  var line = sheets.read_reels(three_reels), saver = Saver.new("reels.csv"), deleted = Set<Label>()
  for event in events {
    match event {
      :delete_row(label) => {
        _ = deleted.add(label)
        rows = io.read_text("reels.csv").lines().filter(row => not row.starts_with(label.name))
        write(rows.join("\r\n") + "\r\n")
        saver.save(line)
      }
      :scan(label) => if move(edit line, label) { saver.keep_up(line) }
    }

    saved = sheets.read_reels(io.read_text("reels.csv"))
    var to_enter = List<Text>()
    for label in Label.all {
      reel = reel_named(line, label.name)
      if not deleted.has(label) {
        expect whereabouts(saved, label.name) == whereabouts(line, label.name)
      } else {
        expect saved.reels.find(label.name) is none
        if line.moves.has(reel) and line.slot_of(reel) is not none {
          to_enter.push(whereabouts(line, label.name))
        }
      }
    }

    expect saver.unsaved_moves(line).sorted() == to_enter.sorted()
    expect (saver.problem() is none) == to_enter.is_empty()
  }
}
