import sim
import system { FakeDisk }
import tasks
import ./fixtures { reel_named, slot_named }

with Fs, Disk, FileInfo, FileControl = FakeDisk.new()

const header = "Reel,part,quantity,bank,slot,note\r\n"
const before = header + " old ,CAP,50,a,01,\"x, y\"\r\n\r\nnew,RES,50,,,\r\n"
const after = header + " old ,CAP,50,,,\"x, y\"\r\n\r\nnew,RES,50,A,1,\r\n"

// Returns the line of `before`, once new has taken the place of old.
fn swapped() -> Line {
  var line = sheets.read_reels(before)
  slot = slot_named(line, "A-1")
  line.unmount(slot)
  line.mount(slot, reel_named(line, "new"))
  line
}

fn write(text: Str) { Fs.files["reels.csv"] = copy text.bytes }

test "only the banks and slots change, and others' edits are kept" {
  run_as_written()
  write(before.replace("50", "40") + "extra,LED,9,B,1,\r\n")
  var saver = Saver.new("reels.csv")
  saver.keep_up(swapped())
  expect saver.problem is none
  expect Fs.files["reels.csv"] == after.replace("50", "40") + "extra,LED,9,B,1,\r\n"
}

test "a file that no longer agrees with the line is left alone, until it's mended" {
  run_as_written()
  (edited, problem) = each(
    (header + "old,CAP,50,A,1,\r\n", "reel new is no longer listed"),
    (
      after.replace("new", "other") + "new,RES,50,,,\r\n",
      "another reel is already in slot A-1, on line 5",
    ),
  )
  write(edited)
  var saver = Saver.new("reels.csv")
  saver.keep_up(swapped())
  expect saver.problem == problem and Fs.files["reels.csv"] == edited

  write(before)
  saver.save(swapped())
  expect saver.problem is none and Fs.files["reels.csv"] == after
}

test "a file that has gone, or isn't text, isn't replaced" {
  run_as_written()
  var saver = Saver.new("reels.csv")
  saver.save(swapped())
  expect saver.problem == "the file has gone" and not Fs.files.has("reels.csv")

  Fs.files["reels.csv"] = [0xff]
  saver.save(swapped())
  expect saver.problem == "the file isn't UTF-8" and Fs.files["reels.csv"] == [0xff]
}

test "a move that couldn't be saved goes with the next one, and isn't tried at every key" {
  run_as_written()
  var line = sheets.read_reels(before), saver = Saver.new("reels.csv")
  slot = slot_named(line, "A-1")
  line.unmount(slot)
  saver.keep_up(line)
  expect saver.unsaved_moves(line) == ["old is on the shelf"]

  write(before)
  saver.keep_up(line)
  expect saver.problem is not none and Fs.files["reels.csv"] == before

  line.mount(slot, reel_named(line, "new"))
  saver.keep_up(line)
  expect saver.problem is none and saver.unsaved_moves(line).is_empty()
  expect Fs.files["reels.csv"] == after
}

test "a saved move that's changed by hand is reported but not redone, and later ones are saved" {
  run_as_written()
  write(before)
  var line = sheets.read_reels(before), saver = Saver.new("reels.csv")
  slot = slot_named(line, "A-1")
  line.unmount(slot)
  saver.keep_up(line)

  write(header + "old,CAP,50,B,7,\r\nnew,RES,50,,,\r\n")
  line.mount(slot, reel_named(line, "new"))
  saver.keep_up(line)
  expect Fs.files["reels.csv"] == header + "old,CAP,50,B,7,\r\nnew,RES,50,A,1,\r\n"
  expect saver.problem == "the file was changed, and no longer says that old is on the shelf"
  expect saver.unsaved_moves(line) == ["old is on the shelf"]

  // The stores may drop a reel that has come off the line.
  write(header + "new,RES,50,A,1,\r\n")
  saver.save(line)
  expect saver.problem is none

  _ = Fs.files.swap_remove("reels.csv")
  saver.save(line)
  expect saver.problem is not none
  expect saver.unsaved_moves(line) == ["old is on the shelf", "new is in A-1"]
}

test "a move that was saved survives a power cut" {
  write(before)
  var saver = Saver.new("reels.csv")
  simulate(() => saver.keep_up(swapped()))
  Disk.restart(Sim.below(9))
  expect Fs.files["reels.csv"] == after
    or (Fs.files["reels.csv"] == before and saver.problem is not none)
}

test "whatever the disk does, the file is whole, and a move is saved or reported" {
  write(before)
  var saver = Saver.new("reels.csv")
  simulate(() => saver.keep_up(swapped()))
  expect Fs.files["reels.csv"] == after
    or (Fs.files["reels.csv"] == before and saver.problem is not none)
}

test "two terminals that save at the same time lose neither's moves" {
  run_as_written()
  both = header + "r1,CAP,50,A,1,\r\nr2,RES,50,B,1,\r\n"
  write(both)
  _ = tasks.map(["A-1", "B-1"], place => {
    var line = sheets.read_reels(both), saver = Saver.new("reels.csv")
    line.unmount(slot_named(line, place))
    saver.keep_up(line)
  })

  expect Fs.files["reels.csv"] == header + "r1,CAP,50,,,\r\nr2,RES,50,,,\r\n"
}

type Label = first | second | third

type Event =
  // The reel comes off if it's on the line, and otherwise goes in the first empty slot.
  | scan(Label)
  // Someone opens the file in a spreadsheet, and later saves their copy over it.
  | open_copy
  | save_copy

type Events = List<Event> where it.size <= 12

const three_reels = header + "first,CAP,50,A,1,\r\nsecond,CAP,50,A,2,\r\nthird,CAP,50,,,\r\n"

fn whereabouts(line: Line, label: Str) -> Text {
  slot = line.slot_of(reel_named(line, label)) else return "{label} is on the shelf"
  "{label} is in {line.place(slot)}"
}

// The operator is told of each reel that a restart would have in the wrong place, and is only
// alarmed if there's something to enter.
fn check_report(saver: Saver, line: Line) {
  restarted = sheets.read_reels(io.read_text("reels.csv"))
  to_enter = saver.unsaved_moves(line)
  for label in Label.all {
    truth = whereabouts(line, label.name)
    expect whereabouts(restarted, label.name) == truth or to_enter.has(truth)
  }

  expect (saver.problem is none) == to_enter.is_empty()
}

test "whenever others save the file, each scan is either in it or reported" (events: Events) {
  run_as_written()
  write(three_reels)
  var line = sheets.read_reels(three_reels), saver = Saver.new("reels.csv")
  var opened: Text = three_reels
  for event in events {
    match event {
      :open_copy => opened = io.read_text("reels.csv")
      :save_copy => write(opened)
      :scan(label) => {
        reel = reel_named(line, label.name)
        empty = line.slots.by_id.ids().first_where(slot => line.reel_in(slot) is none)
        match (line.slot_of(reel), empty) {
          (some(slot), _) => line.unmount(slot)
          (none, some(slot)) => line.mount(slot, reel)
          (none, none) => continue
        }

        saver.keep_up(line)
        check_report(saver, line)
      }
    }
  }

  saver.save(line)
  check_report(saver, line)
}
