// Writes a run's recording to the reels file: all of it, once, or none.
import io
import ./line { Line }
import ./listing { difference, difference_from_known, lost_scans }
import ./recording { Recording }
import ./saving { Saver, busy_wait, text_of }
import ./sheets { InvalidSheet }

pub type RunState =
  | unrecorded
  // The save failed so late that the file may have been replaced all the same.
  | in_doubt(Recording)
  | recorded(Recording)

pub type RunSaver { pub readonly state: RunState = :unrecorded }

pub fn RunSaver.new() -> RunSaver { RunSaver {} }

// Saves all of the recording or none of it. Returns none once the file has a recording, and
// otherwise what went wrong.
pub fn RunSaver.record(edit self, edit saver: Saver, line: Line, recording: Recording) -> Text? {
  claim (result is none) == (@state is :recorded(_))

  // A run is only written while it's known not to be in the file, and every scan has been saved.
  claim if old @state is :recorded(_) { io.update never called }
  claim RunSaver.write_run.calls.size <= 1
  claim before RunSaver.write_run(run, scans, _, _) {
    run.state is :unrecorded and scans.has_every_scan(line)
  }

  var problem = @settle_doubt(saver.path, line)
  if @state is :unrecorded {
    saver.save(line)
    problem = saver.problem() else @write_run(saver, line, recording)
  }

  if @state is :recorded(_) { none } else { problem }
}

fn RunSaver.write_run(edit self, saver: Saver, line: Line, recording: Recording) -> Text? {
  var is_handed_over = false
  io.update(saver.path, wait: busy_wait, contents => {
    is_handed_over = false  // This runs again if the file changes meanwhile.
    updated = recorded_in(text_of(contents), line, recording)
    is_handed_over = true
    updated.into_bytes()
  }) catch e {
    if is_handed_over { @state = :in_doubt(recording) }
    return @settle_doubt(saver.path, line) else "{e}"
  }

  @state = :recorded(recording)
  none
}

// The scans are checked again here, since someone may have saved the file just after they were.
fn recorded_in(text: Str, line: Line, recording: Recording) -> Text {
  if lost_scans(text, line) is some(lost) { fail InvalidSheet { message: lost.reason } }
  if difference_from_start(sheets.read_reels(text), line, recording) is some(message) {
    fail InvalidSheet { message }
  }

  sheets.with_run(text, line, recording.changes()).text()
}

// Finds out whether the file has a recording that's in doubt. If it still can't tell, it says why.
pub fn RunSaver.settle_doubt(edit self, path: Path, line: Line) -> Text? {
  claim (result is not none) == (@state is :in_doubt(_))

  :in_doubt(recording) = copy @state else return none
  listed = sheets.read_reels(io.read_text(path)) catch e { return "{e}" }
  changed = difference_from_start(listed, line, recording) else {
    @state = :unrecorded
    return none
  }

  is_saved = recording.changes().all(change => {
    difference(listed, line, change.reel, change.quantity, change.place(line)) is none
  })

  if not is_saved { return changed }

  io.sync_parent(path) catch e { return "{e}" }
  @state = :recorded(recording)
  none
}

// Describes a reel that the recording changes, and that isn't listed as the program knows it.
fn difference_from_start(listed: Line, line: Line, recording: Recording) -> Text? {
  for change in recording.changes() {
    found = difference_from_known(listed, line, change.reel)
    if found is not none { return found }
  }

  none
}
