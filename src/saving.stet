// Keeps the reels file up to date, so that a restart or the next changeover sees the real line.
import idmap { Id }
import io
import ./changeover { Changeover }
import ./line { Line, Reel }
import ./listing { Verdict, difference, difference_from_known }
import ./recording { Recording }
import ./sheets { InvalidSheet }

// How long a save waits for another terminal's.
const busy_wait = 2s

pub type RunState =
  | unrecorded
  // The save failed so late that the file may have been replaced all the same.
  | in_doubt(Recording)
  | recorded(Recording)

// The counts are positions in the line's `moves`.
pub type Saver {
  path: Path,
  saved_count: Size = 0,
  tried_count: Size = 0,
  // The reels that have moved, but that the file had somewhere else when it was last read.
  misplaced: List<Id<Reel>> = [],
  // Why the file may not have every move.
  pub readonly problem: Text? = none,
  pub readonly run: RunState = :unrecorded,
}

pub fn Saver.new(take path: Path) -> Saver { Saver { path } }

// Saves if a reel has moved since the last try. The line is idle and mustn't wait for a full disk,
// so a failure is only recorded, and the next save makes up for it.
pub fn Saver.keep_up(edit self, line: Line) {
  if line.moves.size > @tried_count { @save(line) }
}

// Saves the moves that are due, and checks that the file still has the earlier ones.
pub fn Saver.save(edit self, line: Line) {
  // No move is skipped. Each stays due until a save that has it succeeds, and a failure is
  // reported.
  claim before sheets.with_moves(_, _, written) { written == line.moves[old @saved_count..] }
  claim if @saved_count != old @saved_count { io.update returned _ }
  claim @saved_count == line.moves.size
    or (@saved_count == old @saved_count and @problem is not none)

  @problem = none
  @write_due_moves(line)
  @read_back(line)
}

// This reads the file again, since the stores may have changed a quantity or added a reel in the
// meantime.
fn Saver.write_due_moves(edit self, line: Line) {
  moved = line.moves[@saved_count..]
  if moved.is_empty() { return }

  @tried_count = line.moves.size
  io.update(@path, wait: busy_wait, contents => {
    sheets.with_moves(text_of(contents), line, moved).into_bytes()
  }) catch e {
    @problem = "{e}"
    return
  }

  @saved_count = line.moves.size
}

fn text_of(contents: [u8]?) -> Str {
  (contents else fail InvalidSheet { message: "the file has gone" }).utf8()
    else fail InvalidSheet { message: "the file isn't UTF-8" }
}

// Someone may have saved an older copy over the file. That looks just like a correction by hand, so
// it's reported and not undone.
fn Saver.read_back(edit self, line: Line) {
  if line.moves.is_empty() { return }

  @misplaced = misplaced_in(io.read_text(@path), line) catch e {
    (@misplaced, @problem) = (line.moves, @problem else "{e}")
    return
  }

  if @problem is none and @misplaced.first() is some(reel) { @problem = describe_loss(line, reel) }
}

fn misplaced_in(text: Str, line: Line) -> List<Id<Reel>> {
  listed = sheets.read_places(text, line)
  line.moves.filter(reel => listed.get(line.label(reel)) != line.place_of(reel))
}

fn describe_loss(line: Line, reel: Id<Reel>) -> Text {
  "the file was changed, and no longer says that {describe_move(line, reel)}"
}

// Describes each move that the file may not have, so that it can be entered by hand.
pub fn Saver.unsaved_moves(self, line: Line) -> List<Text> {
  Set.of(@misplaced + line.moves[@saved_count..]).map(reel => describe_move(line, reel))
}

fn describe_move(line: Line, reel: Id<Reel>) -> Text {
  match line.place_of(reel) {
    some(place) => "{line.label(reel)} is in {place}"
    none => "{line.label(reel)} is on the shelf"
  }
}

// Finds out whether the file, as it is now, agrees with a finished changeover.
pub fn Saver.check(edit self, changeover: Changeover) -> Verdict {
  require changeover.is_finished()

  claim never uses files except [files.read]
  claim if result is not :unknown(_) {
    @problem is none and @saved_count == changeover.kit.line.moves.size
  }

  line = changeover.kit.line
  if @saved_count != line.moves.size { return :unknown("a scan isn't saved") }

  // A scan may have been lost, or entered again by hand, since the last save.
  @problem = none
  @read_back(line)
  if @problem is some(problem) { return :unknown(problem) }

  listed = sheets.read_reels(io.read_text(@path)) catch e { return :unknown("{e}") }
  listing.verdict(listed, changeover)
}

// Saves all of the recording or none of it. Returns none once the file has a recording, and
// otherwise what went wrong.
pub fn Saver.record(edit self, line: Line, recording: Recording) -> Text? {
  claim (result is none) == (@run is :recorded(_))

  // A run is only written while it's known not to be in the file, and every scan has been saved.
  claim if old @run is :recorded(_) { io.update never called }
  claim Saver.write_run.calls.size <= 1
  claim before Saver.write_run(saver, _, _) {
    saver.run is :unrecorded and saver.problem is none and saver.saved_count == line.moves.size
  }

  var problem = @settle_doubt(line)
  if @run is :unrecorded {
    @save(line)
    problem = @problem else @write_run(line, recording)
  }

  if @run is :recorded(_) { none } else { problem }
}

fn Saver.write_run(edit self, line: Line, recording: Recording) -> Text? {
  var is_handed_over = false
  io.update(@path, wait: busy_wait, contents => {
    is_handed_over = false  // This runs again if the file changes meanwhile.
    updated = recorded_in(text_of(contents), line, recording)
    is_handed_over = true
    updated.into_bytes()
  }) catch e {
    if is_handed_over { @run = :in_doubt(recording) }
    return @settle_doubt(line) else "{e}"
  }

  @run = :recorded(recording)
  none
}

// The scans are checked again here, since someone may have saved the file just after they were.
fn recorded_in(text: Str, line: Line, recording: Recording) -> Text {
  if misplaced_in(text, line).first() is some(reel) {
    fail InvalidSheet { message: describe_loss(line, reel) }
  }

  if difference_from_start(sheets.read_reels(text), line, recording) is some(message) {
    fail InvalidSheet { message }
  }

  sheets.with_run(text, line, recording.changes())
}

// Finds out whether the file has a recording that's in doubt. If it still can't tell, it says why.
pub fn Saver.settle_doubt(edit self, line: Line) -> Text? {
  claim (result is not none) == (@run is :in_doubt(_))

  :in_doubt(recording) = copy @run else return none
  listed = sheets.read_reels(io.read_text(@path)) catch e { return "{e}" }
  changed = difference_from_start(listed, line, recording) else {
    @run = :unrecorded
    return none
  }

  is_saved = recording.changes().all(change => {
    difference(listed, line, change.reel, change.quantity, change.place(line)) is none
  })

  if not is_saved { return changed }

  io.sync_parent(@path) catch e { return "{e}" }
  @run = :recorded(recording)
  none
}

// Describes a reel that the recording changes, and that isn't listed as the program knows it.
fn difference_from_start(listed: Line, line: Line, recording: Recording) -> Text? {
  for change in recording.changes() {
    found = difference_from_known(listed, line, change.reel)
    if found is not none { return found }
  }

  none
}
