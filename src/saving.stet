// Keeps the reels file up to date, so that a restart or the next changeover sees the real line.
import idmap { Id }
import io
import ./line { Line, Reel }
import ./listing { Missing, describe_move, describe_unlisted, lost_scans }
import ./sheets { InvalidSheet }

// How long a save waits for another terminal's.
pub const busy_wait = 2s

// `has_every_scan` says whether the file is up to date, and `problem` says why it isn't.
pub type Saver {
  pub readonly path: Path,
  // How many of the line's `moves` it has tried to save.
  tried_count: Size = 0,
  // The moves that the last try didn't write. The next one tries them again.
  unwritten: Missing? = none,
  // The moves that the file didn't have when it was last read. Someone may have saved an older copy
  // over it, but that looks just like a correction by hand, so they're reported and not redone.
  lost: Missing? = none,
}

pub fn Saver.new(take path: Path) -> Saver { Saver { path } }

// Every scan has been saved, and none was missing when the file was last read.
pub spec fn Saver.has_every_scan(self, line: Line) -> Bool {
  @tried_count == line.moves.size and @unwritten is none and @lost is none
}

pub fn Saver.problem(self) -> Text? { @unwritten?.reason else @lost?.reason }

// Saves if a reel has moved since the last try. The line is idle and mustn't wait for a full disk,
// so a failure is only recorded, and the next save makes up for it.
pub fn Saver.keep_up(edit self, line: Line) {
  if line.moves.size > @tried_count { @save(line) }
}

fn reels_in(missing: Missing?) -> [Id<Reel>] {
  if missing is some(moves) { moves.reels } else { [] }
}

fn Saver.due_moves(self, line: Line) -> List<Id<Reel>> {
  reels_in(@unwritten) + line.moves[@tried_count..]
}

// Saves the moves that are due, and checks that the file still has the earlier ones.
pub fn Saver.save(edit self, line: Line) {
  // No move is skipped. Each stays due until it's written to its reel's row, unless the reel is on
  // the shelf and has no row. Any that's still due is reported.
  spec due = reels_in(old @unwritten) + line.moves[old @tried_count..]
  claim before sheets.with_moves(_, _, written) { written == due }
  claim due.is_empty()
    or (last write_moves returned attempt and every reel in due {
      reels_in(@unwritten).has(reel)
        or if attempt.unlisted.has(reel) {
          line.slot_of(reel) is none
        } else {
          io.update returned _
        }
    })

  claim @tried_count == line.moves.size
  claim (@problem() is none) == @has_every_scan(line)

  @unwritten = write_due_moves(@path, line, @due_moves(line))
  @tried_count = line.moves.size
  if not line.moves.is_empty() { _ = @read_back(line) }
}

// Returns the moves that have to be tried again.
fn write_due_moves(path: Path, line: Line, due: [Id<Reel>]) -> Missing? {
  if due.is_empty() { return none }

  attempt = write_moves(path, line, due)

  // A reel with no row is in no slot as far as the file goes, which is right for one on the shelf.
  reels = due.filter(reel => {
    if attempt.unlisted.has(reel) {
      line.slot_of(reel) is not none
    } else {
      attempt.failure is not none
    }
  })

  first = try reels.first()
  Missing { reels, reason: attempt.failure else describe_unlisted(line, first) }
}

// The reels that were found to have no row, and why nothing was written, if the save failed.
data Attempt { unlisted: Set<Id<Reel>>, failure: Text? }

// This reads the file again, since the stores may have changed a quantity, or added or deleted a
// reel, in the meantime.
fn write_moves(path: Path, line: Line, moved: [Id<Reel>]) -> Attempt {
  var unlisted = Set<Id<Reel>>()
  io.update(path, wait: busy_wait, contents => {
    revision = sheets.with_moves(text_of(contents), line, moved)
    unlisted = revision.unlisted
    revision.text().into_bytes()
  }) catch e {
    return Attempt { unlisted, failure: "{e}" }
  }

  Attempt { unlisted, failure: none }
}

pub fn text_of(contents: [u8]?) -> Str {
  (contents else fail InvalidSheet { message: "the file has gone" }).utf8()
    else fail InvalidSheet { message: "the file isn't UTF-8" }
}

// What a file that has every scan holds, or else why it isn't known to have them.
pub type Reading = complete(Text) | doubtful(Text)

// Reads the file, and notes the scans that it has lost. If it can't be read, that may be any.
fn Saver.read_back(edit self, line: Line) -> Reading {
  text = {
    contents = io.read_text(@path)
    @lost = if line.moves.is_empty() { none } else { lost_scans(contents, line) }
    contents
  } catch e {
    if not line.moves.is_empty() { @lost = Missing { reels: line.moves, reason: "{e}" } }
    return :doubtful("{e}")
  }

  if @problem() is some(reason) { :doubtful(reason) } else { :complete(text) }
}

// Reads the file without saving anything first. A scan may have been lost, or entered again by
// hand, since the last save.
pub fn Saver.read(edit self, line: Line) -> Reading {
  claim if result is :complete(_) { @has_every_scan(line) }

  if @due_moves(line).is_empty() { @read_back(line) } else { :doubtful("a scan isn't saved") }
}

// Describes each move that the file may not have, so that it can be entered by hand.
pub fn Saver.unsaved_moves(self, line: Line) -> List<Text> {
  Set.of(reels_in(@lost) + @due_moves(line)).map(reel => describe_move(line, reel))
}
