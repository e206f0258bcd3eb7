// Keeps the reels file up to date, so that a restart or the next changeover sees the real line.
import idmap { Id }
import io
import ./changeover { Changeover }
import ./line { Line, Reel }
import ./listing { Verdict, describe_loss, describe_move, describe_unlisted, misplaced_in }
import ./sheets { InvalidSheet }

// How long a save waits for another terminal's.
pub const busy_wait = 2s

pub type Saver {
  pub readonly path: Path,
  // How many of the line's `moves` it has tried to save, and those that it has to try again.
  tried_count: Size = 0,
  unsaved: List<Id<Reel>> = [],
  // The reels that have moved, but that the file had somewhere else when it was last read.
  misplaced: List<Id<Reel>> = [],
  // Why the file may not have every move.
  pub readonly problem: Text? = none,
}

pub fn Saver.new(take path: Path) -> Saver { Saver { path } }

// Saves if a reel has moved since the last try. The line is idle and mustn't wait for a full disk,
// so a failure is only recorded, and the next save makes up for it.
pub fn Saver.keep_up(edit self, line: Line) {
  if line.moves.size > @tried_count { @save(line) }
}

fn Saver.due_moves(self, line: Line) -> List<Id<Reel>> { @unsaved + line.moves[@tried_count..] }

// Saves the moves that are due, and checks that the file still has the earlier ones.
pub fn Saver.save(edit self, line: Line) {
  // No move is skipped. Each stays due until it's written to its reel's row, unless the reel is on
  // the shelf and has no row. Any that's still due is reported.
  spec due = old @unsaved + line.moves[old @tried_count..]
  claim before sheets.with_moves(_, _, written) { written == due }
  claim due.is_empty()
    or (last write_moves returned attempt and every reel in due {
      @unsaved.has(reel)
        or if attempt.unlisted.has(reel) {
          line.slot_of(reel) is none
        } else {
          io.update returned _
        }
    })

  claim @tried_count == line.moves.size and (@unsaved.is_empty() or @problem is not none)

  @problem = none
  @write_due_moves(line)
  @read_back(line)
}

fn Saver.write_due_moves(edit self, line: Line) {
  due = @due_moves(line)
  if due.is_empty() { return }

  @tried_count = line.moves.size
  attempt = write_moves(@path, line, due)

  // A reel with no row is in no slot as far as the file goes, which is right for one on the shelf.
  @unsaved = due.filter(reel => {
    if attempt.unlisted.has(reel) {
      line.slot_of(reel) is not none
    } else {
      attempt.failure is not none
    }
  })

  if @unsaved.first() is some(reel) {
    @problem = attempt.failure else describe_unlisted(line, reel)
  }
}

// The reels that were found to have no row, and why nothing was written, if the save failed.
data Attempt { unlisted: Set<Id<Reel>>, failure: Text? }

// This reads the file again, since the stores may have changed a quantity, or added or deleted a
// reel, in the meantime.
fn write_moves(path: Path, line: Line, moved: [Id<Reel>]) -> Attempt {
  var unlisted = Set<Id<Reel>>()
  io.update(path, wait: busy_wait, contents => {
    text = text_of(contents)
    unlisted = sheets.unlisted(text, line, moved)
    sheets.with_moves(text, line, moved).into_bytes()
  }) catch e {
    return Attempt { unlisted, failure: "{e}" }
  }

  Attempt { unlisted, failure: none }
}

pub fn text_of(contents: [u8]?) -> Str {
  (contents else fail InvalidSheet { message: "the file has gone" }).utf8()
    else fail InvalidSheet { message: "the file isn't UTF-8" }
}

// Someone may have saved an older copy over the file. That looks just like a correction by hand, so
// it's reported and not undone.
fn Saver.read_back(edit self, line: Line) {
  if line.moves.is_empty() { return }

  @misplaced = misplaced_in(io.read_text(@path), line) catch e {
    (@misplaced, @problem) = (line.moves, @problem else "{e}")
    return
  }

  if @problem is none and @misplaced.first() is some(reel) { @problem = describe_loss(line, reel) }
}

// Describes each move that the file may not have, so that it can be entered by hand.
pub fn Saver.unsaved_moves(self, line: Line) -> List<Text> {
  Set.of(@misplaced + @due_moves(line)).map(reel => describe_move(line, reel))
}

// Every scan has been saved, and none was missing when the file was last read.
pub spec fn Saver.has_saved_all(self, line: Line) -> Bool {
  @tried_count == line.moves.size and @unsaved.is_empty() and @problem is none
}

// Finds out whether the file, as it is now, agrees with a finished changeover.
pub fn Saver.check(edit self, changeover: Changeover) -> Verdict {
  require changeover.is_finished()

  claim never uses files except [files.read]
  claim if result is not :unknown(_) {
    @has_saved_all(changeover.kit.line) and listing.verdict returned result
  }

  line = changeover.kit.line
  if not @due_moves(line).is_empty() { return :unknown("a scan isn't saved") }

  // A scan may have been lost, or entered again by hand, since the last save.
  @problem = none
  @read_back(line)
  if @problem is some(problem) { return :unknown(problem) }

  listed = sheets.read_reels(io.read_text(@path)) catch e { return :unknown("{e}") }
  listing.verdict(listed, changeover)
}
