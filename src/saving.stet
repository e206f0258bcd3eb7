// Keeps the reels file up to date, so that a restart or the next changeover sees the real line.
import idmap { Id }
import io
import ./line { Line, Reel }
import ./sheets { InvalidSheet }

// The counts are positions in the line's `moves`.
pub type Saver {
  path: Path,
  saved_count: Size = 0,
  tried_count: Size = 0,
  // The reels that have moved, but that the file had somewhere else when it was last read.
  misplaced: List<Id<Reel>> = [],
  // Why the file may not have every move.
  pub readonly problem: Text? = none,
}

pub fn Saver.new(take path: Path) -> Saver { Saver { path } }

// Saves if a reel has moved since the last try. The line is idle and mustn't wait for a full disk,
// so a failure is only recorded, and the next save makes up for it.
pub fn Saver.keep_up(edit self, line: Line) {
  if line.moves.size > @tried_count { @save(line) }
}

// Saves the moves that are due, and checks that the file still has the earlier ones.
pub fn Saver.save(edit self, line: Line) {
  // No move is skipped. Each stays due until a save that has it succeeds, and a failure is
  // reported.
  claim before sheets.with_moves(_, _, written) { written == line.moves[old @saved_count..] }
  claim if @saved_count != old @saved_count { io.update returned _ }
  claim @saved_count == line.moves.size
    or (@saved_count == old @saved_count and @problem is not none)

  @problem = none
  @write_due_moves(line)
  if not line.moves.is_empty() { @read_back(line) }
}

// This reads the file again, since the stores may have changed a quantity or added a reel in the
// meantime.
fn Saver.write_due_moves(edit self, line: Line) {
  moved = line.moves[@saved_count..]
  if moved.is_empty() { return }

  @tried_count = line.moves.size
  io.update(@path, wait: 2s, contents => {
    text = (contents else fail InvalidSheet { message: "the file has gone" }).utf8()
      else fail InvalidSheet { message: "the file isn't UTF-8" }
    sheets.with_moves(text, line, moved).into_bytes()
  }) catch e {
    @problem = "{e}"
    return
  }

  @saved_count = line.moves.size
}

// Someone may have saved an older copy over the file. That looks just like a correction by hand, so
// it's reported and not undone.
fn Saver.read_back(edit self, line: Line) {
  listed = sheets.read_places(io.read_text(@path), line) catch e {
    (@misplaced, @problem) = (line.moves, @problem else "{e}")
    return
  }

  @misplaced = line.moves.filter(reel => listed.get(line.label(reel)) != line.place_of(reel))
  if @problem is none and @misplaced.first() is some(reel) {
    @problem = "the file was changed, and no longer says that {describe_move(line, reel)}"
  }
}

// Describes each move that the file may not have, so that it can be entered by hand.
pub fn Saver.unsaved_moves(self, line: Line) -> List<Text> {
  Set.of(@misplaced + line.moves[@saved_count..]).map(reel => describe_move(line, reel))
}

fn describe_move(line: Line, reel: Id<Reel>) -> Text {
  match line.place_of(reel) {
    some(place) => "{line.label(reel)} is in {place}"
    none => "{line.label(reel)} is on the shelf"
  }
}
