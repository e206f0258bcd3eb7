// The last stage, after the run, in which the operator says how many boards were built, and sees
// what that would change.
import ./changeover { Changeover }
import ./line { Positive }
import ./names { trimmed }
import ./notice { Notice }
import ./recording { Recording }

// The warnings come first, so that a long list can't hide them.
pub data Preview { recording: Recording, rows: List<Text>, warning_count: Size }

pub type Recorder {
  pub readonly changeover: Changeover,
  pub readonly planned_boards: Positive,
  pub typed_boards: Text = "",
  // It's none until the number of boards has been entered.
  pub readonly preview: Preview? = none,
  pub readonly notice: Notice? = none,
  is_confirmed: Bool = false,
}
  // Nothing is recorded until every step has been scanned.
  claim @changeover.done == @changeover.steps.size

pub fn Recorder.new(take changeover: Changeover, planned_boards: Positive) -> Recorder {
  proved require changeover.done == changeover.steps.size

  Recorder { changeover, planned_boards }
}

fn parse_boards(text: Str) -> Positive? { Positive.of(try text.to_int()) }

// If nothing was typed, this takes the planned number.
pub fn Recorder.enter_boards(edit self, typed: Str) {
  entered = trimmed(typed)
  boards = (if entered.is_empty() { some(@planned_boards) } else { parse_boards(entered) })
    else return @refuse("{entered} isn't a number of boards. Type a whole number, 1 or more.")
  recording = Recording.of(@changeover, boards)
    else return @refuse("{entered} boards would take too many parts to count.")

  warnings = recording.warnings(@changeover.kit.line)
  rows = warnings + recording.describe_changes(@changeover.kit.line)
  (@preview, @notice) = (Preview { recording, rows, warning_count: warnings.size }, none)
}

pub fn Recorder.confirm(edit self) {
  proved require @preview is not none

  @is_confirmed = true
}

// Returns the recording that was previewed, once for each time that it's confirmed.
pub fn Recorder.take_confirmed(edit self) -> Recording? {
  if replace(edit @is_confirmed, false) { @preview?.recording } else { none }
}

pub fn Recorder.refuse(edit self, take reason: Text) { @notice = notice.refusal(reason) }
