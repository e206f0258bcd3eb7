// The stages that the operator goes through, and the moves between them.
import ./changeover { Changeover }
import ./kit { Kit }
import ./line { Positive }
import ./picker { Picker }
import ./recorder { Recorder }
import ./review { Review }
import ./walk { Walk }

pub type Stage = picking(Picker) | checking(Review) | walking(Walk) | recording(Recorder)

// `scanned` is the part of a label, or of the number of boards, that has arrived so far.
pub data App { stage: Stage, planned_boards: Positive, scanned: Text = "" }

pub fn App.new(take kit: Kit, planned_boards: Positive) -> App {
  App { stage: :picking(Picker.new(kit)), planned_boards }
}

pub fn App.kit(self) -> read Kit {
  match @stage {
    :picking(picker) => picker.kit
    :checking(review) => review.kit
    :walking(walk) => walk.changeover.kit
    :recording(recorder) => recorder.changeover.kit
  }
}

fn App.go_to(edit self, take stage: Stage) { (@stage, @scanned) = (stage, "") }

pub fn App.go_to_picking(edit self) {
  claim identical(@kit(), (old self).kit())

  @go_to(:picking(Picker.new(@kit())))
}

pub fn App.go_to_checking(edit self) {
  claim never panics
  claim identical(@kit(), (old self).kit())

  @go_to(:checking(Review.new(@kit())))
}

pub fn App.go_to_walking(edit self) {
  proved require @stage is :checking(review) and review.obstacles.is_empty()

  claim never panics
  claim identical(@kit(), (old self).kit())

  changeover = Changeover.start(@kit()) else panic("only a kit with no obstacles can be started")
  @go_to(:walking(Walk.new(changeover)))
}

pub fn App.is_finished(self) -> Bool { @stage is :walking(walk) and walk.changeover.is_finished() }

pub fn App.go_to_recording(edit self) {
  proved require @is_finished()

  claim never panics
  claim identical(@kit(), (old self).kit())

  :walking(walk) = @stage else panic("only a walk can be finished")
  @go_to(:recording(Recorder.new(walk.changeover, @planned_boards)))
}

pub fn App.cancel_recording(edit self) {
  proved require @stage is :recording(_)

  claim identical(@kit(), (old self).kit()) and @is_finished()

  :recording(recorder) = @stage else panic("the run is being recorded")
  @go_to(:walking(Walk.new(recorder.changeover)))
}
