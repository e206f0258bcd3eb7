// The stages that the operator goes through, and the moves between them.
import ./changeover { Changeover }
import ./kit { Kit }
import ./line { Positive }
import ./picker { Picker }
import ./recorder { Recorder }
import ./review { Review }
import ./walk { Walk }

pub type Stage = picking(Picker) | checking(Review) | walking(Walk) | recording(Recorder)

pub data App { stage: Stage, planned_boards: Positive }

pub fn App.new(take kit: Kit, planned_boards: Positive) -> App {
  App { stage: :picking(Picker.new(kit)), planned_boards }
}

pub fn App.kit(self) -> read Kit {
  match @stage {
    :picking(picker) => picker.kit
    :checking(review) => review.kit
    :walking(walk) => walk.changeover.kit
    :recording(recorder) => recorder.changeover.kit
  }
}

pub fn App.go_to_picking(edit self) {
  claim identical(@kit(), (old self).kit())

  @stage = :picking(Picker.new(@kit()))
}

pub fn App.go_to_checking(edit self) {
  claim never panics
  claim identical(@kit(), (old self).kit())

  @stage = :checking(Review.new(@kit()))
}

pub fn App.go_to_walking(edit self) {
  proved require @stage is :checking(review) and review.obstacles.is_empty()

  claim never panics
  claim identical(@kit(), (old self).kit())

  changeover = Changeover.start(@kit()) else panic("only a kit with no obstacles can be started")
  @stage = :walking(Walk.new(changeover))
}

pub fn App.is_finished(self) -> Bool { @stage is :walking(walk) and walk.changeover.is_finished() }

pub fn App.go_to_recording(edit self) {
  proved require @is_finished()

  claim never panics
  claim identical(@kit(), (old self).kit())

  :walking(walk) = @stage else panic("only a walk can be finished")
  @stage = :recording(Recorder.new(walk.changeover, @planned_boards))
}

pub fn App.cancel_recording(edit self) {
  proved require @stage is :recording(_)

  claim identical(@kit(), (old self).kit()) and @is_finished()

  :recording(recorder) = @stage else panic("the run is being recorded")
  @stage = :walking(Walk.new(recorder.changeover))
}
