// The stages that the operator goes through, and the moves between them.
import ./changeover { Changeover }
import ./kit { Kit }
import ./picker { Picker }
import ./review { Review }
import ./walk { Walk }

pub type Stage = picking(Picker) | checking(Review) | walking(Walk)

// `scanned` is the part of a label that has arrived so far.
pub data App { stage: Stage, scanned: Text = "" }

pub fn App.new(take kit: Kit) -> App { App { stage: :picking(Picker.new(kit)) } }

pub fn App.kit(self) -> read Kit {
  match @stage {
    :picking(picker) => picker.kit
    :checking(review) => review.kit
    :walking(walk) => walk.changeover.kit
  }
}

pub fn App.go_to_picking(edit self) {
  claim identical(@kit(), (old self).kit())

  self = App.new(@kit())
}

pub fn App.go_to_checking(edit self) {
  claim never panics
  claim identical(@kit(), (old self).kit())

  self = App { stage: :checking(Review.new(@kit())) }
}

pub fn App.go_to_walking(edit self) {
  proved require @stage is :checking(review) and review.obstacles.is_empty()

  claim never panics
  claim identical(@kit(), (old self).kit())

  changeover = Changeover.start(@kit()) else panic("only a kit with no obstacles can be started")
  self = App { stage: :walking(Walk.new(changeover)) }
}
