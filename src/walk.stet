// The third stage, in which the operator follows the order and scans each step.
import idmap { Id }
import ./changeover { Changeover }
import ./file_check { Verdict }
import ./line { Slot }
import ./lists { is_distinct }
import ./notice { Notice }
import ./order { Step }
import ./route { route }
import ./splices { Splice, is_due, splices }

pub type Walk {
  pub readonly changeover: Changeover,
  // This includes shared feeders, which have no step that could warn of them.
  pub readonly short_slots: List<Id<Slot>>,
  pub readonly splices: List<Splice>,
  pub selected: Size = 0,
  pub selected_splice: Size = 0,
  // The part of a label that has arrived so far.
  pub scanned: Text = "",
  pub readonly notice: Notice? = none,
  // It's none until the last step is done and the reels file has been checked. Each visit to the
  // finished screen has a new Walk, and so a new check.
  pub verdict: Verdict? = none,
}
  // From the first step to the last, the warning takes in every short slot and no other.
  claim is_distinct(@short_slots) and every slot: Id<Slot> {
    @short_slots.has(slot) == @changeover.kit.needs_warning(slot)
  }

  // The splices that were worked out at the start are still the right ones at the end.
  claim every splice: Splice { @splices.has(splice) == is_due(@changeover.kit, splice) }

pub fn Walk.new(take changeover: Changeover) -> Walk {
  short_slots = route(changeover.kit).filter(slot => changeover.kit.is_short(slot))
  Walk { splices: splices(changeover.kit), changeover, short_slots }
}

pub fn Walk.shows_splices(self) -> Bool { @changeover.is_finished() and not @splices.is_empty() }

pub fn Walk.scan(edit self, label: Str, now: Duration) {
  spec is_repeat = (old @changeover).kit.history.is_repeat(label, now)

  claim never panics

  // One scan ticks off one step, and only if it's that step's reel and isn't a repeat.
  claim match (old @changeover).next_step() {
    some(step) if (old @changeover).kit.line.label(step.reel) == label and not is_repeat =>
      @changeover.done == old @changeover.done + 1
    else => identical(@changeover, old @changeover)
  }

  @notice = match @changeover.scan(label, now) {
    :ticked(step) => @confirmation(step)
    :repeat => notice.for_repeat(label)
    :wrong_label => notice.refusal(@mistake(label))
  }

  @selected = @changeover.done
}

// It's inline so that the proof of `scan` knows that the step has just been done.
inline fn Walk.confirmation(self, step: Step) -> Notice {
  line = @changeover.kit.line
  label = line.label(step.reel)
  place = line.place(step.slot)
  match step.action {
    :take_off => Notice { tone: :good, text: "Took {label} off {place}." }
    :load => notice.for_reel(@changeover.kit, step.slot, step.reel, "Loaded {label} in {place}")
  }
}

// Says what's wrong with a label that isn't a repeat, but didn't tick off a step.
fn Walk.mistake(self, label: Str) -> Text {
  kit = @changeover.kit
  step = @changeover.next_step() else return "The changeover is finished."
  wanted = kit.line.label(step.reel)
  reel = kit.line.reels.find(label) else return "There's no reel {label}. Scan {wanted}."
  if kit.stays(reel) {
    return "{label} is in its place, so leave it there. Scan {wanted}."
  }

  "Wrong reel: that's {label}. Scan {wanted}."
}
