// What the screen says in answer to the operator's last action.
import idmap { Id }
import ./kit { Kit }
import ./line { Reel, Slot }

pub type Tone = good | warning | refusal
pub data Notice { tone: Tone, text: Text }

pub fn refusal(take text: Text) -> Notice { Notice { tone: :refusal, text } }

pub fn for_repeat(label: Str) -> Notice { refusal("Ignored {label} as a repeat.") }

// Confirms that a reel is meant for a slot, with a warning if it's too short for the run, even with
// the slot's standbys.
pub fn for_reel(kit: Kit, slot: Id<Slot>, reel: Id<Reel>, done: Str) -> Notice {
  claim (result.tone is :warning) == kit.lacks_parts(slot, reel)

  lacking = kit.shortfall(slot, reel) else return Notice { tone: :good, text: "{done}." }
  Notice { tone: :warning, text: "{done}, but it's {lacking.with_commas()} short for the run." }
}

// Says what became of the slots that were still to pick, after trying to pick them all at once.
pub fn for_the_rest(kit: Kit, slots: [Id<Slot>]) -> Notice {
  claim (result.tone is :warning)
    == any slot in slots { kit.reel_for(slot) is none or kit.needs_warning(slot) }

  if slots.is_empty() {
    return Notice { tone: :good, text: "There's nothing to pick." }
  }

  left = slots.count(slot => kit.reel_for(slot) is none)
  short = slots.count(slot => kit.is_short(slot))
  var text = "Picked {(slots.size - left).with_noun("reel")}"
  if short > 0 {
    text += ", but {short.with_noun("is", "are")} short for the run"
  }

  text += ". {left.with_noun("slot is", "slots are")} still to pick."
  Notice { tone: if short > 0 or left > 0 { :warning } else { :good }, text }
}
