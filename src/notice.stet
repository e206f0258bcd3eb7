// What the screen says in answer to the operator's last action.
import idmap { Id }
import ./kit { Kit }
import ./line { Reel, Slot }

pub type Tone = good | warning | refusal
pub data Notice { tone: Tone, text: Text }

pub fn refusal(take text: Text) -> Notice { Notice { tone: :refusal, text } }

// Confirms that a reel is meant for a slot, with a warning if it's too short for the run, even with
// the slot's standbys.
pub fn for_reel(kit: Kit, slot: Id<Slot>, reel: Id<Reel>, done: Str) -> Notice {
  claim (result.tone is :warning) == kit.lacks_parts(slot, reel)

  lacking = kit.shortfall(slot, reel) else return Notice { tone: :good, text: "{done}." }
  Notice { tone: :warning, text: "{done}, but it's {lacking.with_commas()} short for the run." }
}

// Says how many reels were picked at once, how many of those are short, and how many slots are
// left.
pub fn for_the_rest(picked: Size, short: Size, left: Size) -> Notice {
  if picked == 0 and left == 0 {
    return Notice { tone: :good, text: "There's nothing to pick." }
  }

  var text = "Picked {picked.with_noun("reel")}"
  if short > 0 {
    text += ", but {short.with_noun("is", "are")} short for the run"
  }

  text += ". {left.with_noun("slot is", "slots are")} still to pick."
  Notice { tone: if short > 0 or left > 0 { :warning } else { :good }, text }
}
