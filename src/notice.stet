// What the screen says in answer to the operator's last action.
import idmap { Id }
import ./kit { Kit }
import ./line { Reel, Slot }

pub type Tone = good | warning | refusal
pub data Notice { tone: Tone, text: Text }

pub fn refusal(take text: Text) -> Notice { Notice { tone: :refusal, text } }

// Confirms that a reel is meant for a slot, with a warning if it's too short for the run, even with
// the slot's standbys.
pub fn for_reel(kit: Kit, slot: Id<Slot>, reel: Id<Reel>, done: Str) -> Notice {
  claim (result.tone is :warning) == kit.lacks_parts(slot, reel)

  lacking = kit.shortfall(slot, reel) else return Notice { tone: :good, text: "{done}." }
  Notice { tone: :warning, text: "{done}, but it's {lacking.with_commas()} short for the run." }
}
