// The finished screen's check that the reels file agrees with the changeover.
import idmap { Id }
import ./changeover { Changeover }
import ./line { Line, Place, Reel, Slot }
import ./listing { difference_from_known }
import ./saving { Saver }
import ./sheets

// What the reels file says of a finished changeover.
pub type Verdict =
  | agrees
  // It doesn't have the reel or a standby of each of these slots as the program knows it.
  | differs(List<Id<Slot>>)
  // It couldn't be checked, for this reason.
  | unknown(Text)

// Finds out whether the file, as it is now, agrees with a finished changeover.
pub fn check(edit saver: Saver, changeover: Changeover) -> Verdict {
  require changeover.is_finished()

  claim never uses files except [files.read]
  claim if result is not :unknown(_) {
    saver.has_every_scan(changeover.kit.line) and verdict returned result
  }

  listed = match saver.read(changeover.kit.line) {
    :complete(text) => sheets.read_reels(text) catch e { return :unknown("{e}") }
    :doubtful(reason) => return :unknown(reason)
  }

  verdict(listed, changeover)
}

// The reel has a row, with this part, count and place.
spec fn lists(listed: Line, line: Line, reel: Id<Reel>, stock: Reel, place: Place?) -> Bool {
  listed.reels.find(line.label(reel)) is some(row)
    and listed.reels.at(row) == stock
    and listed.place_of(row).map(mounted => line.spelled(mounted)) == place
}

fn verdict(listed: Line, changeover: Changeover) -> Verdict {
  require changeover.is_finished()

  spec kit = changeover.kit
  spec line = kit.line
  claim result is :agrees or (result is :differs(slots) and not slots.is_empty())
  claim every slot: Id<Slot> {
    (result is :differs(slots) and slots.has(slot)) == any reel in kit.reels_of(slot) {
      not lists(listed, line, reel, line.reels.at(reel), line.place_of(reel))
    }
  }

  // It only agrees if the file has the right part in every slot of the job.
  claim if result is :agrees {
    every slot: Id<Slot> {
      if line.slots.get(slot)?.need is some(need) {
        line.reel_in(slot) is some(reel)
          and lists(
            listed,
            line,
            reel,
            Reel { ..line.reels.at(reel), part: need.part },
            line.place(slot),
          )
      }
    }
  }

  known = changeover.kit.line
  differing = known.slots_by_name().filter(slot => {
    changeover.kit.reels_of(slot)
      .any(reel => difference_from_known(listed, known, reel) is not none)
  })

  if differing.is_empty() { :agrees } else { :differs(differing) }
}
