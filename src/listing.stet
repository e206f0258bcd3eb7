// Compares the reels as the file lists them now, `listed`, with the line as the program knows it.
import idmap { Id }
import ./changeover { Changeover }
import ./line { Line, Place, Reel, Slot }
import ./recording { describe_stock }
import ./sheets

// What the reels file says of a finished changeover.
pub type Verdict =
  | agrees
  // It doesn't have the reel or a standby of each of these slots as the program knows it.
  | differs(List<Id<Slot>>)
  // It couldn't be checked, for this reason.
  | unknown(Text)

// The reel has a row, with this part, count and place.
spec fn lists(listed: Line, line: Line, reel: Id<Reel>, stock: Reel, place: Place?) -> Bool {
  listed.reels.find(line.label(reel)) is some(row)
    and listed.reels.at(row) == stock
    and listed.place_of(row).map(mounted => line.spelled(mounted)) == place
}

pub fn verdict(listed: Line, changeover: Changeover) -> Verdict {
  require changeover.is_finished()

  spec kit = changeover.kit
  spec line = kit.line
  claim result is :agrees or (result is :differs(slots) and not slots.is_empty())
  claim every slot: Id<Slot> {
    (result is :differs(slots) and slots.has(slot)) == any reel in kit.reels_of(slot) {
      not lists(listed, line, reel, line.reels.at(reel), line.place_of(reel))
    }
  }

  // It only agrees if the file has the right part in every slot of the job.
  claim if result is :agrees {
    every slot: Id<Slot> {
      if line.slots.get(slot)?.need is some(need) {
        line.reel_in(slot) is some(reel)
          and lists(
            listed,
            line,
            reel,
            Reel { ..line.reels.at(reel), part: need.part },
            line.place(slot),
          )
      }
    }
  }

  known = changeover.kit.line
  differing = known.slots_by_name().filter(slot => {
    changeover.kit.reels_of(slot)
      .any(reel => difference_from_known(listed, known, reel) is not none)
  })

  if differing.is_empty() { :agrees } else { :differs(differing) }
}

// Says how `listed` has the reel, unless that's as the program knows it.
pub fn difference_from_known(listed: Line, line: Line, reel: Id<Reel>) -> Text? {
  difference(listed, line, reel, line.reels.at(reel).quantity, line.place_of(reel))
}

// Says how `listed` has the reel, unless that's with its part, and this count and place.
pub fn difference(
  listed: Line,
  line: Line,
  reel: Id<Reel>,
  quantity: Size,
  place: Place?,
) -> Text? {
  label = line.label(reel)
  row = listed.reels.find(label) else return describe_unlisted(line, reel)
  found = listed.reels.at(row)
  part = line.reels.at(reel).part
  if found.part != part {
    return "the file now has {label} as {found.part}, not {part}"
  }

  found_place = listed.place_of(row).map(mounted => line.spelled(mounted))
  if found.quantity == quantity and found_place == place { return none }

  "the file now has {label} with {describe_stock(found.quantity, found_place)}, "
    + "not {describe_stock(quantity, place)}"
}

pub fn describe_unlisted(line: Line, reel: Id<Reel>) -> Text {
  "reel {line.label(reel)} is no longer listed"
}

pub fn misplaced_in(text: Str, line: Line) -> List<Id<Reel>> {
  listed = sheets.read_places(text, line)
  line.moves.filter(reel => listed.get(line.label(reel)) != line.place_of(reel))
}

pub fn describe_loss(line: Line, reel: Id<Reel>) -> Text {
  "the file was changed, and no longer says that {describe_move(line, reel)}"
}

pub fn describe_move(line: Line, reel: Id<Reel>) -> Text {
  match line.place_of(reel) {
    some(place) => "{line.label(reel)} is in {place}"
    none => "{line.label(reel)} is on the shelf"
  }
}
