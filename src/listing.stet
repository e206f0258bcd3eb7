// Compares the reels file, as it is now, with the line as the program knows it.
//
// There are two comparisons, since a mistake in other rows, such as a reel that's listed twice,
// doesn't lose a scan. So `lost_scans` goes row by row, and only looks at places. `difference` also
// looks at parts and counts, and takes `listed`, which is the whole file read as a valid line.
import idmap { Id }
import ./line { Line, Place, Reel }
import ./recording { describe_stock }
import ./sheets

// The reels whose moves the file may not have, and why.
pub data Missing { reels: List<Id<Reel>>, reason: Text }

// Returns the reels that have moved, but that the file has somewhere else.
pub fn lost_scans(text: Str, line: Line) -> Missing? {
  places = sheets.read_places(text, line)
  reels = line.moves.filter(reel => places.get(line.label(reel)) != line.place_of(reel))
  move = describe_move(line, try reels.first())
  Missing { reels, reason: "the file was changed, and no longer says that {move}" }
}

// Says how `listed` has the reel, unless that's as the program knows it.
pub fn difference_from_known(listed: Line, line: Line, reel: Id<Reel>) -> Text? {
  difference(listed, line, reel, line.reels.at(reel).quantity, line.place_of(reel))
}

// Says how `listed` has the reel, unless that's with its part, and this count and place.
pub fn difference(
  listed: Line,
  line: Line,
  reel: Id<Reel>,
  quantity: Size,
  place: Place?,
) -> Text? {
  label = line.label(reel)
  row = listed.reels.find(label) else return describe_unlisted(line, reel)
  found = listed.reels.at(row)
  part = line.reels.at(reel).part
  if found.part != part {
    return "the file now has {label} as {found.part}, not {part}"
  }

  found_place = listed.place_of(row).map(mounted => line.spelled(mounted))
  if found.quantity == quantity and found_place == place { return none }

  "the file now has {label} with {describe_stock(found.quantity, found_place)}, "
    + "not {describe_stock(quantity, place)}"
}

pub fn describe_unlisted(line: Line, reel: Id<Reel>) -> Text {
  "reel {line.label(reel)} is no longer listed"
}

pub fn describe_move(line: Line, reel: Id<Reel>) -> Text {
  match line.place_of(reel) {
    some(place) => "{line.label(reel)} is in {place}"
    none => "{line.label(reel)} is on the shelf"
  }
}
