// Finds reels from fragments of their part numbers.
import idmap { Id }
import unicode
import extra/fuzzy
import ./kit { Kit }
import ./line { Reel, Slot }

// An index of a kit's line. Picks don't affect it, but it's out of date once a reel has moved.
pub type Catalog {
  // These three lists have an item for each reel.
  reels: List<Id<Reel>>,
  parts: List<Text>,
  can_be_picked: List<Bool>,
  slots_by_part: Map<Text, List<Id<Slot>>>,
}

pub fn Catalog.new(kit: Kit) -> Catalog {
  var slots_by_part = Map<Text, List<Id<Slot>>>(), parts_to_load = Set<Text>()
  for slot in kit.line.slots.by_id.ids() {
    need = kit.line.slots.at(slot).need else continue
    slots_by_part.get_or_insert(need.part, []).push(slot)
    if not kit.line.is_ready(slot) { _ = parts_to_load.add(need.part) }
  }

  reels = kit.line.reels.by_id.ids()
  parts: List<Text> = reels.map(reel => kit.line.reels.at(reel).part)
  can_be_picked =
    List.filled_by(reels.size, i => parts_to_load.has(parts[i]) and not kit.stays(reels[i]))
  Catalog { reels, parts, can_be_picked, slots_by_part }
}

// Returns the slots in which the new job wants this part, as the files first mention them.
pub fn Catalog.slots_wanting(self, part: Str) -> [Id<Slot>] {
  if @slots_by_part.get(part) is some(slots) { slots } else { [] }
}

// A capital would make the match depend on case, and Caps Lock is often on at a line.
pub fn query(typed: Str) -> fuzzy.Query { fuzzy.query(unicode.lower(typed)) }

// Returns every reel that matches. Those that can be picked come first, and then the best matches.
pub fn Catalog.find(self, typed: Str) -> List<Id<Reel>> {
  query(typed)
    .best_match_indexes(@parts, @parts.size)
    .sorted_by(index => not @can_be_picked[index])
    .map(index => @reels[index])
}
