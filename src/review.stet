// The second stage, in which the operator checks the selection before the order is made.
import idmap { Id }
import ./history { Tick }
import ./kit { Kit, keeps_shared_feeders }
import ./line { Reel, Slot, is_move }
import ./lists { is_distinct }
import ./notice { Notice }
import ./order { Obstacle, obstacles }
import ./route { route }

// A row of the list is about a slot's own reel, or one of its standbys.
pub data Row { slot: Id<Slot>, standby: Id<Reel>? }

pub type Review {
  pub readonly kit: Kit,
  // The slots that the new job needs, in the order of the walk.
  pub readonly slots: List<Id<Slot>>,
  // Those slots, each followed by its standbys.
  pub readonly rows: List<Row>,
  pub readonly obstacles: List<Obstacle>,
  pub readonly short_count: Size,
  pub selected: Size = 0,
  // The part of a label that has arrived so far.
  pub scanned: Text = "",
  pub notice: Notice? = none,
  // Whether the operator has asked for the order.
  pub readonly is_accepted: Bool = false,
}
  // Every slot of the new job is listed once, and each one that's short is counted.
  claim is_distinct(@slots) and every slot: Id<Slot> {
    @slots.has(slot) == (@kit.line.slots.get(slot)?.need is not none)
  }

  claim @short_count == @slots.count(slot => @kit.needs_warning(slot))
  claim @obstacles == obstacles(@kit)
  claim if @is_accepted { @obstacles.is_empty() }

pub fn Review.new(take kit: Kit) -> Review {
  claim never panics
  claim identical(result.kit, kit)

  slots = route(kit).filter(slot => kit.line.slots.at(slot).need is not none)
  short_count = slots.count(slot => kit.is_short(slot))
  var rows = List<Row>()
  for slot in slots {
    rows.push(Row { slot, standby: none })
    for reel in kit.standbys_of(slot) { rows.push(Row { slot, standby: reel }) }
  }

  Review { slots, rows, obstacles: obstacles(kit), short_count, kit }
}

pub fn Review.is_out_of_reach(self, reel: Id<Reel>) -> Bool {
  claim result == any slot: Id<Slot> { @obstacles.has(:out_of_reach(slot, reel)) }

  @obstacles.any(obstacle => obstacle is :out_of_reach(_, late) and late == reel)
}

pub fn Review.has_reels_to_take_off(self) -> Bool {
  @obstacles.any(obstacle => obstacle is :out_of_reach(_, _))
}

// Records that the operator has taken off a reel which the walk would have reached too late. Once
// nothing is in the way, Enter accepts the selection, with or without a label, unless it ends a
// repeat.
pub fn Review.scan(edit self, label: Str, now: Duration) {
  spec is_repeat = (old @kit).history.is_repeat(label, now)

  claim never panics
  claim keeps_shared_feeders(old @kit.line, @kit.line)

  // That reel goes to the shelf, and starts the two seconds. Any other label changes nothing.
  claim match (old @kit).line.reels.find(label) {
    some(reel) if (old self).is_out_of_reach(reel) and not is_repeat =>
      is_taken_off(old @kit, @kit, reel, label, now)
    else => identical(@kit, old @kit)
  }

  claim identical(@kit.picks, old @kit.picks) and identical(@kit.standbys, old @kit.standbys)

  if @kit.history.is_repeat(label, now) {
    @notice = notice.for_repeat(label)
  } else if @kit.line.reels.find(label) is some(reel) and @is_out_of_reach(reel) {
    @take_off(reel, now)
  } else if @has_reels_to_take_off() {
    @notice = notice.refusal("{label} isn't a reel that has to come off first.")
  } else {
    @is_accepted = @obstacles.is_empty()
  }
}

spec fn is_taken_off(before: Kit, after: Kit, reel: Id<Reel>, label: Text, now: Duration) -> Bool {
  source = before.line.place_of(reel) else return false
  tick = Tick { label, bank: source.bank, occasion: :check_screen, time: now }
  is_move(before.line, after.line, reel, none)
    and after.history.ticks == before.history.ticks + [tick]
}

fn Review.take_off(edit self, reel: Id<Reel>, now: Duration) {
  proved require not @kit.history.is_repeat(@kit.line.label(reel), now)

  source = @kit.line.slot_of(reel) else panic("a reel that's out of reach is on the line")
  @kit.take_off(source, reel, :check_screen, now)
  self = Review.new(@kit)
  @notice = Notice {
    tone: :good,
    text: "Took {@kit.line.label(reel)} off {@kit.line.place(source)}.",
  }
}
