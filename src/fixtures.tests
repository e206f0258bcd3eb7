// Helpers that the tests share.
import idmap { Id }
import ./changeover { Changeover }
import ./kit { Kit }
import ./line { Line, Positive, Reel, Slot }
import ./order { obstacles }
import ./sheets

// A take-off at this time doesn't make a repeat of a scan at time 0.
pub const long_ago = -1h

// Reads a line for a run of this many boards. The rows are separated by spaces, and have no header.
pub fn line_of(reels: Str, job: Str, boards: Positive = 10) -> Line {
  var line = sheets.read_reels("reel,part,quantity,bank,slot\n" + reels.replace(" ", "\n"))
  sheets.read_job(edit line, "bank,slot,part,per_board\n" + job.replace(" ", "\n"), boards)
  line
}

pub fn slot_named(line: Line, name: Str) -> Id<Slot> {
  line.slots.by_id.ids().first_where(slot => "{line.place(slot)}" == name)
    else panic("there's no slot {name}")
}

pub fn reel_named(line: Line, label: Str) -> Id<Reel> {
  line.reels.find(label) else panic("there's no reel {label}")
}

// Like `line_of`, with picks such as "A-1=r1 A-2=r2+r3", where r3 is a standby. For a slot that has
// its reel already, that's "A-2=+r3".
pub fn kit_of(reels: Str, job: Str, picks: Str = "", boards: Positive = 10) -> Kit {
  var kit = Kit.new(line_of(reels, job, boards))
  for pick in picks.words() {
    (place, some(chosen)) = pick.cut('=') else panic("{pick} isn't a pick")
    slot = slot_named(kit.line, place)
    labels = chosen.split('+').list()
    if labels[0] != "" { kit.pick(slot, reel_named(kit.line, labels[0])) }
    for label in labels[1..] { kit.add_standby(slot, reel_named(kit.line, label)) }
  }

  kit
}

// Lists the picks as `kit_of` takes them.
pub fn picks_of(kit: Kit) -> Text {
  kit.line.slots.by_id.ids()
    .filter_map(slot => {
      standbys = kit.standbys_of(slot).map(reel => "+{kit.line.label(reel)}").join("")
      "{kit.line.place(slot)}={kit.line.label(try kit.reel_for(slot))}{standbys}"
    })
    .sorted()
    .join(" ")
}

// Takes off the reels that are out of reach, as the check screen would, and makes the order.
pub fn start_anyway(take kit: Kit) -> Changeover {
  while obstacles(kit).first() is some(:out_of_reach(_, reel)) {
    source = kit.line.slot_of(reel) else panic("a reel on the shelf is within reach")
    kit.take_off(source, reel, :check_screen, long_ago)
  }

  Changeover.start(kit) else panic("every slot has a pick")
}

// Scans every step of the kit's order.
pub fn finished(kit: Kit) -> Changeover {
  var changeover = start_anyway(kit)
  while changeover.next_step() is some(step) {
    _ = changeover.scan(kit.line.label(step.reel), changeover.done * 3s)
  }

  changeover
}

// Drops a screen's borders, and leaves one space between the words of each row.
pub fn squeezed(screen: Str) -> Text {
  screen.lines().map(row => row.replace("│", "").words().list().join(" ")).join("\n")
}
