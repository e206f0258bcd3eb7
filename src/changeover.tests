import ./fixtures { kit_of, long_ago, reel_named, slot_named, start_anyway }
import ./line { Line, Need, Place, Reel }

fn one_swap() -> Changeover {
  Changeover.start(kit_of("old,X,50,A,1 new,R,50,, spare,R,50,,", "A,1,R,1", "A-1=new"))
    else panic("the kit is complete")
}

test "there's no order while a slot is open or a reel is out of reach" {
  expect Changeover.start(kit_of("r1,R,50,A,2", "A,1,R,1", each("", "A-1=r1"))) is none
}

test "each scan ticks off a step and updates the line" {
  var walk = one_swap()
  slot = slot_named(walk.kit.line, "A-1")
  expect walk.scan("old", 0s) is :ticked(_) and walk.kit.line.reel_in(slot) is none
  expect not walk.is_finished()
  expect walk.scan("new", 0s) is :ticked(_) and walk.is_finished()
  expect walk.kit.line.reel_in(slot) == reel_named(walk.kit.line, "new")
  expect walk.scan("new", 3s) is :wrong_label and walk.done == 2
}

test "a later step's reel, another reel or an unknown label ticks off nothing" {
  var walk = one_swap()
  expect walk.scan(each("new", "spare", "OLD", "ol", ""), 0s) is :wrong_label and walk.done == 0
}

test "a label is a repeat for two seconds after its step, however often it's read" {
  var walk =
    Changeover.start(kit_of("r1,R,50,A,1", "A,2,R,1", "A-2=r1")) else panic("the kit is complete")
  expect walk.scan("r1", 5s) is :ticked(_)
  for time in [5s, 6s, 7s] { expect walk.scan("r1", time) is :repeat }
  expect walk.kit.line.moves.size == 1
  expect walk.scan("r1", 7s + 1us) is :ticked(_) and walk.is_finished()
}

type Part = resistor | capacitor | diode

// One slot of a generated line, in its old job and its new one.
data SlotPlan { before: Part?, after: Part?, takes_spare: Bool }

// The slots are dealt out to three banks, from the right, so no file order matches the walk's.
fn place_of(index: Size) -> Place {
  Place { bank: ["B", "C", "A"][index % 3], number: 1000 - index / 3 }
}

// Returns a kit in which each slot gets a spare reel, or one that's elsewhere on the line.
fn generated_kit(plans: [SlotPlan]) -> Kit {
  var line = Line.new()
  for index, plan in plans {
    if plan.before is some(part) {
      line.add_reel("old{index}", Reel { part: part.name, quantity: 9 }, place_of(index))
    }

    if plan.after is some(part) {
      line.add_need(place_of(index), Need { part: part.name, per_board: 1, count: 5 })
      line.add_reel("spare{index}", Reel { part: part.name, quantity: 9 }, none)
    }
  }

  var kit = Kit.new(line)
  for index, plan in plans {
    if plan.after is none or plan.after == plan.before { continue }
    slot = slot_named(kit.line, "{place_of(index)}")
    mounted = kit.line.reels.by_id.ids().first_where(reel => {
      kit.line.slot_of(reel) is not none
        and kit.line.fits(slot, reel)
        and kit.slot_for(reel) is none
    })

    spare = reel_named(kit.line, "spare{index}")
    kit.pick(slot, if plan.takes_spare { spare } else { mounted else spare })
  }

  kit
}

// Acts out the order on a plain table of slots, and checks it against the spec's words.
fn check_changeover(plans: [SlotPlan]) {
  var kit = generated_kit(plans), held = Map<Place, Text>(), parts = Map<Text, Part>()
  var shared_places = Set<Place>()
  for index, plan in plans {
    if plan.after is some(part) { parts["spare{index}"] = part }
    part = plan.before else continue
    (held[place_of(index)], parts["old{index}"]) = ("old{index}", part)
    if plan.after == part { _ = shared_places.add(place_of(index)) }
  }

  while obstacles(kit).first() is some(obstacle) {
    :out_of_reach(_, reel) = obstacle else panic("every slot has a pick")
    source = kit.line.slot_of(reel) else panic("a reel on the shelf is within reach")
    expect not shared_places.has(kit.line.place(source))
    _ = held.swap_remove(kit.line.place(source))
    kit.take_off(source, reel, :check_screen, long_ago)
  }

  var walk = Changeover.start(kit) else panic("no obstacle is left")
  var banks_left = Set<Text>(), last: Place? = none
  while walk.next_step() is some(step) {
    (place, label) = (copy kit.line.place(step.slot), copy kit.line.label(step.reel))
    if last is some(before) {
      if before.bank != place.bank { _ = banks_left.add(before.bank) }
      expect before.bank != place.bank or before.number <= place.number
    }

    expect not banks_left.has(place.bank) and not shared_places.has(place)
    match step.action {
      :take_off => { expect held.swap_remove(place) == label }
      :load => {
        expect not held.has(place) and not held.values().has(label)
        held[place] = label
      }
    }

    expect walk.scan(label, walk.done * 3s) == :ticked(step)
    last = place
  }

  expect walk.is_finished()
  for index, plan in plans {
    if plan.after is some(part) { expect parts[held[place_of(index)]] == part }
  }
}

test "any order can be carried out, and leaves the line set up for the new job" (
  plans: List<SlotPlan>,
) {
  check_changeover(plans)
}

test "the order can be carried out for every pair of jobs on two slots in each of two banks" {
  unused = SlotPlan { before: none, after: none, takes_spare: false }
  var plans = List.filled(5, unused)
  for index in [0, 1, 3, 4] {
    plans[index].before = each(none, some(Part.resistor), some(Part.capacitor))
    plans[index].after = each(none, some(Part.resistor), some(Part.capacitor))
  }

  check_changeover(plans)
}

// Scans the next step, and returns where it was.
fn advance(edit walk: Changeover, now: Duration) -> Place? {
  step = try walk.next_step()
  expect walk.scan(copy walk.kit.line.label(step.reel), now) == :ticked(step)
  walk.kit.line.place(step.slot)
}

test "going back after any of the steps, with the same picks, still gives one walk" (
  plans: List<SlotPlan>,
  stays_on_screen: Set<u8>,
) {
  var walk = start_anyway(generated_kit(plans)), visited = List<Place>()
  step_count = walk.steps.size
  while advance(edit walk, visited.size * 3s) is some(place) {
    if not stays_on_screen.has(u8.wrap(visited.size)) {
      walk = Changeover.start(walk.kit) else panic("going back made an obstacle")
    }

    visited.push(place)
  }

  visits = visited.chunks_by(place => place.bank[..])
  expect visited.size == step_count
  expect visits.size == Set.of(visited.map(place => place.bank)).size
  expect visits.all(visit => visit.map(place => place.number).is_sorted())
}

// Returns the order that a restart would give with the same picks.
fn order_after_restart(kit: Kit) -> List<Step> {
  var fresh = Kit.new(kit.line)
  for slot in kit.line.slots.by_id.ids() {
    if fresh.is_open(slot) {
      fresh.pick(slot, kit.reel_for(slot) else panic("it has a pick"))
    }
  }

  order(fresh)
}

test "with any new picks, the last step's bank goes first unless it needs another's reel" (
  plans: List<SlotPlan>,
  scans: u8,
  changes: List<(u8, u8)>,
) {
  var walk = start_anyway(generated_kit(plans))
  if walk.is_finished() { return }

  var last_bank = ""
  for at in 0..=scans % walk.steps.size {
    last_bank = (advance(edit walk, at * 3s) else panic("there's a step left")).bank
  }

  var kit = copy walk.kit
  line = walk.kit.line
  slots = line.slots.by_id.ids()
  for (slot_choice, reel_choice) in changes {
    slot = slots[slot_choice % slots.size]
    free =
      line.reels.by_id.ids().filter(reel => kit.can_pick(slot, reel) and kit.slot_for(reel) is none)
    if not free.is_empty() { kit.pick(slot, free[reel_choice % free.size]) }
  }

  resumed = start_anyway(kit)
  usual = order_after_restart(resumed.kit)
  here = usual.filter(step => line.place(step.slot).bank == last_bank)
  elsewhere = usual.filter(step => line.place(step.slot).bank != last_bank)
  has_to_wait = here.any(step => {
    step.action is :load and elsewhere.any(other => other.reel == step.reel)
  })

  expect resumed.steps == if has_to_wait { usual } else { here + elsewhere }
}

test "standbys change no step, and each stays on the shelf for its slot" (
  plans: List<SlotPlan>,
  choices: List<(u8, u8)>,
) {
  plain = start_anyway(generated_kit(plans))
  var kit = copy plain.kit
  line = plain.kit.line
  slots = line.slots.by_id.ids().filter(slot => kit.reel_for(slot) is not none)
  if slots.is_empty() { return }

  for (slot_choice, reel_choice) in choices {
    slot = slots[slot_choice % slots.size]
    free = line.reels.by_id.ids()
      .filter(reel => line.fits(slot, reel) and kit.standby_refusal(reel) is none)
    if not free.is_empty() { kit.add_standby(slot, free[reel_choice % free.size]) }
  }

  var walk = Changeover.start(kit) else panic("a standby made an obstacle")
  expect walk.steps == plain.steps

  while advance(edit walk, walk.done * 3s) is not none {}
  for slot in slots {
    expect walk.kit.standbys_of(slot) == kit.standbys_of(slot)
    expect kit.standbys_of(slot).all(reel => walk.kit.line.slot_of(reel) is none)
  }
}
