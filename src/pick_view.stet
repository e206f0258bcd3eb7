// The screen on which reels are found and picked.
import idmap { Id }
import extra/term_ui as ui
import extra/tui { Run, Style }
import ./kit { Kit }
import ./line { Reel, Slot }
import ./picker { Picker, SlotChoice }
import ./search
import ./widgets {
  column, muted, note_column, part_column, plain, quantity_column, reel_column, slot_column,
  style_of,
}

const open_slots_shown = 4
const short_slots_shown = 4

pub fn show(edit picker: Picker) {
  ui.panel("Find reels", height: :fill, padding: (1, 0), () => {
    var typed = copy picker.typed
    is_entered = ui.text_input("search", edit typed, placeholder: "Type pieces of a part number")
    picker.search(typed)
    reel_table(edit picker)
    if is_entered { picker.enter() }
    if ui.is_pressed(:char('s'), mods: :ctrl) { picker.make_selected_standby() }
    if ui.is_pressed(:char('p'), mods: :ctrl) { picker.pick_the_rest() }
    if ui.is_pressed(:escape) { picker.search("") }
  })

  slots_to_settle(picker)
  widgets.notice_line(picker.notice)
  slot_dialog(edit picker)
}

fn reel_table(edit picker: Picker) {
  columns = [
    column("", :fixed(1)),
    part_column,
    reel_column,
    quantity_column,
    slot_column("For slot"),
    note_column("Now"),
  ]
  picker.selected = ui.table_list(
    "reels",
    columns,
    picker.matches.size,
    picker.selected,
    takes_focus: false,
    (row, field) => reel_cell(picker, picker.matches[row], field),
  )
}

fn reel_cell(picker: Picker, reel: Id<Reel>, field: Size) {
  line = picker.kit.line
  slot = picker.likely_slot(reel)
  is_picked = picker.kit.slot_for(reel) is not none
  is_standby = picker.kit.standby_slot(reel) is not none
  is_usable = is_standby or (slot is some(wanted) and not line.is_ready(wanted))
  style = if not is_usable {
    muted
  } else if is_picked or is_standby {
    style_of(:good)
  } else {
    plain
  }

  match field {
    0 => ui.label(if is_picked { "✓" } else if is_standby { "+" } else { "" }, style: style)
    1 => ui.styled_text(highlighted(line.reels.at(reel).part, picker.typed, style))
    2 => ui.text(line.label(reel), style: style)
    3 => widgets.quantity_cell(line, reel, style)
    4 => ui.text(slots_text(picker, reel), style: style)
    _ if is_standby => widgets.standby_cell(picker.kit, reel, style)
    _ if slot is some(wanted) and (is_usable or is_picked) =>
      widgets.source_cell(picker.kit, wanted, reel, style)
    _ if line.slot_of(reel) is some(current) => ui.text("in {line.place(current)}", style: style)
    else => ui.label("shelf", style: style)
  }
}

// Names the reel's slot, and counts the others that it could go to.
fn slots_text(picker: Picker, reel: Id<Reel>) -> Text {
  slot = picker.likely_slot(reel) else return "none"
  place = picker.kit.line.place(slot)
  others = picker.slots_in_file_order(reel).size - 1
  if others == 0 or picker.kit.slot_served_by(reel) is not none {
    "{place}"
  } else {
    "{place} +{others}"
  }
}

// Underlines the characters that matched, since part numbers often differ by only one.
fn highlighted(part: Str, typed: Str, style: Style) -> List<Run> {
  offsets = search.query(typed).match_offsets(part)
  var runs = List<Run>(), offset = 0
  for char in part.chars {
    is_match = offsets.has(offset)
    runs.push(Run { text: "{char}", style: Style { ..style, bold: is_match, underline: is_match } })
    offset += char.utf8_size()
  }

  runs
}

// Tells the operator what to look for next.
fn slots_to_settle(picker: Picker) {
  kit = picker.kit
  open = picker.open_slots_by_name()
  short = picker.short_slots_by_name()
  var title = "{open.size.with_noun("slot", "slots")} still to pick"
  if not short.is_empty() { title += ", {short.size.with_noun("slot", "slots")} short" }
  ui.panel(title, padding: (1, 0), () => {
    if open.is_empty() { ui.label("Every slot has a reel.", style: style_of(:good)) }
    for slot in open.first_items(open_slots_shown) {
      need = kit.line.slots.at(slot).need else panic("an open slot has a need")
      ui.text("{kit.line.place(slot)}  {need.part}  needs {need.count.with_commas()}")
    }

    for slot in short.first_items(short_slots_shown) {
      reel = kit.reel_for(slot) else panic("a short slot has a reel")
      lacking = kit.shortfall(slot, reel) else panic("the slot is short")
      ui.text(
        "{kit.line.place(slot)}  {kit.line.reels.at(reel).part}  {lacking.with_commas()} short",
        style: style_of(:warning),
      )
    }
  })
}

fn slot_dialog(edit picker: Picker) {
  choice = copy picker.choice else return
  line = picker.kit.line
  var is_accepted = false
  ui.dialog("slot", "Choose a slot", () => {
    role = if choice.role is :standby { " a standby" } else { "" }
    ui.text("Which slot is {line.label(choice.reel)}{role} for?")
    selected = ui.list("slots", choice.slots.size, choice.selected, height: :at_most(10), row => {
      slot = choice.slots[row]
      ui.text(choice_text(picker.kit, choice, slot))
    })

    if edit picker.choice is some(open) { open.selected = selected }
    is_accepted = ui.is_pressed(:enter)
    if ui.is_pressed(:escape) { picker.choice = none }
  })

  if is_accepted { picker.accept_choice() }
}

// For a pick, this says how short the slot would be, and for a standby, how short it is now.
fn choice_text(kit: Kit, choice: SlotChoice, slot: Id<Slot>) -> Text {
  var text = "{kit.line.place(slot)}", first_reel = choice.reel
  if kit.reel_for(slot) is some(picked) {
    match choice.role {
      :pick => text += ", in place of {kit.line.label(picked)}"
      :standby => first_reel = picked
    }
  }

  if kit.shortfall(slot, first_reel) is some(lacking) { text += ", {lacking.with_commas()} short" }

  text
}
