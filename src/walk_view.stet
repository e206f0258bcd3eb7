// The screen that shows the order, and ticks off its steps.
import idmap { Id }
import extra/term_ui as ui
import extra/tui { Style }
import ./changeover { Changeover }
import ./line { Line, Slot }
import ./order { Action }
import ./splices { Splice }
import ./walk { Walk }
import ./widgets {
  column, muted, note_column, part_column, plain, reel_column, slot_column, style_of,
}

const slots_named = 6

table verb(action: Action) -> Str {
  :take_off => "Take off"
  :load     => "Load"
}

pub fn show(edit walk: Walk, now: Duration) {
  (done, total) = (walk.changeover.done, walk.changeover.steps.size)
  ui.panel("Changeover: {done} of {total} done", height: :fill, padding: (1, 0), () => {
    step_table(edit walk)
    ui.separator()
    instruction(walk)
    if not walk.changeover.is_finished() and widgets.scan_input(edit walk.scanned) is some(label) {
      walk.scan(label, now)
    }
  })

  if walk.shows_splices() { splice_table(edit walk) }
  short_reels(walk)
  widgets.notice_line(walk.notice)
}

fn step_table(edit walk: Walk) {
  columns = [
    column("", :fixed(1)),
    slot_column("Slot"),
    column("Step"),
    reel_column,
    part_column,
    note_column("Note"),
  ]
  walk.selected = ui.table_list(
    "steps",
    columns,
    walk.changeover.steps.size,
    walk.selected,
    takes_focus: walk.shows_splices(),
    (row, field) => step_cell(walk.changeover, row, field),
  )
}

fn step_cell(changeover: Changeover, row: Size, field: Size) {
  line = changeover.kit.line
  step = changeover.steps[row]
  style = if row < changeover.done { muted } else { plain }
  match field {
    0 if row < changeover.done => ui.label("✓", style: style_of(:good))
    0 => ui.label(if row == changeover.done { ">" } else { "" })
    1 => ui.text("{line.place(step.slot)}", style: style)
    2 => ui.label(verb(step.action), style: style)
    3 => ui.text(line.label(step.reel), style: style)
    4 => ui.text(line.reels.at(step.reel).part, style: style)
    _ if step.action is :take_off => match changeover.kit.slot_for(step.reel) {
      some(target) => ui.text("keep for {line.place(target)}", style: style)
      none => ui.label("to the shelf", style: style)
    }
    _ if changeover.kit.shortfall(step.slot, step.reel) is some(lacking) =>
      ui.text("{lacking.with_commas()} short", style: style_of(:warning))
    else => ui.label("")
  }
}

fn instruction(walk: Walk) {
  line = walk.changeover.kit.line
  step = walk.changeover.next_step() else return finished_line(walk)
  place = line.place(step.slot)
  reel = "{line.label(step.reel)} ({line.reels.at(step.reel).part})"
  ui.text("Bank {place.bank}, slot {place.number}: {verb(step.action)} {reel}", style: Style {
    bold: true,
  })
}

fn finished_line(walk: Walk) {
  match walk.verdict {
    none => ui.label("Finished. Checking the reels file.")
    some(:agrees) => ui.label("Finished. Every slot has the right part.", style: style_of(:good))
    some(:differs(slots)) => ui.text(
      "Finished, but the reels file now differs for {first_few(walk.changeover.kit.line, slots)}. "
        + "Quit and start again.",
      style: style_of(:refusal),
    )
    some(:unknown(reason)) =>
      ui.text("Finished, but couldn't check the reels file: {reason}.", style: style_of(:warning))
  }
}

fn splice_table(edit walk: Walk) {
  columns = [
    slot_column("Slot"),
    column("Standby", :weighted(2)),
    part_column,
    note_column("Splice"),
  ]
  title = "{walk.splices.size.with_noun("splice", "splices")} in the run"
  ui.panel(title, height: :fill, padding: (1, 0), () => {
    ui.autofocus("splices")
    walk.selected_splice = ui.table_list(
      "splices",
      columns,
      walk.splices.size,
      walk.selected_splice,
      (row, field) => ui.text(splice_cell(walk.changeover.kit.line, walk.splices[row], field)),
    )
  })
}

fn splice_cell(line: Line, splice: Splice, field: Size) -> Text {
  match field {
    0 => "{line.place(splice.slot)}"
    1 => line.label(splice.standby)
    2 => line.reels.at(splice.standby).part
    else => "after {splice.boards.with_noun("board", "boards")}"
  }
}

fn short_reels(walk: Walk) {
  if walk.short_slots.is_empty() { return }

  places = first_few(walk.changeover.kit.line, walk.short_slots)
  ui.text("Too few parts for the run in {places}.", style: style_of(:warning))
}

// Names the first few slots, and counts the rest.
fn first_few(line: Line, slots: [Id<Slot>]) -> Text {
  var places = slots.first_items(slots_named).map(slot => "{line.place(slot)}")
  hidden = slots.size - places.size
  if hidden > 0 { places.push("and {hidden.with_commas()} more") }
  places.join(", ")
}
