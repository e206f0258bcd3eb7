// The screen on which the selection is checked.
import extra/term_ui as ui
import ./order { Obstacle }
import ./review { Review, Row }
import ./widgets {
  muted, note_column, part_column, plain, quantity_column, reel_column, slot_column, style_of,
}

pub fn show(edit review: Review, now: Duration) {
  ui.panel("Check the selection", height: :fill, padding: (1, 0), () => {
    slot_table(edit review)
    ui.separator()
    short_reels_warning(review.short_count)
    readiness_line(review)

    // With nothing to take off, no scan is asked for, but the scanner may still repeat its last.
    is_shown = review.has_reels_to_take_off()
    if widgets.scan_input(edit review.scanned, is_shown) is some(label) { review.scan(label, now) }
  })

  widgets.notice_line(review.notice)
}

fn slot_table(edit review: Review) {
  columns = [slot_column("Slot"), part_column, reel_column, quantity_column, note_column("Now")]
  review.selected = ui.table_list(
    "slots",
    columns,
    review.rows.size,
    review.selected,
    takes_focus: false,
    (row, field) => slot_cell(review, review.rows[row], field),
  )
}

fn slot_cell(review: Review, row: Row, field: Size) {
  line = review.kit.line
  slot = row.slot
  need = line.slots.at(slot).need else panic("only the job's slots are listed")
  listed = row.standby else review.kit.reel_for(slot)
  style = match listed {
    some(reel) if line.reel_in(slot) == reel => muted
    some(reel) if not review.is_out_of_reach(reel) => plain
    else => style_of(:refusal)
  }

  match (field, listed) {
    (0, _) => ui.text("{line.place(slot)}", style: style)
    (1, _) => ui.text(need.part, style: style)
    (2, some(reel)) => ui.text(line.label(reel), style: style)
    (2, none) => ui.label("no reel", style: style)
    (3, some(reel)) => widgets.quantity_cell(line, reel, style)
    (_, some(reel)) if row.standby is not none => widgets.standby_cell(review.kit, reel, style)
    (_, some(reel)) => widgets.source_cell(review.kit, slot, reel, style)
    (_, none) => ui.label("")
  }
}

fn short_reels_warning(count: Size) {
  if count == 0 { return }
  reels = count.with_noun("reel holds", "reels hold")
  ui.label("{reels} too few parts for the run.", style: style_of(:warning))
}

fn readiness_line(review: Review) {
  first = review.obstacles.first()
    else return ui.label("Ready. Press Enter for the changeover order.", style: style_of(:good))

  others = review.obstacles.size - 1
  more = if others > 0 { " ({others.with_commas()} more to settle)" } else { "" }
  ui.text(describe(review, first) + more, style: style_of(:refusal))
}

fn describe(review: Review, obstacle: Obstacle) -> Text {
  line = review.kit.line
  match obstacle {
    :no_reel(slot) => "{line.place(slot)} has no reel. Go back and pick one."
    :out_of_reach(slot, reel) => {
      source = line.slot_of(reel) else panic("a reel that's out of reach is on the line")
      "{line.place(slot)} needs {line.label(reel)}, but the walk only gets to it later, in "
        + "{line.place(source)}. Take it off now and scan it, or go back and pick another reel."
    }
  }
}
