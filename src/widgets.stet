// Pieces of the screen that the stages share.
import idmap { Id }
import extra/term_ui as ui
import extra/tui { Style }
import ./kit { Kit }
import ./line { Line, Reel, Slot }
import ./names { trimmed }
import ./notice { Notice, Tone }

pub const plain = Style {}
pub const muted = Style { dim: true }

pub table style_of(tone: Tone) -> Style {
  :good    => Style { color: :green }
  :warning => Style { color: :yellow, bold: true }
  :refusal => Style { color: :red, bold: true }
}

// It keeps its row when there's no notice, so that the lists above it don't jump.
pub fn notice_line(notice: Notice?) {
  if notice is some(shown) {
    ui.text(shown.text, style: style_of(shown.tone))
  } else {
    ui.label("")
  }
}

pub fn column(title: Str, width: ui.Length = :fit) -> ui.TableColumn {
  ui.TableColumn { title, width }
}

// A column that holds names never grows at the others' expense. Its cells wrap, and aren't cut,
// since names often differ only at the end.
pub const part_column = column("Part", :weighted(3))
pub const reel_column = column("Reel", :weighted(2))

pub fn slot_column(title: Str) -> ui.TableColumn { column(title, :at_most(14)) }

pub fn note_column(title: Str) -> ui.TableColumn { column(title, :at_most(22)) }

pub const quantity_column = ui.TableColumn { title: "Qty", width: :fit, align: :right }

pub fn quantity_cell(line: Line, reel: Id<Reel>, style: Style) {
  ui.label(line.reels.at(reel).quantity.with_commas(), style: style, align: :right)
}

// Says where a reel comes from to fill this slot, and warns if it's too short for the run. If
// the slot's standbys make up for that, it needs a splice.
pub fn source_cell(kit: Kit, slot: Id<Slot>, reel: Id<Reel>, style: Style) {
  line = kit.line
  source = match line.slot_of(reel) {
    none => "shelf"
    some(current) if current == slot => "stays"
    some(current) => "in {line.place(current)}"
  }

  if kit.shortfall(slot, reel) is some(lacking) {
    ui.text("{source}, {lacking.with_commas()} short", style: style_of(:warning))
  } else if line.shortfall_alone(slot, reel) is not none {
    ui.text("{source}, needs a splice", style: style_of(:warning))
  } else {
    ui.text(source, style: style)
  }
}

// Says where a standby comes in its slot's order.
pub fn standby_cell(kit: Kit, reel: Id<Reel>, style: Style) {
  slot = kit.standby_slot(reel) else panic("the reel is a standby")
  position = kit.standbys_of(slot).find(reel) else panic("a standby's slot lists it")
  ui.text("standby {position + 1}", style: style)
}

// Returns a label once it has been entered. A barcode scanner types the label and then Enter. An
// input that's shown ignores a blank. One that isn't returns it, since that's just the Enter key.
pub fn scan_input(edit scanned: Text, is_shown: Bool = true) -> Text? {
  is_entered = if is_shown {
    ui.text_input("scan", edit scanned, placeholder: "Scan or type the reel's label")
  } else {
    copy_typing(edit scanned)
    ui.is_pressed(:enter)
  }

  if not is_entered { return none }

  entered = replace(edit scanned, "")
  label = trimmed(entered)
  if is_shown and label.is_empty() { none } else { label }
}

// Unlike a `text_input`, this takes no room and leaves every key for the rest of the screen.
fn copy_typing(edit typed: Text) {
  ui.intercept_keys(event => {
    if event is :key(:char(char), :plain) { typed.push_char(char) }
    if event is :paste(text) { typed.add(text) }
    false
  })
}
