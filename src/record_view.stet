// The screen on which the run is recorded.
import extra/term_ui as ui
import ./recorder { Preview, Recorder }
import ./widgets { plain, style_of }

pub fn show(edit recorder: Recorder) {
  ui.panel("Record the run", height: :fill, padding: (1, 0), () => {
    if recorder.preview is some(preview) {
      preview_list(preview)

      // This can't be Enter, which a scanner would press.
      if ui.is_pressed(:char('r'), mods: :ctrl) { recorder.confirm() }
    } else {
      question(edit recorder)
    }
  })

  widgets.notice_line(recorder.notice)
}

// The planned number isn't put in the input, since a number that's typed would be added to its end.
fn question(edit recorder: Recorder) {
  planned = recorder.planned_boards
  ui.text("How many boards were built? Type the number, or just press Enter for {planned}.")
  if ui.text_input("boards", edit recorder.typed_boards, placeholder: "{planned}") {
    recorder.enter_boards(replace(edit recorder.typed_boards, ""))
  }
}

fn preview_list(preview: Preview) {
  ui.scroll_list("preview", preview.rows.size, row => {
    ui.text(
      preview.rows[row],
      style: if row < preview.warning_count { style_of(:warning) } else { plain },
    )
  })

  ui.separator()
  boards = preview.recording.boards.with_noun("board")
  reels = (preview.rows.size - preview.warning_count).with_noun("reel")
  ui.text("Press Ctrl-R to record {boards}, which changes {reels}.")
}
