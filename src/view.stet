// The whole screen, and the keys that move between its stages.
import extra/term_ui as ui
import ./app { App }
import ./pick_view
import ./review_view
import ./walk_view
import ./widgets { style_of }

pub fn show(edit app: App) {
  match edit app.stage {
    :picking(picker) => pick_view.show(edit picker)
    :checking(review) => review_view.show(edit review, edit app.scanned)
    :walking(walk) => walk_view.show(edit walk, edit app.scanned)
  }

  is_ready = app.stage is :checking(review) and review.obstacles.is_empty()
  if is_ready and ui.is_pressed(:enter, help: "start") { app.go_to_walking() }

  if app.stage is :picking(_) {
    if ui.is_pressed(:tab, help: "check") { app.go_to_checking() }
  } else if ui.is_pressed(:escape, help: "back to picking") {
    app.go_to_picking()
  }

  if ui.is_pressed(:char('q'), mods: :ctrl, help: "quit") { ui.quit() }
  ui.key_help()
}

pub fn show_unsaved(problem: Str) { ui.text("Not saved: {problem}", style: style_of(:refusal)) }
