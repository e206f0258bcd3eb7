// The whole screen, and the keys that move between its stages.
import extra/term_ui as ui
import ./app { App }
import ./pick_view
import ./record_view
import ./review_view
import ./walk_view
import ./widgets { muted, style_of }

pub fn show(edit app: App, now: Duration) {
  match edit app.stage {
    :picking(picker) => pick_view.show(edit picker)
    :checking(review) => review_view.show(edit review, now)
    :walking(walk) => walk_view.show(edit walk, now)
    :recording(recorder) => record_view.show(edit recorder)
  }

  if app.stage is :checking(review) and review.is_accepted { app.go_to_walking() }
  if app.is_finished() and ui.is_pressed(:char('r'), mods: :ctrl) { app.go_to_recording() }

  if app.stage is :picking(_) {
    if ui.is_pressed(:tab) { app.go_to_checking() }
  } else if ui.is_pressed(:escape) {
    if app.stage is :recording(_) { app.cancel_recording() } else { app.go_to_picking() }
  }

  // This works in a dialog too.
  ui.intercept_keys(event => {
    is_quit = event is :key(:char('q'), :ctrl)
    if is_quit { ui.quit() }
    is_quit
  })

  if app.stage is :picking(picker) and picker.choice is none {
    ui.label("Ctrl-P pick the rest   Ctrl-S make the reel a standby", style: muted)
  }

  if app.is_finished() { ui.label("Ctrl-R record the run", style: muted) }
  ui.label("{key_help(app)}Ctrl-Q quit", style: muted)
}

// `ui.key_help` would leave out Enter and the arrows, since the input and the list take those.
fn key_help(app: App) -> Str {
  match app.stage {
    :picking(picker) if picker.choice is not none => "↑↓ select   Enter pick   Esc cancel   "
    :picking(_) => "↑↓ select   Enter pick or put back   Esc clear   Tab check   "
    :walking(walk) if walk.shows_splices() => "↑↓ scroll   Tab other list   Esc back to picking   "
    :checking(_) | :walking(_) => "↑↓ scroll   Esc back to picking   "
    :recording(recorder) if recorder.preview is none => "Enter preview   Esc cancel   "
    :recording(_) => "↑↓ scroll   Esc cancel   "
  }
}

pub fn show_unsaved(problem: Str) { ui.text("Not saved: {problem}", style: style_of(:refusal)) }
