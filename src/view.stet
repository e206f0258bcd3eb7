// The whole screen.
import extra/term_ui as ui
import ./pick_view
import ./picker { Picker }

pub fn show(edit picker: Picker) {
  pick_view.show(edit picker)
  if ui.is_pressed(:char('q'), mods: :ctrl, help: "quit") { ui.quit() }
  ui.key_help()
}
