// Runs the view with no terminal and no files, and has the kits that several screens' tests use.
import extra/term_ui as ui
import extra/tui
import ./app { App }
import ./fixtures { kit_of, reel_named, squeezed }
import ./kit { Kit }
import ./view

// `now` is the time by the scan clock.
pub type Bench { pub app: App, pub session: ui.Session, now: Duration = 0s }

pub fn Bench.new(take kit: Kit, size: (Int, Int) = (80, 24)) -> Bench {
  // The fixtures give the run's size to the line alone, so this is just what Ctrl-R offers.
  Bench { app: App.new(kit, planned_boards: 100), session: ui.Session.new(size) }
}

// The run is planned as 100 boards.
pub fn bench_of(reels: Str, job: Str, picks: Str = "") -> Bench {
  Bench.new(kit_of(reels, job, picks, boards: 100))
}

fn Bench.draw(edit self) -> tui.Frame {
  @session.render((edit provider) => with ui.View = edit provider { view.show(edit @app, @now) })
}

// Returns the squeezed screen after these keys, which come three seconds after the last ones.
pub fn Bench.press(edit self, keys: Str) -> Text {
  @now += 3s
  @session.send_keys(keys)
  squeezed(@draw().text())
}

// Selects the reel on the pick screen, and then presses the keys.
pub fn Bench.press_on(edit self, label: Str, keys: Str) -> Text {
  :picking(picker) = edit @app.stage else panic("this isn't the pick screen")
  picker.selected =
    picker.matches.find(reel_named(picker.kit.line, label)) else panic("{label} isn't listed")
  @press(keys)
}

// Returns the screen with the row that's selected on it.
pub fn Bench.press_for_selection(edit self, keys: Str) -> (Text, Text) {
  screen = @press(keys)
  (screen, ui.highlighted_text(@draw()))
}

pub fn sample() -> Kit {
  kit_of(
    "k1,LED-GRN,5,A,1 o1,CAP-100N,50,A,2 r1,RES-10K,5000,, r2,RES-10K,7,, x1,XTAL-8M,50,,",
    "A,1,LED-GRN,1 A,2,RES-10K,1 A,3,RES-10K,1 B,1,CAP-100N,1",
  )
}

pub fn complete_kit() -> Kit {
  kit_of(
    "k1,LED,5,A,1 o1,CAP,50,A,2 x1,XTAL,50,B,1 r1,RES,7,,",
    "A,1,LED,1 A,2,RES,1 B,1,CAP,1",
    "A-2=r1 B-1=o1",
  )
}

// This run and the next are planned as 100 boards.
pub fn one_short_reel(picks: Str = "") -> Kit {
  kit_of("R1,P,100,A,1 R2,P,150,, R3,P,500,,", "A,1,P,3", picks, boards: 100)
}

pub fn two_slots(picks: Str = "") -> Kit {
  kit_of(
    "R1,P,50,, R2,P,30,, R3,P,400,, R4,P,100,C,1 R5,P,0,,",
    "A,1,P,1 A,2,P,1",
    picks,
    boards: 100,
  )
}

// Each of 40 slots is loaded with a short reel, and has a standby. The run is for 100 boards.
pub fn finished_with_many_splices() -> Bench {
  reels = List.filled_by(40, i => "r{i},P,{i},, s{i},P,100,,").join(" ")
  job = List.filled_by(40, i => "A,{i},P,1").join(" ")
  picks = List.filled_by(40, i => "A-{i}=r{i}+s{i}").join(" ")
  var bench = Bench.new(kit_of(reels, job, picks, boards: 100))
  _ = bench.press("\t\r" + List.filled_by(40, i => "r{i}\r").join(""))
  bench
}
