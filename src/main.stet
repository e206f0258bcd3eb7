// kitting REELS JOB --boards N
//
// Guides an operator through the reel changeover for a new job.
import cli
import idmap { Id }
import io
import printf
import screen_io { ScreenIo }
import system
import terminal
import extra/term_ui as ui
import ./app { App }
import ./file_check
import ./kit { Kit }
import ./line { Line, Positive, Slot }
import ./recorder { Recorder }
import ./recording { Recording }
import ./run_saving { RunSaver }
import ./saving { Saver }
import ./scan_clock { Listened, ScanClock, TimedScreen }
import ./sheets
import ./view
import ./walk { Walk }

// Picks the reels for a new job, guides the changeover, and then records the run.
data Options {
  reels: cli.File,   // CSV with the columns reel, part, quantity, bank and slot, kept up to date
  job: cli.File,     // CSV with the columns bank, slot, part and per_board
  boards: Positive,  // how many boards the run makes
}

Options is cli.Cli { reels as "REELS", job as "JOB", boards as "--boards N" }

// How long the program has to finish after a signal such as SIGTERM.
const time_to_stop = 5s

type Failure { message: Text }

fn read_line(options: Options) -> Line {
  // A job that needed nothing would be "Finished" at once, with the old job's reels on the line.
  claim if succeeds {
    any slot: Id<Slot> { result.slots.get(slot)?.need is not none }
  }

  reels = io.read_text(options.reels.path()) catch e { fail Failure { message: "{e}" } }
  job = io.read_text(options.job.path()) catch e { fail Failure { message: "{e}" } }
  var line = sheets.read_reels(reels) catch e { fail Failure { message: "in the reels: {e}" } }
  sheets.read_job(edit line, job, options.boards) catch e {
    fail Failure { message: "in the job: {e}" }
  }

  if line.slots.by_id.ids().all(slot => line.slots.get(slot)?.need is none) {
    fail Failure { message: "the job has no rows" }
  }

  line
}

// `ui.run` would copy the whole stock of reels for every key, so this runs without its undo.
fn run_on_screen(edit app: App, edit saver: Saver, edit run: RunSaver) -> ui.Ending {
  (ending, received) = terminal.full_screen(time_to_stop, screen => {
    with ScanClock = Listened {}, ScreenIo = screen.io(), ScreenIo = TimedScreen {} {
      ui.run_without_undo((edit provider) => with ui.View = edit provider {
        view.show(edit app, ScanClock.now())
        saver.keep_up(app.kit().line)
        if edit app.stage is :walking(walk) { check_if_finished(edit walk, edit saver) }
        if edit app.stage is :recording(recorder) {
          record_if_confirmed(edit recorder, edit saver, edit run)
        }

        if saver.problem() is some(problem) { view.show_unsaved(problem) }
      })
    }
  })

  // If a signal stopped the program, it exits by that signal once main has returned.
  if received is some(signal) { Signals.exit_with_signal(signal) }
  ending
}

fn check_if_finished(edit walk: Walk, edit saver: Saver) {
  if walk.verdict is none and walk.changeover.is_finished() {
    walk.verdict = file_check.check(edit saver, walk.changeover)
  }
}

fn record_if_confirmed(edit recorder: Recorder, edit saver: Saver, edit run: RunSaver) {
  recording = recorder.take_confirmed() else return
  problem = run.record(edit saver, recorder.changeover.kit.line, recording) else return ui.quit()
  outcome = if run.state is :in_doubt(_) { "Can't tell if it was recorded" } else { "Not recorded" }
  recorder.refuse("{outcome}: {problem}. Press Ctrl-R to try again, or Ctrl-Q to quit.")
}

fn print_recording(recording: Recording, line: Line) {
  Console.print("Recorded {recording.boards.with_noun("board")}.")
  for row in recording.describe_changes(line) + recording.warnings(line) {
    Console.print(printf.replace_control_chars(row))
  }
}

// Says what became of the run and the scans. Returns whether the file is known to be up to date.
fn report_at_exit(edit saver: Saver, edit run: RunSaver, line: Line) -> Bool {
  if run.settle_doubt(saver.path, line) is some(problem) {
    Log.line("kitting: can't tell if the run was recorded: {system.unquoted_line(problem)}")
  }

  // A recording has checked the scans itself, and the reels that it moved would now look lost.
  match run.state {
    :unrecorded => save_at_exit(edit saver, line)
    :recorded(recording) => {
      print_recording(recording, line)
      true
    }
    :in_doubt(recording) => {
      Log.line("Check that the reels file has these changes:")
      for row in recording.describe_changes(line) { Log.line("  {system.unquoted_line(row)}") }
      false
    }
  }
}

// Tries once more to save what couldn't be saved. Returns whether the file is up to date.
fn save_at_exit(edit saver: Saver, line: Line) -> Bool {
  saver.save(line)
  problem = saver.problem() else return true
  Log.line("kitting: can't save the reels: {system.unquoted_line(problem)}. Enter these by hand:")
  for move in saver.unsaved_moves(line) { Log.line("  {system.unquoted_line(move)}") }
  false
}

fn main() -> u8 {
  options = cli.read<Options>("kitting") catch e { return cli.report(e) }
  line = read_line(options) catch e {
    return io.report(1, "kitting: {system.unquoted_line(e.message)}")
  }

  var app = App.new(Kit.new(line), options.boards)
  var saver = Saver.new(options.reels.path()), run = RunSaver.new()
  exit_code: u8 = match run_on_screen(edit app, edit saver, edit run) {
    :quit => 0
    :interrupted => 130  // as a shell reports Ctrl-C
  } catch e {
    io.report(1, "kitting: can't use the terminal: {e}")
  }

  if report_at_exit(edit saver, edit run, app.kit().line) { exit_code } else { 1 }
}
