// A fake terminal and disk to run the real main on, for the test files that say `with main`. Time
// is simulated, so waiting takes no time.
import sockets { FakeSignals }
import system { FakeDisk, FakeEnv, FakeLog, FakeStdin, FakeStdout }
import tasks
import unix { FakeTerminal }
import extra/tui
import ./fixtures { squeezed }
import ./keys { ctrl_q }

// The reels file that each test starts with. The job wants RES in A-1, for 10 boards.
pub const starting_reels = "reel,part,quantity,bank,slot\nold,CAP,50,A,1\nnew,RES,50,,\n"

fn disk_with_sheets() -> FakeDisk {
  var disk = FakeDisk.new()
  disk.files["reels.csv"] = copy starting_reels.bytes
  disk.files["job.csv"] = copy "bank,slot,part,per_board\nA,1,RES,2\n".bytes
  disk
}

with Env = FakeEnv { vars: Map(), arguments: ["reels.csv", "job.csv", "--boards", "10"] },
  Fs, Disk, FileInfo, FileControl = disk_with_sheets(),
  Log = FakeLog.new(),
  Signals = FakeSignals.new(),
  Stdin = FakeStdin { input: [], stays_open: true },
  Stdout, Console = FakeStdout.new(),
  Terminal = FakeTerminal.new()

pub const all_right = "Finished. Every slot has the right part."

// For the tests in other files, which can't see `main`.
pub fn run_main() -> u8 { main() }

pub fn reels_file(rows: Str) -> Text { "reel,part,quantity,bank,slot {rows} ".replace(" ", "\n") }

// The rows are separated by spaces, and have no header.
pub fn write_sheets(reel_rows: Str, job_rows: Str) {
  Fs.files["reels.csv"] = reels_file(reel_rows).into_bytes()
  Fs.files["job.csv"] = "bank,slot,part,per_board {job_rows}".replace(" ", "\n").into_bytes()
}

pub fn plan_boards(count: Int) {
  Env.arguments = ["reels.csv", "job.csv", "--boards", "{count}"]
}

// Like `write_sheets`, for a run of 100 boards.
pub fn plan_100_boards(reel_rows: Str, job_rows: Str) {
  plan_boards(100)
  write_sheets(reel_rows, job_rows)
}

pub fn edit_reels(from: Str, to: Str) {
  text = Fs.files["reels.csv"].utf8_lossy()
  expect text.contains(from)
  Fs.files["reels.csv"] = text.replace(from, to).into_bytes()
}

fn screen() -> Text {
  var pane = tui.Pane.new(80, 24, 0)
  _ = pane.push(Stdout.out)
  squeezed(pane.frame(0).text())
}

// Some keys, and the time that then passes.
pub data Turn { keys: Text, wait: Duration }

pub fn turn(keys: Str, wait: Duration = 1s) -> Turn { Turn { keys, wait } }

// The terminal takes no output between these times, which count from the program's start.
pub data Stall { start: Duration, end: Duration }

type StallingTerminal { started: MonotonicTime, stalls: List<Stall> }

StallingTerminal is Stdout {
  forward write, flush

  fn write_unbuffered(self, data: [u8], more_ms: Int) -> Stdout.write_unbuffered {
    for stall in @stalls {
      now = Clock.monotonic() - @started
      if stall.start <= now < stall.end { _ = tasks.sleep(stall.end - now) }
    }

    Stdout.write_unbuffered(data, more_ms)
  }
}

// Runs the program, and quits after the last turn. Returns the exit code, and the screen as each
// turn ends. The fake keyboard has to be given all its keys before the program waits for them.
pub fn operate(turns: [Turn], stalls: [Stall] = []) -> (u8, List<Text>) {
  var elapsed = 0s
  for next in turns {
    Stdin.after(elapsed, next.keys)
    elapsed += next.wait
  }

  Stdin.after(elapsed, ctrl_q)
  stalling = StallingTerminal { started: Clock.monotonic(), stalls }
  tasks.all(
    () => with Stdout = stalling { main() },
    () => turns.map(next => {
      _ = tasks.sleep(next.wait - 1ms)
      shown = screen()
      _ = tasks.sleep(1ms)
      shown
    }),
  )
}

// Like `operate`, while `meddle` happens at this time.
pub fn operate_while(
  turns: [Turn],
  time: Duration,
  meddle: fn(),
  stalls: [Stall] = [],
) -> (u8, List<Text>) {
  tasks.all(
    () => operate(turns, stalls),
    () => {
      _ = tasks.sleep(time)
      meddle()
    },
  ).0
}
