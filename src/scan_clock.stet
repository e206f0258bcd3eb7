// The clock that scans are timed by. A key doesn't say when it was pressed, so a repeat that had to
// wait for a slow save or a stalled terminal could seem to come seconds after the first read. This
// clock therefore only runs while the program is listening for keys, and would hear one at once.
import screen_io { ScreenIo }
import tasks
import ./history { repeat_time }

// The program listens for this long at a time. If that takes over twice as long, it was stopped or
// starved meanwhile, and can't tell when a key came.
const spell = 50ms

pub shared port ScanClock = Listened { now, advance }

pub data Listened { total: Duration = 0s }

pub fn Listened.now(self) -> Duration { @total }

pub fn Listened.advance(edit self, time: Duration) { @total += time }

// Wraps the terminal, and runs the ScanClock during its reads.
pub data TimedScreen {}

pub TimedScreen is ScreenIo {
  forward size, palette, is_full_screen, hold, release, draw, write, wait_for_resize, suspend

  fn read(self, max_bytes: Size) -> ScreenIo.read {
    // After that, no label is a repeat, so the clock can rest until the next key.
    timed_until = ScanClock.now() + repeat_time
    while ScanClock.now() <= timed_until {
      started = Clock.monotonic()
      heard = tasks.limit_waits(spell, () => ScreenIo.read(max_bytes))
      taken = Clock.monotonic() - started
      if taken <= 2 * spell { ScanClock.advance(taken) }
      if heard is not :timed_out or tasks.is_canceled() { return heard }
    }

    ScreenIo.read(max_bytes)
  }
}
