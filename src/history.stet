// The scans that have moved a reel since the program started, on the check screen or as steps.

// For this long after a label moves its reel, another read of it is taken for a scanner's repeat.
pub const repeat_time = 2s

// A reel moves as a step of the order, or comes off beforehand on the check screen.
pub type Occasion = step | check_screen

// `bank` is where the reel was taken off or loaded, and `time` is by the ScanClock.
pub data Tick { label: Text, bank: Text, occasion: Occasion, time: Duration }

pub type History { pub readonly ticks: List<Tick> = [] }
  // No label moves its reel twice within two seconds.
  claim every k in 0..@ticks.size {
    every i in 0..k {
      if @ticks[i].label == @ticks[k].label { @ticks[k].time - @ticks[i].time > 2s }
    }
  }

pub fn History.new() -> History { History {} }

pub fn History.is_repeat(self, label: Str, now: Duration) -> Bool {
  claim result == any tick in @ticks { tick.label == label and now - tick.time <= 2s }

  @ticks.any(tick => now - tick.time <= repeat_time and tick.label == label)
}

pub fn History.add(edit self, take tick: Tick) {
  proved require not @is_repeat(tick.label, tick.time)

  claim @ticks == old @ticks + [tick]

  @ticks.push(tick)
}

// Returns the bank of the last step that was ticked off.
pub fn History.last_bank(self) -> Text? {
  claim every at in 0..@ticks.size {
    if @ticks[at].occasion is :step
        and every later in at + 1..@ticks.size { @ticks[later].occasion is not :step } {
      result == @ticks[at].bank
    }
  }

  (try @ticks.last_where(tick => tick.occasion is :step)).bank
}
