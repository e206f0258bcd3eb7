// The scans that have moved a reel since the program started, on the check screen or as steps.

// For this long after a label moves its reel, another read of it is taken for a scanner's repeat.
pub const repeat_time = 2s

// `time` is by the ScanClock. `bank` is the step's, or none for a take-off on the check screen.
pub data Tick { label: Text, bank: Text?, time: Duration }

pub type History { pub readonly ticks: List<Tick> = [] }
  // No label moves its reel twice within two seconds.
  claim every k in 0..@ticks.size {
    every i in 0..k {
      if @ticks[i].label == @ticks[k].label { @ticks[k].time - @ticks[i].time > 2s }
    }
  }

pub fn History.new() -> History { History {} }

pub fn History.is_repeat(self, label: Str, now: Duration) -> Bool {
  claim result == any tick in @ticks { tick.label == label and now - tick.time <= 2s }

  @ticks.any(tick => now - tick.time <= repeat_time and tick.label == label)
}

pub fn History.add(edit self, take tick: Tick) {
  proved require not @is_repeat(tick.label, tick.time)

  claim @ticks == old @ticks + [tick]

  @ticks.push(tick)
}

// Returns the bank of the last step that was ticked off.
pub fn History.last_bank(self) -> Text? {
  claim every at in 0..@ticks.size {
    if @ticks[at].bank is not none
        and every later in at + 1..@ticks.size { @ticks[later].bank is none } {
      result == @ticks[at].bank
    }
  }

  (try @ticks.last_where(tick => tick.bank is not none)).bank
}
