// The steps that have been ticked off since the program started, in any of its orders.

// For this long after a label ticks off a step, another read of it is taken for a scanner's repeat.
const repeat_time = 2s

// `time` is how long the program had spent waiting for keys, in all.
pub data Tick { label: Text, bank: Text, time: Duration }

pub type History { pub readonly ticks: List<Tick> = [] }
  // No label ticks off two steps within two seconds.
  claim every k in 0..@ticks.size {
    every i in 0..k {
      if @ticks[i].label == @ticks[k].label { @ticks[k].time - @ticks[i].time > 2s }
    }
  }

pub fn History.new() -> History { History {} }

pub fn History.is_repeat(self, label: Str, now: Duration) -> Bool {
  claim result == any tick in @ticks { tick.label == label and now - tick.time <= 2s }

  @ticks.any(tick => now - tick.time <= repeat_time and tick.label == label)
}

pub fn History.add(edit self, take tick: Tick) {
  proved require not @is_repeat(tick.label, tick.time)

  claim @ticks == old @ticks + [tick]

  @ticks.push(tick)
}

pub fn History.last_bank(self) -> Text? { @ticks.last()?.bank }
