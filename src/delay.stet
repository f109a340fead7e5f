// How long a timer really waits. Much as in a browser, 0 ms timers that follow one another are
// slowed down, so that they can't hold the clock still.

const first_slowed_number = 6
const slowed_ms = 4

pub data Delay {
  asked_ms: Size,
  chain_number: Int,  // A 0 ms timer's counts from 1. Any other's is 0, as it's in no chain.
}

// `last_number` is the chain number of the timer that fired most recently, or 0 if none has.
pub fn Delay.new(asked_ms: Size, last_number: Int) -> Delay {
  Delay { asked_ms, chain_number: if asked_ms == 0 { last_number + 1 } else { 0 } }
}

pub fn Delay.is_slowed(self) -> Bool { @chain_number >= first_slowed_number }

pub fn Delay.real_ms(self) -> Size {
  if @is_slowed() { slowed_ms } else { @asked_ms }
}
