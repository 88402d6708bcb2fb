// What one fish believes about one lump, and why.
import ./ids { FishId }
import ./inspection { Verdict }

// A verdict goes stale after this long, since any lump may have been swapped for a frogfish.
pub const memory_seconds = 70

pub type Seconds = Int where 1 <= it <= memory_seconds

// These are the only ways to find out. A fish reacts to a lump by feeding beside it, by shying away
// from it, or by struggling in its jaws.
pub type Source = inspected | saw_react(FishId) | saw_caught(FishId)

pub data Belief { verdict: Verdict, source: Source, seconds_left: Seconds = memory_seconds }

// Nothing reassures a fish that has been warned, and a warning overturns any reassurance. Otherwise
// the fresher news wins.
pub fn Belief.outweighs(self, held: Belief?) -> Bool {
  claim if held is none { result }
  claim if held is some(other) and other.verdict != @verdict { result == (@verdict == :dangerous) }
  claim if held is some(other) and other.verdict == @verdict {
    result == (@seconds_left > other.seconds_left)
  }

  other = held else return true
  if @verdict == other.verdict {
    @seconds_left > other.seconds_left
  } else {
    @verdict == :dangerous
  }
}

// The same belief a second later, unless it has been forgotten by then.
pub fn Belief.faded(self) -> Belief? {
  claim (result is none) == (@seconds_left == 1)
  claim if result is some(later) {
    later.verdict == @verdict
      and later.source == @source
      and later.seconds_left == @seconds_left - 1
  }

  Belief { ..self, seconds_left: try Seconds.of(@seconds_left - 1) }
}
