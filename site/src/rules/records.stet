// What the roster keeps about each fish. It's for the viewer, and no fish reads it.
import ./ids { FishId, shoal_size }
import ./trust { Bond }

// The sums of what all of a fish's partners last thought of it, whether they're living or
// swallowed.
pub data Standing { reputation: Int = 0, times_kept_up: Int = 0, times_hung_back: Int = 0 }

// The sums are kept as they go, since a bond is wiped when either fish is swallowed.
pub type Records { standings: [Standing; shoal_size] }

pub fn Records.new() -> Records { Records { standings: [Standing {}; shoal_size] } }

pub fn Records.standing(self, fish: FishId) -> Standing { @standings[fish] }

// One partner's opinion of the fish has changed.
pub fn Records.revise(edit self, fish: FishId, was: Bond, now: Bond) {
  edit sums = @standings[fish]
  sums.reputation += now.rating - was.rating
  sums.times_kept_up += now.times_kept_up - was.times_kept_up
  sums.times_hung_back += now.times_hung_back - was.times_hung_back
}

pub fn Records.clear(edit self, fish: FishId) { @standings[fish] = Standing {} }
