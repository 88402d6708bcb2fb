// What one fish remembers of another, and how an inspection changes that.

// A stranger is rated 0.
pub type Rating = Int where -100 <= it <= 100

// How a partner behaved in one inspection. It's `untried` if that ended before its first turn.
pub type Conduct = kept_up | hung_back | untried

const most_gained = 40

pub type Bond {
  pub readonly rating: Rating = 0,
  pub readonly times_kept_up: Size = 0,
  pub readonly times_hung_back: Size = 0,
}
  // All trust was earned by keeping up, and every grudge by hanging back.
  claim @rating <= most_gained * @times_kept_up
  claim @rating >= 0 or @times_hung_back > 0

pub fn Bond.new() -> Bond { Bond {} }

pub fn Bond.is_stranger(self) -> Bool { @times_kept_up == 0 and @times_hung_back == 0 }

// Conduct counts double when it mattered, which is when the lump turned out to be a frogfish.
table rating_change(conduct: Conduct, mattered: Bool) -> Int {
  :kept_up   | false => 20
  :kept_up   | true  => most_gained
  :hung_back | false => -25
  :hung_back | true  => -50
  :untried   | _     => 0
}

pub fn Bond.after(self, conduct: Conduct, mattered: Bool) -> Bond {
  claim if conduct == :hung_back { result.rating < @rating or result.rating == @rating == -100 }
  claim if conduct == :kept_up { result.rating > @rating or result.rating == @rating == 100 }
  claim if conduct == :untried { result == self }

  Bond {
    rating: (@rating + rating_change(conduct, mattered)).clamp(-100, 100),
    times_kept_up: @times_kept_up + (if conduct == :kept_up { 1 } else { 0 }),
    times_hung_back: @times_hung_back + (if conduct == :hung_back { 1 } else { 0 }),
  }
}
