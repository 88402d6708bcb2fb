// How the race to find the wild frogfish stands.

pub type Side = viewer | shoal

pub data Score { hidden: Size, yours: Size, shoals: Size, misses: Size }

// It's none until the last one is found.
pub fn Score.winner(self) -> Side? {
  claim (result is none) == (@hidden > 0)
  claim (result == :viewer) == (@hidden == 0 and @yours > @shoals + @misses)

  if @hidden > 0 { return none }
  if @yours > @shoals + @misses { :viewer } else { :shoal }
}

expect Score { hidden: 1, yours: 2, shoals: 0, misses: 0 }.winner() is none
expect Score { hidden: 0, yours: 2, shoals: 1, misses: 0 }.winner() == :viewer
expect Score { hidden: 0, yours: 2, shoals: 1, misses: 1 }.winner() == :shoal
expect Score { hidden: 0, yours: 3, shoals: 0, misses: 2 }.winner() == :viewer
