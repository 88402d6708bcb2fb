// The reef's story while it's left alone. These figures guard against a change that alters it by
// accident, as by drawing luck in another order, or by letting the code for crumbs stir a fish when
// there's no crumb. The page's tests look for names and places from this story, so if you mean to
// change it, take new figures and expect to mend those tests too.
import ./reef { Reef }

// Any change to a fish's path or to the luck that it draws soon shows in where the fish are.
fn fingerprint(reef: Reef) -> (Text, Text, Int) {
  places = reef.shoal.fish.sum(one => F64(one.at.x) + F64(one.at.y) * 3.0)
  bellies = reef.shoal.fish.sum(one => F64(one.belly))
  (places.to_fixed(2), bellies.to_fixed(3), reef.journal.entries.last()?.number else 0)
}

test "with no crumb, the opening and a round always tell the same story" {
  set_time_limit(5m)
  var reef = Reef.lived_in(1, 1.6)
  for _ in 0..3 * 60 * 60 { reef.step() }
  expect fingerprint(reef) == ("6775.28", "20.945", 70)

  reef.start_round(1)
  for _ in 0..2 * 60 * 60 { reef.step() }
  expect fingerprint(reef) == ("6380.59", "19.126", 91)
}
