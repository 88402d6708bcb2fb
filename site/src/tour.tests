// The steps under "Try it" in README.md.
import test_tabs { css }
import ./life/round
import ./probes { bare_part, open_meadow }
import ./stage { Seeds }
import ./visit { CountedSeeds, Visit }

with test_tabs, Seeds = CountedSeeds {}

test "a newcomer who follows README.md sees what it says" {
  set_time_limit(12m)
  var visit = Visit()
  visit.tab.press("m")
  visit.tab.click("Sable")
  expect visit.followed() == "Sable" and visit.tab.has_text(css(".fish-card"), "Has judged")
  visit.tab.press("escape")
  expect visit.followed() is none

  visit.drag_to(visit.reef.size / 2)
  expect visit.tab.has_text(css(".masthead"), "is walking on its fins")

  place = open_meadow(visit.reef)
  visit.hold(place, time: 1s)
  visit.draw()
  expect visit.shows_crumb(place)

  visit.start_round()
  expect visit.score() == ["Hidden 3, you 0, shoal 0, misses 0"]
  visit.tap(bare_part(visit.reef, round.hidden_on(visit.reef)[0].at))
  expect visit.journal().last() == "You found a wild frogfish."
}
