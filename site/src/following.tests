// The card of the fish that's being followed, as it's read on the page.
import test_tabs { css }
import ./visit { Visit }

with test_tabs

// The names on the card, each with its rating.
fn partners_on(visit: Visit) -> List<Text> { visit.tab.texts(css(".fish-card li :is(button, b)")) }

test "a partner's name on a card leads to that fish's own card" {
  set_time_limit(12m)
  visit = Visit(width: 390, height: 800)
  visit.follow("Sable")
  expect visit.followed() == "Sable" and partners_on(visit) == ["Remy", "+60", "Kit", "-25"]

  visit.tab.click("Kit")
  expect visit.followed() == "Kit" and partners_on(visit) == ["Sable", "+20"]
  expect visit.tab.is_visible("A timid fish, grazing by the lower violet sponge.")
  expect visit.tab.texts(css(".fish-card li small")) == ["kept up 1, hung back 0"]
}

test "a card tells what its fish has judged, and doesn't come back after F has replaced it" {
  set_time_limit(12m)
  visit = Visit()
  visit.follow("Tansy")
  expect visit.tab.texts(css(".fish-card p"))[1..]
    == ["Has judged 4 of 9 lumps: 0 by inspecting, 4 by watching.", "Hasn't rated anyone yet."]

  for is_on in ["true", "false"] {
    visit.tab.press("f")
    expect visit.followed() is none
    expect visit.tab.attribute("Find the frogfish", "aria-pressed") == is_on
  }
}
