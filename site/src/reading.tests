// Whether a catch can be read on the page.
import test_tabs { BrowserTab, css, wait }
import ./life/reef { Reef }
import ./page/card
import ./probes { CountedSeeds, frames_until, open_reef, opening, skip_ahead }
import ./stage { Seeds }

with test_tabs, Seeds = CountedSeeds {}

fn lines_on(tab: BrowserTab) -> List<Text> { tab.texts(css(".journal li")) }

// What the journal shows in each of the next tenths of a second.
fn watch(tab: BrowserTab, tenths: Int) -> List<List<Text>> {
  List.filled_by(tenths, _ => {
    wait(100ms)
    lines_on(tab)
  })
}

// The most tenths of a second for which the line shows without a break.
fn longest_showing(seen: [List<Text>], line: Str) -> Int {
  var longest = 0, run = 0
  for lines in seen {
    run = if lines.has(line) { run + 1 } else { 0 }
    longest = max(longest, run)
  }

  longest
}

fn has_catch(reef: Reef) -> Bool { reef.shoal.fish.any(one => one.activity is :caught(_)) }

// Plays the page and the test's own reef to 0.4 seconds before the first catch, and pauses.
fn open_before_catch(width: Int, height: Int) -> (BrowserTab, Reef) {
  tab = open_reef(width: width, height: height)
  var reef = opening(width: width, height: height), rehearsal = copy reef
  tenths = frames_until(edit rehearsal, now => has_catch(now)) - 4
  skip_ahead(tab, tenths)
  for _ in 0..tenths * 6 { reef.step() }

  (tab, reef)
}

test "on a phone, a catch and who hung back stay for three seconds, and then the journal catches up" {
  set_time_limit(25m)
  (width, height, pace) = each((390, 800, 1), (390, 800, 4), (800, 390, 1))
  (tab, start) = open_before_catch(width, height)
  var reef = copy start
  if pace == 4 { tab.click("Hurry") }
  tab.click("Pause")
  seen = watch(tab, 104)
  for _ in 0..104 * 6 * pace { reef.step() }

  if width == 390 {
    expect longest_showing(seen, "The frogfish swallowed Kit.") >= 30
  } else {
    expect longest_showing(seen, "The frogfish swallowed Remy.") >= 30
    blame = seen.map(lines => lines[0]).first_where(line => line.starts_with("Remy and "))
      else panic("Remy's inspection never showed")
    expect blame.ends_with(" hung back when it mattered.") and longest_showing(seen, blame) >= 30
  }

  expect seen.all(lines => lines.size == 1) and seen.last() == [reef.journal.entries[3].text]
}

// Steps the reef, and returns the new lines that tell of a catch, or of the victim's inspection.
fn step_for_catches(edit reef: Reef) -> List<Text> {
  written = reef.journal.entries.last()?.number else 0
  reef.step()
  victims = reef.shoal.events.filter_map(event => if event is :caught(id, _) {
    reef.shoal.fish[id].name
  } else {
    none
  })

  reef.journal.entries
    .filter(entry => entry.number > written and victims.any(name => entry.text.contains(name)))
    .map(entry => entry.text)
}

// Between them, these rounds have leaders caught, and catches that come less than three seconds
// apart, in journals of one line and of four.
test "every catch of a hurried race can be read, and the journal is otherwise up to date" {
  set_time_limit(25m)
  (width, height, number, count) =
    each((390, 800, 7, 2), (390, 800, 13, 2), (1280, 800, 18, 3), (1280, 800, 14, 2))
  tab = open_reef(width: width, height: height)
  var reef = opening(width: width, height: height)
  for seed in 1..=number {
    tab.press("w")
    reef.start_round(seed)
  }

  tab.click("Hurry")
  tab.click("Pause")
  var seen = List<List<Text>>(), owed = List<Text>(), tenths_since_catch = 999
  while owed.size < count or tenths_since_catch < 70 {
    tenths_since_catch += 1
    for _ in 0..24 {
      for line in step_for_catches(edit reef) {
        owed.push(line)
        tenths_since_catch = 0
      }
    }

    seen += watch(tab, 1)
    latest = reef.journal.entries.map(entry => entry.text)[if width == 390 { 3 } else { 0 }..]
    expect seen.last()?.size == latest.size and (tenths_since_catch < 70 or seen.last() == latest)
  }

  expect owed.filter(line => longest_showing(seen, line) < 30) == []
}

test "the card never lies across the journal" {
  set_time_limit(12m)
  (tab, reef) = (open_reef(), opening())
  busiest =
    reef.shoal.fish.max_by(one => card.partners(reef.shoal, one.id).size) else panic("there are 30")
  tab.click("Meet the shoal")
  tab.click(busiest.name)
  for (width, height) in [(641, 360), (667, 375), (641, 500), (800, 390), (1280, 800)] {
    tab.resize(width, height)
    wait(200ms)
    lines = tab.bounding_boxes(css(".journal li"))
    expect not lines.is_empty()
    expect lines.all(line => line.x + line.width <= tab.bounding_box(css(".fish-card")).x)
  }
}
