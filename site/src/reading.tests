// Whether a catch can be read on the page.
import test_tabs { css }
import ./life/reef { Reef }
import ./probes { busiest_fish, victim_on }
import ./stage { Seeds }
import ./visit { CountedSeeds, Visit, frame }

with test_tabs, Seeds = CountedSeeds {}

// What the journal shows in each of the next frames, which are a tenth of a second apart.
fn watch(edit visit: Visit, frames: Int) -> List<List<Text>> {
  List.filled_by(frames, _ => {
    visit.wait(frame)
    visit.journal()
  })
}

// The most tenths of a second for which the line shows without a break.
fn longest_showing(seen: [List<Text>], line: Str) -> Int {
  var longest = 0, run = 0
  for lines in seen {
    run = if lines.has(line) { run + 1 } else { 0 }
    longest = max(longest, run)
  }

  longest
}

test "on a phone, a catch and who hung back stay for three seconds, and then the journal catches up" {
  set_time_limit(25m)
  (width, height, pace) = each((390, 800, 1), (390, 800, 4), (800, 390, 1))
  var visit = Visit(width: width, height: height)
  visit.skip_ahead(visit.foresee(now => victim_on(now) is not none).0 - 400ms)
  if pace == 4 { visit.toggle_hurry() }
  visit.toggle_pause()
  seen = watch(edit visit, 104)

  if width == 390 {
    expect longest_showing(seen, "The frogfish swallowed Kit.") >= 30
  } else {
    expect longest_showing(seen, "The frogfish swallowed Remy.") >= 30
    blame = seen.map(lines => lines[0]).first_where(line => line.starts_with("Remy and "))
      else panic("Remy's inspection never showed")
    expect blame.ends_with(" hung back when it mattered.") and longest_showing(seen, blame) >= 30
  }

  expect seen.all(lines => lines.size == 1) and seen.last() == [visit.reef.journal.entries[3].text]
}

// The lines after number `written` that tell of a catch in the latest tick, or of the victim's
// inspection.
fn lines_about_catches(reef: Reef, written: Int) -> List<Text> {
  victims = reef.shoal.events.filter_map(event => if event is :caught(id, _) {
    reef.shoal.fish[id].name
  } else {
    none
  })

  reef.journal.entries
    .filter(entry => entry.number > written and victims.any(name => entry.text.contains(name)))
    .map(entry => entry.text)
}

fn lines_written(reef: Reef) -> Int { reef.journal.entries.last()?.number else 0 }

// Between them, these rounds have leaders caught, and catches that come less than three seconds
// apart, in journals of one line and of four.
test "every catch of a hurried race can be read, and the journal is otherwise up to date" {
  set_time_limit(25m)
  (width, height, number, count) =
    each((390, 800, 7, 2), (390, 800, 13, 2), (1280, 800, 18, 3), (1280, 800, 14, 2))
  var visit = Visit(width: width, height: height)
  for _ in 0..number { visit.start_round() }

  visit.toggle_hurry()
  visit.toggle_pause()
  var seen = List<List<Text>>(), owed = List<Text>(), tenths_since_catch = 999
  var written = lines_written(visit.reef)
  while owed.size < count or tenths_since_catch < 70 {
    tenths_since_catch += 1
    visit.wait_and_watch(frame, now => {
      for line in lines_about_catches(now, written) {
        owed.push(line)
        tenths_since_catch = 0
      }

      written = lines_written(now)
    })

    seen.push(visit.journal())
    latest = visit.reef.journal.entries.map(entry => entry.text)[if width == 390 { 3 } else { 0 }..]
    expect seen.last()?.size == latest.size and (tenths_since_catch < 70 or seen.last() == latest)
  }

  expect owed.filter(line => longest_showing(seen, line) < 30) == []
}

test "the card never lies across the journal" {
  set_time_limit(12m)
  var visit = Visit()
  visit.follow(busiest_fish(visit.reef).name)
  for (width, height) in [(641, 360), (667, 375), (641, 500), (800, 390), (1280, 800)] {
    visit.resize(width, height)
    lines = visit.tab.bounding_boxes(css(".journal li"))
    expect not lines.is_empty()
    expect lines.all(line => line.x + line.width <= visit.tab.bounding_box(css(".fish-card")).x)
  }
}

fn lines_in_each(edit visit: Visit, windows: [(Int, Int)]) -> List<Int> {
  windows.map(((width, height)) => {
    visit.resize(width, height)
    visit.journal().size
  })
}

test "the journal has one line in a narrow or short window, and needs a taller one in a race" {
  set_time_limit(12m)
  var visit = Visit(width: 1280, height: 800)
  expect lines_in_each(edit visit, [(1280, 799), (1280, 500), (641, 800)]) == [4, 4, 4]
  expect lines_in_each(edit visit, [(1280, 499), (640, 800)]) == [1, 1]

  visit.start_round()
  expect lines_in_each(edit visit, [(1280, 800), (641, 800)]) == [4, 4]
  expect lines_in_each(edit visit, [(1280, 799), (1280, 500), (640, 800)]) == [1, 1, 1]
}
