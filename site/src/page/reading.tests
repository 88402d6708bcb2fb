import ../life/reef { Reef }

// What may happen between two frames, a tenth of a second apart.
type Step = nothing | chatter(lines: u8) | catches(count: u8)

fn write(edit log: Journal, step: Step) {
  world = Reef(1, 1.6)
  match step {
    :nothing => {}
    :chatter(lines) => for _ in 0..lines % 7 { journal.tell(edit log, :joined(0), world) }
    :catches(count) => for _ in 0..count % 7 { journal.tell(edit log, :caught(0, 0), world) }
  }
}

test "however fast lines come, each catch is the headline for three seconds, and none is stale after" (
  steps: [Step; 12],
) {
  var log = Journal(), reader = Reading(Journal()), headlines = List<Entry>()
  for frame in 0..12 + 72 * 30 {
    if frame >= 12 + log.catch_lines.size * 30 { break }
    reader.pass(log, 100, true)
    if frame < 12 { write(edit log, steps[frame]) }
    headline = reader.headline(log) else continue
    headlines.push(headline)

    lines = reader.lines(log)
    expect lines.has(headline) and lines.size == log.entries.size
    expect every k in 1..lines.size { lines[k - 1].number < lines[k].number }
  }

  expect log.catch_lines.all(line => headlines.count(one => one == line) >= 30)
  expect reader.lines(log) == log.entries and reader.headline(log) == log.entries.last()
}

test "a catch that's held when the journal comes back gets three more seconds, and an older one none" {
  var log = Journal(), reader = Reading(Journal())
  write(edit log, :catches(1))
  write(edit log, :chatter(5))
  tenths_away = each(25, 35)
  for _ in 0..tenths_away { reader.pass(log, 100, false) }

  var shown = 0
  for _ in 0..100 {
    reader.pass(log, 100, true)
    if reader.headline(log) == log.catch_lines[0] { shown += 1 }
  }

  expect shown == (if tenths_away == 25 { 30 } else { 0 })
}

test "a catch from before the page opened isn't held" {
  var log = Journal()
  write(edit log, :catches(1))
  write(edit log, :chatter(1))
  expect Reading(log).headline(log) == log.entries[1]
}
