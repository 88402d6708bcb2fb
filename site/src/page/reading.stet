// Which of the journal's lines are on show. The reef may write faster than anyone can read, so each
// line about a catch is held in its turn, by the viewer's own clock.
import ../life/journal { Entry, Journal, most_entries }

const reading_ms = 3000

// `done` counts the journal's `catch_lines` that have had their turn. `ms` is how long the next has
// been held, since the journal last came into view or went out of it.
pub type Reading { done: Size, ms: Size = 0, is_in_view: Bool = true }

// What happened before the page opened isn't held.
pub fn Reading.new(log: Journal) -> Reading { Reading { done: log.catch_lines.size } }

// Call this at each frame, with the time since the last. Turns go on while the journal is out of
// view, so that it isn't stale when it's back. The one that's under way then starts again.
pub fn Reading.pass(edit self, log: Journal, ms: Size, is_in_view: Bool) {
  spec is_held = old @done < log.catch_lines.size and is_in_view == old @is_in_view

  // A turn ends just when it has lasted three seconds, and no line's turn is skipped.
  claim @done == old @done + (if is_held and old @ms + ms >= 3000 { 1 } else { 0 })
  claim @ms == (if is_held and @done == old @done { old @ms + ms } else { 0 })

  is_counted = @done < log.catch_lines.size and is_in_view == @is_in_view
  @is_in_view = is_in_view
  @ms = if is_counted { @ms + ms } else { 0 }
  if @ms >= reading_ms { (@done, @ms) = (@done + 1, 0) }
}

// The line to show where there's only room for one.
pub fn Reading.headline(self, log: Journal) -> Entry? {
  claim result
    == (if @done < log.catch_lines.size {
      some(log.catch_lines[@done])
    } else {
      log.entries.last()
    })

  log.catch_lines.get(@done) else return log.entries.last()
}

// The lines that are held or waiting, and as many of the newest as there's room for, from the
// oldest.
pub fn Reading.lines(self, log: Journal) -> List<Entry> {
  claim if @done < log.catch_lines.size { result.has(log.catch_lines[@done]) }

  if @done >= log.catch_lines.size { return log.entries }
  var shown: List<Entry> = log.catch_lines[@done..min(@done + most_entries, log.catch_lines.size)]
  for entry in reverse log.entries {
    if shown.size < most_entries and not shown.has(entry) { shown.push(entry) }
  }

  shown.sorted_by(entry => entry.number)
}
