// The last few things that happened, in words.
import shading { Vec2 }
import ../rules/ids { LumpId }
import ../rules/inspection { Inspection }
import ./event { Event }
import ./fish { Fish }
import ./frogfish { Frogfish }
import ./orientation { Orientation }
import ./sponge { Sponge }

pub const most_entries = 4

pub type Tone = plain | safe | alarming
pub data Entry { key number: Int, text: Text, tone: Tone }

// `entries` has the last few lines. `catch_lines` has every line about a catch, or about an
// inspection that ended in one. In both, the oldest comes first.
pub type Journal {
  pub readonly entries: List<Entry> = [],
  pub readonly catch_lines: List<Entry> = [],
  written: Int = 0,
}

pub fn Journal.new() -> Journal { Journal {} }

// `exposed` has the wild frogfish that have been found. One that's hidden is among the sponges.
// `same_tick` has all that happened along with the event.
pub fn Journal.record(
  edit self,
  event: Event,
  shoal: [Fish],
  sponges: [Sponge],
  shown: Orientation,
  exposed: [Frogfish] = [],
  same_tick: [Event] = [],
) {
  (text, tone): (Text, Tone) = match event {
    :concluded(target, ended) => {
      name = lump_name(target, sponges, shown, exposed)
      (outcome, mood) = outcome_of(ended, shoal, name, sponges.any(sponge => sponge.id == target))
      (outcome + blame(ended, shoal), mood)
    }
    :caught(id, killer) => {
      eater = if killer == frogfish.id { "The frogfish" } else { "A wild frogfish" }
      ("{eater} swallowed {shoal[id].name}.", :alarming)
    }
    :ate_crumb(id, _) => ("{shoal[id].name} ate a crumb.", :plain)
    :joined(id) =>
      ("{shoal[id].name}, a {shoal[id].temperament.label} stranger, is joining the shoal.", :plain)
    else => return
  }

  @write(text, tone)
  if tells_of_catch(event, same_tick) { @catch_lines.push(Entry { number: @written, text, tone }) }
}

fn tells_of_catch(event: Event, same_tick: [Event]) -> Bool {
  match event {
    :caught(_, _) => true
    :concluded(target, _) =>
      same_tick.any(other => other is :caught(_, killer) and killer == target)
    else => false
  }
}

pub fn Journal.record_find(edit self) { @write("You found a wild frogfish.", :safe) }

fn Journal.write(edit self, text: Str, tone: Tone) {
  @written += 1
  @entries.push(Entry { number: @written, text, tone })
  if @entries.size > most_entries { _ = @entries.remove(0) }
}

pub fn lump_name(
  id: LumpId,
  sponges: [Sponge],
  shown: Orientation,
  exposed: [Frogfish] = [],
) -> Text {
  if id == frogfish.id { return "the frogfish" }
  if exposed.any(one => one.id == id) { return "a wild frogfish" }
  found = sponges.first_where(sponge => sponge.id == id) else panic("that sponge has gone")
  alike =
    sponges.filter(sponge => sponge.hue == found.hue).map(sponge => shown.to_window(sponge.at))
  if alike.size == 1 { return "the {found.hue.name} sponge" }
  "the {position_among(alike, shown.to_window(found.at))} {found.hue.name} sponge"
}

// Which one of two or three places this is. No more sponges than that share a color.
fn position_among(places: [Vec2], at: Vec2) -> Text {
  var low = at, high = at
  for place in places { (low, high) = (low.min(place), high.max(place)) }

  is_tall = high.y - low.y > high.x - low.x
  in_order =
    places.sorted_by(place => if is_tall { (place.y, place.x) } else { (place.x, place.y) })
  (first, last) = if is_tall { ("upper", "lower") } else { ("left", "right") }
  if in_order.first() == at { first } else if in_order.last() == at { last } else { "middle" }
}

fn outcome_of(ended: Inspection, shoal: [Fish], name: Str, is_sponge: Bool) -> (Text, Tone) {
  pair = "{shoal[ended.leader().fish].name} and {shoal[ended.follower().fish].name}"
  match ended.outcome {
    :judged(:dangerous) => ("{pair} unmasked {name}.", :alarming)
    :judged(:harmless) if not is_sponge => ("{pair} took {name} for a sponge.", :alarming)
    :judged(:harmless) => ("{pair} found {name} harmless.", :safe)
    else => ("{pair} turned back from {name}.", :plain)
  }
}

fn blame(ended: Inspection, shoal: [Fish]) -> Text {
  shirkers = [ended.mover, ended.waiter].filter(one => one.conduct() == :hung_back)
  occasion = if ended.outcome == :judged(:dangerous) { " when it mattered" } else { "" }
  match shirkers {
    [] => ""
    [one] => " {shoal[one.fish].name} hung back{occasion}."
    else => " Both hung back{occasion}."
  }
}
