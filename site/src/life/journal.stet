// The last few things that happened, in words.
import shading { Vec2 }
import ../rules/ids { FishId, LumpId }
import ../rules/inspection { Inspection }
import ./event { Event }
import ./fish { Fish }
import ./frogfish
import ./orientation { Orientation }
import ./reef { Reef }
import ./shoal { Shoal }
import ./sponge { Sponge }

pub const most_entries = 4

pub type Tone = plain | safe | alarming
pub data Entry { key number: Int, text: Text, tone: Tone }

// Each is called this at the start of a sentence.
pub table Eater | subject: Str {
  tame          | "The frogfish"
  wild          | "A wild frogfish"
}

// The victim goes by its name, since its number passes to a stranger.
pub data Catch { victim: Text, eater: Eater }

// A line that's ready for the journal. `about` is the catch that it tells of, or that ended the
// inspection that it tells of.
pub data News { text: Text, tone: Tone, about: Catch? = none }

// `entries` has the last few lines, and `catch_lines` has every line that's about a catch. In both,
// the oldest comes first.
pub type Journal {
  pub readonly entries: List<Entry> = [],
  pub readonly catch_lines: List<Entry> = [],
  eaters: Map<Text, Eater> = Map(),
  written: Int = 0,
}

pub fn Journal.new() -> Journal { Journal {} }

pub fn Journal.record(edit self, news: News) {
  @written += 1
  entry = Entry { number: @written, text: news.text, tone: news.tone }
  @entries.push(entry)
  if @entries.size > most_entries { _ = @entries.remove(0) }
  if news.about is some(caught) {
    @catch_lines.push(entry)
    @eaters[caught.victim] = caught.eater
  }
}

pub fn Journal.record_find(edit self) {
  @record(News { text: "You found a wild frogfish.", tone: :safe })
}

// It's none unless the fish has been caught.
pub fn Journal.eater_of(self, name: Str) -> Eater? { @eaters.get(name) }

// ## The words

// What there is to tell of an event of the reef's latest tick.
pub fn news_of(event: Event, world: Reef, shown: Orientation) -> News? {
  shoal = world.shoal.fish
  match event {
    :concluded(target, ended) => {
      is_sponge = world.sponges.any(sponge => sponge.id == target)
      (outcome, tone) = outcome_of(ended, shoal, lump_name(target, world, shown), is_sponge)
      News { text: outcome + blame(ended, shoal), tone, about: catch_by(target, world.shoal) }
    }
    :caught(id, killer) => {
      about = catch_of(id, killer, world.shoal)
      News { text: "{about.eater.subject} swallowed {about.victim}.", tone: :alarming, about }
    }
    :ate_crumb(id, _) => News { text: "{shoal[id].name} ate a crumb.", tone: :plain }
    :joined(id) => {
      text = "{shoal[id].name}, a {shoal[id].temperament.label} stranger, is joining the shoal."
      News { text, tone: :plain }
    }
    else => none
  }
}

fn catch_of(victim: FishId, killer: LumpId, group: Shoal) -> Catch {
  Catch {
    victim: group.fish[victim].name,
    eater: if killer == frogfish.id { :tame } else { :wild },
  }
}

// What the lump has caught in the latest tick.
fn catch_by(target: LumpId, group: Shoal) -> Catch? {
  for event in group.events {
    if event is :caught(victim, killer) and killer == target {
      return catch_of(victim, killer, group)
    }
  }

  none
}

// A wild frogfish that's still hidden is named as the sponge that it passes for.
pub fn lump_name(id: LumpId, world: Reef, shown: Orientation) -> Text {
  if id == frogfish.id { return "the frogfish" }
  if world.exposed().any(one => one.id == id) { return "a wild frogfish" }
  sponge_name(id, world.sponges, shown)
}

pub fn sponge_name(id: LumpId, sponges: [Sponge], shown: Orientation) -> Text {
  found = sponges.first_where(sponge => sponge.id == id) else panic("that sponge has gone")
  alike =
    sponges.filter(sponge => sponge.hue == found.hue).map(sponge => shown.to_window(sponge.at))
  if alike.size == 1 { return "the {found.hue.name} sponge" }
  "the {position_among(alike, shown.to_window(found.at))} {found.hue.name} sponge"
}

// Which one of two or three places this is. No more sponges than that share a color.
fn position_among(places: [Vec2], at: Vec2) -> Text {
  var low = at, high = at
  for place in places { (low, high) = (low.min(place), high.max(place)) }

  is_tall = high.y - low.y > high.x - low.x
  in_order =
    places.sorted_by(place => if is_tall { (place.y, place.x) } else { (place.x, place.y) })
  (first, last) = if is_tall { ("upper", "lower") } else { ("left", "right") }
  if in_order.first() == at { first } else if in_order.last() == at { last } else { "middle" }
}

fn outcome_of(ended: Inspection, shoal: [Fish], name: Str, is_sponge: Bool) -> (Text, Tone) {
  pair = "{shoal[ended.leader().fish].name} and {shoal[ended.follower().fish].name}"
  match ended.outcome {
    :judged(:dangerous) => ("{pair} unmasked {name}.", :alarming)
    :judged(:harmless) if not is_sponge => ("{pair} took {name} for a sponge.", :alarming)
    :judged(:harmless) => ("{pair} found {name} harmless.", :safe)
    else => ("{pair} turned back from {name}.", :plain)
  }
}

fn blame(ended: Inspection, shoal: [Fish]) -> Text {
  shirkers = [ended.mover, ended.waiter].filter(one => one.conduct() == :hung_back)
  occasion = if ended.outcome == :judged(:dangerous) { " when it mattered" } else { "" }
  match shirkers {
    [] => ""
    [one] => " {shoal[one.fish].name} hung back{occasion}."
    else => " Both hung back{occasion}."
  }
}
