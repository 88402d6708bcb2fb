// The words that tell the viewer what's going on.
import page
import shading { vec2 }
import ../lens { Shot }
import ../life/frogfish { Frogfish }
import ../life/shoal { Shoal }
import ../rules/score { Score }
import ../stage
import ./covers

pub view Masthead() {
  live status = frogfish_status(stage.world.hunter)
  live score = stage.world.score()

  <header class="masthead">
    <h1>"Is That Rock Alive"</h1>
    if stage.has_gpu == false {
      <p role="alert">"This reef needs a browser with WebGPU."</p>
    } else if @score is some(score) {
      <p>"Your frogfish {@status}."</p>
      <Scoreboard score={score}/>
      if score.hidden > 0 {
        <p class="hint"><b>"Tap"</b>" the lumps that are alive."</p>
      } else {
        <p class="hint"><b>"Hide wild frogfish"</b>" to race again."</p>
      }
    } else {
      <p>"One of these sponges is a frogfish. It {@status}."</p>
      <p class="hint">
        <b>"Drag"</b>" to walk it. "<b>"Tap"</b>" to plant a sponge, or to follow a fish. "
        <span><b>"Hold"</b>" to drop a crumb."</span>
      </p>
    }
  </header>
}

view Scoreboard(score: Score) {
  <p class="score" role="status">
    <span>
      "Hidden {score.hidden}, you {score.yours}, shoal {score.shoals}, misses {score.misses}"
    </span>
    if score.winner() is some(side) {
      " "
      <b>
        if side == :viewer { "You win." } else { "The shoal wins." }
      </b>
    }
  </p>
}

pub view Journal() {
  live entries = stage.reading.lines(stage.world.journal)
  live headline = stage.reading.headline(stage.world.journal)

  <ol class="journal" aria-label="What has just happened">
    for entry in @entries {
      <li class="glass tone-{entry.tone.name}" class.headline={entry == @headline}>{entry.text}</li>
    }
  </ol>
}

fn frogfish_status(hunter: Frogfish) -> Text {
  if hunter.goal is not none { return "is walking on its fins" }
  if not hunter.is_hungry() { return "is digesting" }
  if hunter.is_found_out { return "has been found out" }
  if hunter.lure > 0.1 { return "is waving its lure" }
  if hunter.blended_in() < 1 { return "is blending in" }
  match hunter.cover {
    0 => "looks odd, so far from any sponge"
    1 => "could fool a nervous pair"
    else => "could fool all but the bravest"
  }
}

// `left` and `top` are percentages of the window.
data Tag { key lump: Int, text: Text, left: F32, top: F32, is_above: Bool }

fn tags(group: Shoal, shot: Shot) -> List<Tag> {
  var found = List<Tag>()
  for lump, trip in group.outings {
    pair = group.society.pairs.get(lump) else continue
    if not trip.has_gathered(pair, group.fish) { continue }
    (a, b) = (min(pair.mover.fish, pair.waiter.fish), max(pair.mover.fish, pair.waiter.fish))

    // The tag sits above or below the start of the lanes, where it doesn't hide the pair.
    is_above = shot.orientation.to_window(trip.approach).y < 0
    start = trip.place(a, 0).mix(trip.place(b, 0), 0.5)
    offset = shot.orientation.to_reef(vec2(0, if is_above { -2.8 } else { 2.8 }))
    at = shot.share_of_window(start + offset) * 100
    text = "{group.fish[a].name} & {group.fish[b].name}"
    found.push(Tag { lump, text, left: at.x, top: at.y, is_above })
  }

  found
}

// Whether the tag, as it's laid out now, is clear of the page's other words and its buttons.
fn has_room(tag: Tag) -> Bool {
  page.rect("#tag-{tag.lump}") is some(box) and covers.is_clear(box)
}

pub view PairTags() {
  live wanted = tags(stage.world.shoal, stage.shot)
  var with_room: List<Int> = []

  // A hidden tag is still laid out, so each can be measured before the browser shows the frame.
  task find_room {
    restart on stage.frames

    await next_draw()
    @with_room = @wanted.filter(tag => has_room(tag)).map(tag => tag.lump)
  }

  for tag in @wanted {
    <span
      id="tag-{tag.lump}"
      class="tag"
      class.crowded={not @with_room.has(tag.lump)}
      class.above={tag.is_above}
      style.left="{tag.left}%"
      style.top="{tag.top}%"
    >
      {tag.text}
    </span>
  }
}
