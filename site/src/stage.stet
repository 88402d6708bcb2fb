// The page's state, and the loop that moves the reef and draws it.
import browser
import gpu
import graphics
import shading { Vec2, vec2 }
import widgets/toasts
import ./lens { Lens }
import ./life/clock { tick_seconds }
import ./life/journal { Eater }
import ./life/reef { Reef, Refusal }
import ./life/target { Target }
import ./page/covers
import ./page/reading { Reading }
import ./paint/effects { Effects }
import ./paint/hunter { eye_reach }
import ./paint/scene { Scenery }
import ./rules/ids { FishId }

pub const seed = 1

const hold_time = 500ms

// What the window is showing. A fish goes by its name, since its number passes to a stranger once
// it's eaten.
pub type Subject = reef | frogfish | fish(name: Text)

// The opening story is always the same, but no two rounds are. A test can choose their seeds.
pub port Seeds {
  next() -> Int
}

pub data RandomSeeds {}

pub RandomSeeds is Seeds {
  fn next(self) -> Int { Random.below(1_000_000_000_000) }
}

pub var has_gpu: Bool? = none
pub var is_paused = Window.matches_media("(prefers-reduced-motion: reduce)")
pub var is_hurried = false
pub var subject = Subject.reef

// It counts the frames that have been drawn, even while the reef is paused.
pub var frames = 0

var screen: HTMLCanvasElement? = none
pub var world = Reef.lived_in(seed, window_aspect())
pub var reading = Reading(@world.journal)
var view_finder = Lens { center: @world.size / 2 }
pub var shot = @view_finder.shot(@world.size, window_aspect())

pub live followed: FishId? = match @subject {
  :fish(name) => @world.shoal.survivor(name)
  else => none
}

fn window_aspect() -> F32 {
  (width, height) = Window.size()
  F32(max(width, 1)) / F32(max(height, 1))
}

pub fn show_on(canvas: HTMLCanvasElement) { @screen = canvas }

// ## What the viewer does

fn place_under(event: PointerEvent) -> Vec2 {
  across = vec2(F32(event.x / max(event.width, 1.0)), F32(event.y / max(event.height, 1.0)))
  @shot.place_at(across)
}

table excuse(refusal: Refusal) -> Str {
  :crowded => "There's no room for a sponge just there."
  :full    => "The reef is full. Tap a sponge to pull it up."
}

// What the latest press began on, until it's let go or drops a crumb.
var pressed: Target? = none

pub fn begin_press(event: PointerEvent) {
  @pressed = target.under(place_under(event), @world)
  hold(event)
}

// A press on open floor that lasts drops a crumb. Stop this if the press moves or ends.
pub action hold(event: PointerEvent) {
  restart if running

  await sleep(hold_time)
  if @pressed is some(:floor(_)) {
    @pressed = none
    drop_crumb(place_under(event))
  }
}

// Call this as a press is let go. It isn't told where, so it can only act on what the press began
// on.
pub fn tap() {
  chosen = @pressed.take() else return
  chosen.tap(edit @world) catch refusal { toasts.show(excuse(refusal)) }
  if chosen is :fish(name) { follow(name) }
  if chosen is :frogfish { toggle_frogfish() }
}

pub fn plant_by_frogfish() {
  ahead = @world.hunter.at + @world.hunter.forward() * 13
  @world.plant(ahead) catch refusal { toasts.show(excuse(refusal)) }
}

pub fn uproot_by_frogfish() {
  nearest = @world.sponges.min_by(sponge => sponge.lump().gap_to(@world.hunter.at))?.id
    else return toasts.show("There are no sponges left to pull up.")
  @world.uproot(nearest)
}

fn drop_crumb(at: Vec2) {
  if not @world.drop_crumb(at) { toasts.show("There's no room for a crumb just there.") }
}

pub fn drop_crumb_in_middle() { drop_crumb(@shot.place_at(vec2(0.5, 0.5))) }

pub fn start_round() { @world.start_round(Seeds.next()) }

// `way` is a direction in the window.
pub fn nudge_frogfish(way: Vec2) {
  @world.lead_frogfish(@world.hunter.at + @shot.orientation.to_reef(way) * 8)
}

pub fn drag(event: PointerEvent) { @world.lead_frogfish(place_under(event)) }

pub fn watch(chosen: Subject) {
  if chosen != @subject { @view_finder.loosen() }
  @subject = chosen
}

// The roster may have been open for a while, so the fish may be gone.
pub fn follow(name: Str) {
  if @world.shoal.survivor(name) is not none { return watch(:fish(name)) }
  toasts.show("{eater_of(name).subject} has swallowed {name}.")
  watch(after_losing(name))
}

fn eater_of(name: Str) -> Eater {
  @world.journal.eater_of(name) else panic("a fish only goes by being caught")
}

// Once a fish is eaten, the view turns to what ate it, unless that was a wild frogfish.
fn after_losing(name: Str) -> Subject {
  if eater_of(name) == :wild { :reef } else { :frogfish }
}

pub fn toggle_frogfish() {
  @subject = if @subject == :frogfish { :reef } else { :frogfish }
}

pub fn toggle_pause() { @is_paused = not @is_paused }

pub fn toggle_hurry() { @is_hurried = not @is_hurried }

// ## Running

fn pace() -> F32 {
  if @is_paused { 0 } else if @is_hurried { 4 } else { 1 }
}

// A browser may take its GPU away, as after a long sleep, and then have none for a while. The reef
// is kept on the CPU, so it carries on from where it was.
task find_gpu {
  loop {
    @has_gpu = await gpu.start()
    if @has_gpu == true {
      await gpu.lost()
      @has_gpu = none
    }

    await sleep(2s)
  }
}

task play {
  run while @has_gpu == true and @screen is some(canvas)

  scenery = Scenery(@world.size)
  var flourishes = Effects()
  var last_frame = await Window.next_frame(), unspent = tick_seconds / 4
  loop {
    now = await Window.next_frame()

    // A hidden tab gets no frames, so the gap is limited.
    ms = min(now - last_frame, 100.0)
    seconds = F32(ms / 1000.0)
    last_frame = now
    @reading.pass(@world.journal, ms.to_int_clamped(0, 100), covers.is_journal_in_view())
    unspent += seconds * pace()
    while unspent >= tick_seconds {
      tick()
      flourishes.follow(@world)
      unspent -= tick_seconds
    }

    aim_camera(seconds)
    graphics.resize_to_display(canvas)
    scenery.draw(canvas, @world, flourishes, @followed, @shot)
    @frames += 1
  }
}

fn tick() {
  @world.step(shown: @shot.orientation)
  if @subject is :fish(name) and @followed is none { @subject = after_losing(name) }
}

fn aim_camera(seconds: F32) {
  (clear, aspect) = (covers.clearing(), window_aspect())
  if @world.round is not none and not covers.has_card() {
    rim = @world.round_inset() - vec2(eye_reach, eye_reach)
    @view_finder.stand_back(rim, clear, @world.size, aspect)
  }

  fish = @followed.map(id => @world.shoal.fish[id].at)
  @view_finder.track(if @subject == :frogfish { @world.hunter.at } else { fish }, seconds)
  @view_finder.keep_in_view(fish, clear, @world.size, aspect, seconds)
  @shot = @view_finder.shot(@world.size, aspect)
}
