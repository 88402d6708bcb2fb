// How a test drives the page and reads it. To choose where to look, see probes.tests.
import shading { Vec2, direction, vec2 }
import test_tabs { BoundingBox, BrowserTab, TestColor, css, open_blank_tab, wait }
import ./fit { Fit }
import ./life/clock { ticks_per_second }
import ./life/reef { Reef }
import ./probes { is_crust, is_sponge }
import ./stage { Seeds }

// A test's page has few frames, since each one has to be run.
const frames_per_second = 10
pub const frame: Duration = 1s / frames_per_second

const ticks_per_frame = ticks_per_second / frames_per_second
const hurried_pace = 4

// The page, and a reef of the test's own that tells it what the page should have. The methods here
// keep that reef in step with time, rounds and drags. What a tap or a key does to it is for the
// test to say, as in `visit.reef.plant(place)`.
pub type Visit {
  pub readonly tab: BrowserTab,
  pub reef: Reef,
  width: Int,
  height: Int,
  is_paused: Bool = true,
  is_hurried: Bool = false,
  rounds: Int = 0,
}

// ## Opening

// The page starts paused for someone who has asked for less motion. A touch screen has larger
// buttons.
pub fn open_page(width: Int, height: Int, has_touch: Bool, wants_less_motion: Bool) -> BrowserTab {
  tab = open_blank_tab()
  if has_touch { tab.add_touch_screen() }
  tab.set_reduced_motion(wants_less_motion)
  tab.add_gpu()
  tab.resize(width, height)
  tab.set_gpu_drawing(false)
  tab.set_frame_rate(frames_per_second)
  tab.visit("/")
  wait(frame * 3)
  tab
}

// It starts paused.
pub fn Visit.new(width: Int = 800, height: Int = 500, has_touch: Bool = false) -> Visit {
  tab = open_page(width, height, has_touch, wants_less_motion: true)
  Visit { tab, reef: Reef.lived_in(stage.seed, F32(width) / F32(height)), width, height }
}

pub fn Visit.resize(edit self, width: Int, height: Int) {
  (@width, @height) = (width, height)
  @tab.resize(width, height)
  @wait(frame * 2)
}

// ## Rounds

// A file whose tests start rounds says `with Seeds = CountedSeeds {}`, so that round N has seed N.
pub shared type CountedSeeds { pub drawn: Int = 0 }

pub CountedSeeds is Seeds {
  fn next(edit self) -> Int {
    @drawn += 1
    @drawn
  }
}

// It starts paused, in its first round.
pub fn Visit.racing(width: Int = 800, height: Int = 500) -> Visit {
  var visit = Visit(width: width, height: height)
  visit.start_round()
  visit
}

pub fn Visit.start_round(edit self) {
  @tab.press("w")
  @rounds += 1
  @reef.start_round(@rounds)
}

// ## Time

pub fn Visit.toggle_pause(edit self, by_key: Bool = false) {
  if by_key { @tab.press("p") } else { @tab.click("Pause") }
  @is_paused = not @is_paused
}

pub fn Visit.toggle_hurry(edit self, by_key: Bool = false) {
  if by_key { @tab.press("h") } else { @tab.click("Hurry") }
  @is_hurried = not @is_hurried
}

// Lets the viewer's own time pass. The reef moves too, unless it's paused.
pub fn Visit.wait(edit self, time: Duration) {
  @wait_and_watch(time, _ => {})
}

// The same, with a look at the test's reef after each of its ticks.
pub fn Visit.wait_and_watch(edit self, time: Duration, look: fn(Reef)) {
  wait(time)
  if @is_paused { return }
  if time.ms() % frame.ms() != 0 { panic("the reef only moves by whole frames") }
  pace = if @is_hurried { hurried_pace } else { 1 }
  for _ in 0..time.ms() / frame.ms() * ticks_per_frame * pace {
    @reef.step()
    look(@reef)
  }
}

// Unpauses the reef for a while.
pub fn Visit.play(edit self, time: Duration) {
  require @is_paused

  @toggle_pause()
  @wait(time)
  @toggle_pause()
}

// Plays until the reef shows what the test is waiting for.
pub fn Visit.play_until(edit self, is_ready: fn(Reef) -> Bool) {
  require not @is_hurried

  @play(@foresee(is_ready).0)
}

// Plays for this much of the reef's time, most of it in a hurry.
pub fn Visit.skip_ahead(edit self, time: Duration) {
  require not @is_hurried

  frames = time.ms() / frame.ms()
  @toggle_hurry()
  @play(frame * (frames / hurried_pace))
  @toggle_hurry()
  @play(frame * (frames % hurried_pace))
}

// How much of the reef's time it will take to be ready, in whole frames, and how it will be then.
pub fn Visit.foresee(self, is_ready: fn(Reef) -> Bool) -> (Duration, Reef) {
  var later = copy @reef, time = 0s
  while not is_ready(later) {
    if time >= 5m { panic("it didn't happen within five minutes") }
    for _ in 0..ticks_per_frame { later.step() }
    time += frame
  }

  (time, later)
}

// How the reef will be after one more frame in a hurry.
pub fn after_hurried_frame(reef: Reef) -> Reef {
  var later = copy reef
  for _ in 0..ticks_per_frame * hurried_pace { later.step() }

  later
}

// ## The pointer
// A place on the reef is taken to be where it is while the whole reef is shown.

pub fn Visit.fit(self) -> Fit {
  Fit { reef_size: @reef.size, window: vec2(F32(@width), F32(@height)) }
}

pub fn Visit.place_at(self, x: F32, y: F32) -> Vec2 { @fit().place_at(vec2(x, y)) }

// This is for a close-up, or a press that has to be on one exact pixel. Otherwise give a place.
pub fn Visit.point_at_pixel(self, pixel: Vec2) {
  @tab.point_at(css("canvas"), F64(pixel.x), F64(pixel.y))
}

pub fn Visit.point_at(self, place: Vec2) { @point_at_pixel(@fit().pixel_of(place)) }

pub fn Visit.press(self, place: Vec2) {
  @point_at(place)
  @tab.pointer_down()
}

pub fn Visit.tap(self, place: Vec2) {
  @press(place)
  @tab.pointer_up()
}

pub fn Visit.hold(edit self, place: Vec2, time: Duration = 600ms) {
  @press(place)
  @wait(time)
  @tab.pointer_up()
}

pub fn Visit.drag_to(edit self, place: Vec2, from: Vec2 = vec2(80, 96)) {
  @press(from)
  @point_at(place)
  @tab.pointer_up()
  @reef.lead_frogfish(place)
}

pub fn Visit.finger_down(self, place: Vec2, finger: Int = 1) {
  pixel = @fit().pixel_of(place)
  @tab.finger_down(css("canvas"), F64(pixel.x), F64(pixel.y), finger: finger)
}

pub fn Visit.finger_move(self, place: Vec2, finger: Int = 1) {
  pixel = @fit().pixel_of(place)
  @tab.finger_move(css("canvas"), F64(pixel.x), F64(pixel.y), finger: finger)
}

// ## The page's words

// Chooses a fish in the roster.
pub fn Visit.follow(self, name: Str) {
  @tab.click("Meet the shoal")
  @tab.click(name)
}

// Whose card is showing.
pub fn Visit.followed(self) -> Text? {
  cards = @tab.texts(css(".fish-card h2"))
  expect cards.size <= 1 and cards.size == @tab.count(css(".fish-card"))
  cards.first()
}

// A fish's card says how many lumps there are.
pub fn Visit.count_lumps(self) -> Int {
  @follow(@reef.shoal.fish[0].name)
  words = @tab.texts(css(".fish-card p"))[1].words().list()
  @tab.click("Stop following")
  words[4].to_int() else panic("the card gives no count")
}

pub fn Visit.roster(self) -> List<Text> {
  @tab.click("Meet the shoal")
  cells = @tab.texts(css(".roster tbody td"))
  @tab.click("Close")
  cells
}

// The figures, and then any verdict.
pub fn Visit.score(self) -> List<Text> { @tab.texts(css(".score > *")) }

// The lines that show, from the oldest.
pub fn Visit.journal(self) -> List<Text> { @tab.texts(css(".journal li")) }

// ## The layout

// All that lies over the reef, but for tags and notices.
pub fn Visit.covers(self) -> List<BoundingBox> {
  @tab.bounding_boxes(css(".masthead, .toolbar, .journal, .fish-card"))
}

pub fn Visit.is_in_window(self, box: BoundingBox) -> Bool {
  box.x >= 0.0
    and box.y >= 0.0
    and box.x + box.width <= F64(@width)
    and box.y + box.height <= F64(@height)
}

pub fn Visit.is_in_view(self, box: BoundingBox) -> Bool {
  @is_in_window(box) and not @covers().any(cover => cover.overlaps(box))
}

// ## The picture

// Drawing is slow in a test, so it's only turned on for the frames that are looked at.
pub fn Visit.draw(edit self) {
  @tab.set_gpu_drawing(true)
  @wait(frame * 2)
  @tab.set_gpu_drawing(false)
}

pub fn Visit.color_at(self, place: Vec2) -> TestColor {
  pixel = @fit().pixel_of(place)
  @tab.color_at(css("canvas"), F64(pixel.x), F64(pixel.y))
}

// Eight colors from a circle, since any one pixel of a sponge may be in a hole.
pub fn Visit.colors_around(self, center: Vec2, radius: F32) -> List<TestColor> {
  List.filled_by(8, k => @color_at(center + direction(F32(k) * 0.785) * radius))
}

pub fn Visit.shows_lump(self, place: Vec2, radius: F32 = 2) -> Bool {
  @colors_around(place, radius).count(is_sponge) >= 4
}

// This asks more than `not shows_lump`.
pub fn Visit.shows_no_lump(self, place: Vec2, radius: F32 = 2) -> Bool {
  @colors_around(place, radius).count(is_sponge) <= 1
}

pub fn Visit.shows_crumb(self, place: Vec2) -> Bool {
  @colors_around(place, 0.5).count(is_crust) >= 3
}
