// Helpers for the tests of the page.
import shading { Vec2, direction, vec2 }
import test_tabs { BoundingBox, BrowserTab, TestColor, css, open_blank_tab, wait }
import ./life/fish { Fish, Temperament }
import ./life/reef { Reef }
import ./stage { Seeds }

// ## Driving the page

// The reef that the page opens with, so that a test knows where to look.
pub fn opening(width: Int = 800, height: Int = 500) -> Reef {
  Reef.lived_in(stage.seed, F32(width) / F32(height))
}

// The page starts paused for someone who has asked for less motion.
pub fn open_reef(width: Int = 800, height: Int = 500, has_touch: Bool = false) -> BrowserTab {
  tab = open_blank_tab()
  if has_touch { tab.add_touch_screen() }
  tab.set_reduced_motion(true)
  tab.add_gpu()
  tab.resize(width, height)
  tab.set_gpu_drawing(false)
  tab.set_frame_rate(10)
  tab.visit("/")
  wait(300ms)
  tab
}

// Rounds are numbered from `first`.
pub shared type CountedSeeds { pub first: Int = 1, pub drawn: Int = 0 }

pub CountedSeeds is Seeds {
  fn next(edit self) -> Int {
    @drawn += 1
    @first + @drawn - 1
  }
}

// The page and the test's own reef, both in their first round.
pub fn open_race(width: Int = 800, height: Int = 500) -> (BrowserTab, Reef) {
  tab = open_reef(width: width, height: height)
  var reef = opening(width: width, height: height)
  tab.press("w")
  reef.start_round(1)
  (tab, reef)
}

pub fn score_on(tab: BrowserTab) -> List<Text> { tab.texts(css(".score > *")) }

// Drawing is slow in a test, so it's only turned on for the frames that are looked at.
pub fn draw(tab: BrowserTab) {
  tab.set_gpu_drawing(true)
  wait(200ms)
  tab.set_gpu_drawing(false)
}

pub fn play(tab: BrowserTab, time: Duration) {
  tab.click("Pause")
  wait(time)
  tab.click("Pause")
}

// Plays the page and the test's own reef together, until the reef shows what the test is waiting
// for.
pub fn play_until(tab: BrowserTab, edit reef: Reef, is_ready: fn(Reef) -> Bool) {
  play(tab, 100ms * frames_until(edit reef, is_ready))
}

// Plays for this many tenths of a second of the reef's time, most of them in a hurry.
pub fn skip_ahead(tab: BrowserTab, tenths: Int) {
  tab.click("Hurry")
  play(tab, 100ms * (tenths / 4))
  tab.click("Hurry")
  play(tab, 100ms * (tenths % 4))
}

// Plays the test's own reef, a tenth of a second at a time.
pub fn frames_until(edit reef: Reef, is_ready: fn(Reef) -> Bool) -> Int {
  var frames = 0
  while not is_ready(reef) {
    if frames == 3000 { panic("it didn't happen within five minutes") }
    for _ in 0..6 { reef.step() }
    frames += 1
  }

  frames
}

pub fn tap(tab: BrowserTab, place: Vec2) {
  tab.point_at(css("canvas"), F64(place.x) * 5.0, F64(place.y) * 5.0)
  tab.pointer_down()
  tab.pointer_up()
}

pub fn hold(tab: BrowserTab, place: Vec2, time: Duration = 600ms) {
  tab.point_at(css("canvas"), F64(place.x) * 5.0, F64(place.y) * 5.0)
  tab.pointer_down()
  wait(time)
  tab.pointer_up()
}

pub fn drag_to(tab: BrowserTab, place: Vec2, from: Vec2 = vec2(80, 96)) {
  tab.point_at(css("canvas"), F64(from.x) * 5.0, F64(from.y) * 5.0)
  tab.pointer_down()
  tab.point_at(css("canvas"), F64(place.x) * 5.0, F64(place.y) * 5.0)
  tab.pointer_up()
}

// A fish's card says how many lumps there are.
pub fn count_lumps(tab: BrowserTab, reef: Reef) -> Int {
  tab.click("Meet the shoal")
  tab.click(reef.shoal.fish[0].name)
  words = tab.texts(css(".fish-card p"))[1].words().list()
  tab.click("Stop following")
  words[4].to_int() else panic("the card gives no count")
}

pub fn roster_on(tab: BrowserTab) -> List<Text> {
  tab.click("Meet the shoal")
  cells = tab.texts(css(".roster tbody td"))
  tab.click("Close")
  cells
}

pub fn is_inside(box: BoundingBox, width: Int, height: Int) -> Bool {
  box.x >= 0.0
    and box.y >= 0.0
    and box.x + box.width <= F64(width)
    and box.y + box.height <= F64(height)
}

// ## Choosing where to look

// The place that's farthest from any lump or fish, away from the edges and the page's own words.
pub fn open_meadow(reef: Reef) -> Vec2 {
  places = List
    .filled_by(300, k => vec2(F32(25 + k % 25 * 9 / 2), F32(25 + k / 25 * 4)))
    .map(place => place / vec2(160, 100) * reef.size)
  things = reef.lumps().map(lump => lump.at) + reef.shoal.fish.map(one => one.at)
  places.max_by(place => things.map(thing => (thing - place).length()).min() else 0)
    else panic("there are no places")
}

// A fish may be over part of a lump, and would take the tap.
pub fn bare_part(reef: Reef, center: Vec2) -> Vec2 {
  places = List.filled_by(8, k => center + direction(F32(k) * 0.785) * 3.5)
  places.first_where(at => reef.fish_near(at) is none) else panic("fish cover it")
}

// No lump or fish hides the floor there.
pub fn is_open_floor(reef: Reef, place: Vec2) -> Bool {
  reef.lumps().all(lump => lump.gap_to(place) > 3.5)
    and reef.shoal.fish.all(one => one.distance_to(place) > 5)
}

pub fn is_clear_of_fish(reef: Reef, place: Vec2) -> Bool {
  reef.shoal.fish.all(one => one.distance_to(place) > 3)
}

// A fish that's being swallowed.
pub fn victim_on(reef: Reef) -> Fish? {
  reef.shoal.fish.first_where(one => one.activity is :caught(_))
}

// ## Reading the picture

// The window shows the reef at five pixels to the unit.
pub fn color_at(tab: BrowserTab, place: Vec2) -> TestColor {
  tab.color_at(css("canvas"), F64(place.x) * 5.0, F64(place.y) * 5.0)
}

// Eight colors from a circle, since any one pixel of a sponge may be in a hole.
pub fn colors_around(tab: BrowserTab, center: Vec2, radius: F32) -> List<TestColor> {
  List.filled_by(8, k => color_at(tab, center + direction(F32(k) * 0.785) * radius))
}

pub fn is_weed(color: TestColor) -> Bool {
  color.g > 40 and color.g > color.r + 25 and color.r < 110
}

pub fn is_sand(color: TestColor) -> Bool {
  color.r > 130 and color.g > 130 and color.r > color.b + 15
}

pub fn is_sponge(color: TestColor) -> Bool {
  color.r > 130 and color.r > min(color.g, color.b) + 55
}

pub fn is_gold(color: TestColor) -> Bool {
  color.r > 190 and color.g > 160 and color.r > color.b + 55
}

pub fn is_crust(color: TestColor) -> Bool {
  color.r > 240 and 205 < color.g < 240 and color.b < 140
}

pub fn is_mint(color: TestColor) -> Bool { color.g > 200 and color.g > color.r + 60 }

pub fn is_red(color: TestColor) -> Bool {
  color.r > 190 and color.r > color.g + 60 and color.r > color.b + 60
}

pub fn looks(color: TestColor, temperament: Temperament) -> Bool {
  match temperament {
    :bold => color.r > 200 and color.b < 150
    :steady => color.r > 200 and color.g > 200
    :timid => color.b > 200 and color.r < 200
  }
}
