// Where on a reef a test of the page should look, and what it should see there. To drive the page,
// see visit.tests.
import shading { Vec2, direction, vec2 }
import test_tabs { TestColor }
import ./life/fish { Fish, Temperament }
import ./life/reef { Reef }
import ./page/card

// ## Choosing where to look

// The place that's farthest from any lump or fish, away from the edges and the page's own words.
pub fn open_meadow(reef: Reef) -> Vec2 {
  places = List
    .filled_by(300, k => vec2(F32(25 + k % 25 * 9 / 2), F32(25 + k / 25 * 4)))
    .map(place => place / vec2(160, 100) * reef.size)
  things = reef.lumps().map(lump => lump.at) + reef.shoal.fish.map(one => one.at)
  places.max_by(place => things.map(thing => (thing - place).length()).min() else 0)
    else panic("there are no places")
}

// A fish may be over part of a lump, and would take the tap.
pub fn bare_part(reef: Reef, center: Vec2) -> Vec2 {
  places = List.filled_by(8, k => center + direction(F32(k) * 0.785) * 3.5)
  places.first_where(at => reef.fish_near(at) is none) else panic("fish cover it")
}

// No lump or fish hides the floor there.
pub fn is_open_floor(reef: Reef, place: Vec2) -> Bool {
  reef.lumps().all(lump => lump.gap_to(place) > 3.5)
    and reef.shoal.fish.all(one => one.distance_to(place) > 5)
}

pub fn is_clear_of_fish(reef: Reef, place: Vec2) -> Bool {
  reef.shoal.fish.all(one => one.distance_to(place) > 3)
}

// A fish that's being swallowed.
pub fn victim_on(reef: Reef) -> Fish? {
  reef.shoal.fish.first_where(one => one.activity is :caught(_))
}

// The fish with the longest card.
pub fn busiest_fish(reef: Reef) -> Fish {
  reef.shoal.fish.max_by(one => card.partners(reef.shoal, one.id).size) else panic("there are 30")
}

// ## Telling colors apart

pub fn is_weed(color: TestColor) -> Bool {
  color.g > 40 and color.g > color.r + 25 and color.r < 110
}

pub fn is_sand(color: TestColor) -> Bool {
  color.r > 130 and color.g > 130 and color.r > color.b + 15
}

pub fn is_sponge(color: TestColor) -> Bool {
  color.r > 130 and color.r > min(color.g, color.b) + 55
}

pub fn is_gold(color: TestColor) -> Bool {
  color.r > 190 and color.g > 160 and color.r > color.b + 55
}

pub fn is_crust(color: TestColor) -> Bool {
  color.r > 240 and 205 < color.g < 240 and color.b < 140
}

pub fn is_mint(color: TestColor) -> Bool { color.g > 200 and color.g > color.r + 60 }

pub fn is_red(color: TestColor) -> Bool {
  color.r > 190 and color.r > color.g + 60 and color.r > color.b + 60
}

pub fn looks(color: TestColor, temperament: Temperament) -> Bool {
  match temperament {
    :bold => color.r > 200 and color.b < 150
    :steady => color.r > 200 and color.g > 200
    :timid => color.b > 200 and color.r < 200
  }
}
