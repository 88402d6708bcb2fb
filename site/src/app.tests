import shading { Vec2, vec2 }
import test_tabs { BrowserTab, TestColor, css, open_blank_tab, open_tab, wait }

with test_tabs

fn open_reef() -> BrowserTab {
  tab = open_blank_tab()
  tab.add_gpu()
  tab.resize(800, 500)
  tab.set_gpu_drawing(false)
  tab.visit("/")
  wait(100ms)
  tab
}

// Drawing is slow in a test, so it's only turned on for the frames that are looked at.
fn draw(tab: BrowserTab) {
  tab.set_gpu_drawing(true)
  wait(34ms)
  tab.set_gpu_drawing(false)
}

fn is_weed(color: TestColor) -> Bool { color.g > 40 and color.g > color.r + 25 and color.r < 110 }

fn is_sponge(color: TestColor) -> Bool { color.r > 130 and color.r > color.g }

// The window shows the reef at five pixels to the unit.
fn color_at(tab: BrowserTab, place: Vec2) -> TestColor {
  tab.color_at(css("canvas"), F64(place.x) * 5.0, F64(place.y) * 5.0)
}

fn tap(tab: BrowserTab, place: Vec2) {
  tab.point_at(css("canvas"), F64(place.x) * 5.0, F64(place.y) * 5.0)
  tab.pointer_down()
  tab.pointer_up()
}

test "a tap plants a sponge in the weed, and another pulls it up" {
  set_time_limit(3m)
  tab = open_reef()
  draw(tab)
  (place, flank) = (vec2(147, 50), vec2(146, 49))
  expect is_weed(color_at(tab, flank))
  tap(tab, place)
  wait(1s)
  draw(tab)
  expect is_sponge(color_at(tab, flank))
  tap(tab, place)
  draw(tab)
  expect is_weed(color_at(tab, flank))
}

test "a browser without WebGPU is told so" {
  tab = open_tab("/")
  wait(50ms)
  expect tab.is_visible("This reef needs a browser with WebGPU.")
}
