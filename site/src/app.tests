import test_tabs { BrowserTab, TestColor, css, open_blank_tab, open_tab, wait }

with test_tabs

fn open_reef() -> BrowserTab {
  tab = open_blank_tab()
  tab.add_gpu()
  tab.resize(800, 500)
  tab.visit("/")
  wait(50ms)
  tab
}

fn is_weed(color: TestColor) -> Bool { color.g > 40 and color.g > color.r + 25 and color.r < 110 }

test "the floor is covered in weed" {
  tab = open_reef()
  expect is_weed(tab.color_at(css("canvas"), 400.0, 250.0))
}

test "a browser without WebGPU is told so" {
  tab = open_tab("/")
  wait(50ms)
  expect tab.is_visible("This reef needs a browser with WebGPU.")
}
