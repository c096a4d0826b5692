import test_tabs { BrowserTab, TestColor, css, open_blank_tab, open_tab, wait }

with test_tabs

fn open_stage(width: Int = 736, height: Int = 460) -> BrowserTab {
  tab = open_blank_tab()
  tab.add_gpu()
  tab.resize(width, height)
  tab.visit("/")
  wait(50ms)
  tab
}

// A test's GPU is slow, so this only draws the last moment.
fn watch(tab: BrowserTab, time: Duration) {
  tab.set_gpu_drawing(false)
  tab.set_frame_rate(15)
  wait(time)
  tab.set_gpu_drawing(true)
  wait(140ms)
}

fn is_blue(color: TestColor) -> Bool { color.b > color.r + 30 and color.b > color.g }

test "the silk is blue, and lies across the stage" {
  tab = open_stage()
  for x in [100.0, 368.0, 636.0] { expect is_blue(tab.color_at(css("canvas"), x, 300.0)) }
}

test "a browser with no GPU is told so" {
  tab = open_tab("/")
  wait(50ms)
  expect tab.is_visible("This page needs WebGPU.")
}
