// The tests of the page. Their helpers come first.
import test_tabs { BrowserTab, TestColor, css, open_blank_tab, open_tab, wait }

with test_tabs

// --- Opening the page ---

fn open_rehearsal(width: Int = 736, height: Int = 460) -> BrowserTab {
  tab = open_blank_tab()
  tab.add_gpu()
  tab.resize(width, height)
  tab.visit("/")
  wait(50ms)
  tab
}

fn open_stage(width: Int = 736, height: Int = 460) -> BrowserTab {
  tab = open_rehearsal(width, height)
  tab.click("Gust")
  tab
}

// This uses no pointer at all.
fn open_stage_by_keys(tool_key: Str) -> BrowserTab {
  tab = open_rehearsal()
  tab.press(tool_key)
  tab.press("tab")
  tab
}

fn open_calm_with_shears() -> BrowserTab {
  tab = open_stage_by_keys("3")
  tab.type("Wind", "0")
  tab.set_gpu_drawing(false)
  wait(4s)
  tab
}

// A test's GPU is slow, so this only draws the last moment.
fn watch(tab: BrowserTab, time: Duration) {
  tab.set_gpu_drawing(false)
  tab.set_frame_rate(15)
  wait(time)
  tab.set_gpu_drawing(true)
  wait(140ms)
}

// --- Using the tools ---

fn tap(tab: BrowserTab, x: F64, y: F64) {
  tab.point_at(css("canvas"), x, y)
  tab.pointer_down()
  tab.pointer_up()
}

// The pointer is still down at the end.
fn drag(tab: BrowserTab, from: (F64, F64), to: (F64, F64)) {
  tab.point_at(css("canvas"), from.0, from.1)
  tab.pointer_down()
  tab.point_at(css("canvas"), to.0, to.1)
}

fn tap_the_corners(tab: BrowserTab) {
  for (x, y) in [(46.0, 155.0), (690.0, 155.0), (46.0, 360.0), (690.0, 360.0)] { tap(tab, x, y) }
}

// In a calm, each of these takes 25 stitches.
fn sew_hem_to_hem(tab: BrowserTab, x: F64) {
  drag(tab, (x, 130.0), (x, 385.0))
  tab.pointer_up()
}

type Ending = lifted | canceled | fan_picked_up

fn end_touch(tab: BrowserTab, ending: Ending) {
  if ending == :fan_picked_up { tab.press("1") }
  if ending == :canceled { tab.cancel_touch() } else { tab.finger_up() }
}

// --- Reading the figures ---

fn figures_of(tab: BrowserTab) -> Text { tab.texts(css(".figures span")).join(" ") }

const untouched = "24,000 in the sheet + 0 flying = 24,000 links, in 235 threads"

fn spool_of(tab: BrowserTab) -> Text { tab.texts(css(".spool")).join(" ") }

const full_spool = "0 stitches sewn + 500 on the spool"

fn numbers_in(text: Str) -> List<Int> {
  text.replace(",", "").split(' ').list().filter_map(word => word.to_int())
}

data Counts { in_sheet: Int, flying: Int, total: Int, threads: Int, sewn: Int, on_spool: Int }

// The numbers that the page shows.
fn counts_on(tab: BrowserTab) -> Counts {
  [in_sheet, flying, total, threads] = numbers_in(figures_of(tab)) else panic("there are 4 figures")
  [sewn, on_spool] = numbers_in(spool_of(tab)) else panic("the spool has 2 figures")
  Counts { in_sheet, flying, total, threads, sewn, on_spool }
}

// --- Looking at the picture ---

fn color(tab: BrowserTab, x: F64, y: F64) -> TestColor { tab.color_at(css("canvas"), x, y) }

// The colors at 100 points that are scattered evenly over a rectangle of the window.
fn colors_in(tab: BrowserTab, left: F64, top: F64, width: F64, height: F64) -> List<TestColor> {
  List.filled_by(100, k => {
    color(tab, left + width * F64(k) / 100.0, top + height * F64(k * 61 % 100) / 100.0)
  })
}

fn is_blue(seen: TestColor) -> Bool { seen.b > seen.r + 30 and seen.b > seen.g }

// The sky can be blue too, but not so purely.
fn is_silk(seen: TestColor) -> Bool { is_blue(seen) and seen.g > seen.r + 20 }

fn is_red(seen: TestColor) -> Bool { seen.r > 2 * seen.g and seen.r > 2 * seen.b }

fn is_pinhead(seen: TestColor) -> Bool { is_red(seen) and seen.r > 170 }

fn is_bright(seen: TestColor) -> Bool { seen.r > 220 and seen.g > 210 }

fn is_warm(seen: TestColor) -> Bool { seen.r > 130 and seen.r > seen.b + 40 }

fn is_gold(seen: TestColor) -> Bool { seen.r > 190 and seen.g > 140 and seen.r > seen.b + 50 }

// A crest may hide any one part of a tear, so this looks all over the right of the sheet.
fn gaps_on_the_right(tab: BrowserTab) -> Int {
  colors_in(tab, 420.0, 240.0, 200.0, 90.0).count(seen => seen.b < 40)
}

// How many fine, pale lines cross 150 pixels of a row.
fn threads_across(tab: BrowserTab, left: F64, y: F64) -> Int {
  greens = List.filled_by(150, k => color(tab, left + F64(k), y).g)
  List.filled_by(146, k => greens[k + 2] - max(greens[k], greens[k + 4])).count(rise => rise > 35)
}

fn silk_in_the_sky(tab: BrowserTab) -> Int {
  [68.0, 268.0, 468.0].map(left => colors_in(tab, left, 50.0, 200.0, 90.0).count(is_silk)).sum()
}

// How sharply the brightness varies along a row of the window.
fn roughness(tab: BrowserTab, y: F64) -> Int {
  greens = List.filled_by(20, k => color(tab, 500.0 + F64(k) * 8.0, y).g)
  List.filled_by(18, k => (greens[k] - 2 * greens[k + 1] + greens[k + 2]).abs()).sum()
}

// How far the blue rises and falls in all, along a row of the window.
fn contrast(tab: BrowserTab, y: F64) -> Int {
  blues = List.filled_by(40, k => color(tab, 500.0 + F64(k) * 4.0, y).b)
  List.filled_by(39, k => (blues[k + 1] - blues[k]).abs()).sum()
}

// The pin would stand a little above the place that was touched.
fn has_pin_in_the_middle(tab: BrowserTab) -> Bool {
  colors_in(tab, 358.0, 240.0, 20.0, 28.0).any(is_pinhead)
}

// How many pixels of gold there are in part of a column of the window.
fn gold_down(tab: BrowserTab, x: F64, top: F64, bottom: F64) -> Int {
  List.filled_by(40, k => color(tab, x, top + (bottom - top) * F64(k) / 40.0)).count(is_gold)
}

fn gold_along(tab: BrowserTab, y: F64) -> Int {
  List.filled_by(300, k => color(tab, 60.0 + F64(k) * 2.0, y)).count(is_gold)
}

// --- Measuring the controls ---

fn controls_fit(tab: BrowserTab, width: F64, height: F64) -> Bool {
  // The front corners are pinned 26 below the middle of the picture.
  camera = scene.camera(width, height)
  front_hem = F64((26 - camera.top_left.y) / camera.size.y) * height
  boxes = tab.bounding_boxes(css("footer :is(input, button, .figures)"))
  boxes.all(box => 0.0 <= box.x <= width - box.width and front_hem <= box.y <= height - box.height)
    and boxes.all(box => boxes.count(other => other.overlaps(box)) == 1)
    and tab.bounding_box(css("input")).width >= 48.0
}

fn cramped_windows(tab: BrowserTab) -> List<(Int, Int)> {
  tab.set_gpu_drawing(false)
  var cramped = List<(Int, Int)>()
  for width in [304, 320, 390, 480, 500, 568, 667, 724, 768, 844, 1000, 1030, 1400] {
    for height in [320, 390, 500, 540, 600, 700, 900] {
      tab.resize(width, height)
      if max(width, height) >= 480 and not controls_fit(tab, F64(width), F64(height)) {
        cramped.push((width, height))
      }
    }
  }

  cramped
}

// --- Tests of the stage ---

test "the silk is blue, lies across the stage and carries a ship" {
  set_time_limit(5m)
  tab = open_stage()
  for x in [100.0, 368.0, 636.0] { expect is_blue(color(tab, x, 300.0)) }

  // These are the ship's sails.
  expect colors_in(tab, 405.0, 170.0, 50.0, 50.0).count(seen => seen.r > 130 and seen.r > seen.b)
    > 15
}

// A thread is about three pixels wide, and the boards would show where one was left out.
test "whole silk is drawn with no row or column missing" {
  set_time_limit(5m)
  tab = open_stage()
  tab.type("Wind", "0")
  watch(tab, 3s)
  for y in 172..366 { expect color(tab, 600.0, F64(y)).b > 80 }
  for x in 54..684 by 2 { expect color(tab, F64(x), 320.0).b > 80 }
}

test "the stage opens on a sunset, which a gale darkens" {
  set_time_limit(5m)
  tab = open_stage()
  expect is_red(color(tab, 10.0, 80.0)) and is_red(color(tab, 726.0, 80.0))
  expect is_red(color(tab, 368.0, 8.0))
  expect is_warm(color(tab, 368.0, 396.0)) and not is_warm(color(tab, 402.0, 396.0))
  pasteboard = color(tab, 400.0, 155.0)
  expect 30 < pasteboard.r < pasteboard.b < 110
  expect is_warm(color(tab, 400.0, 136.0))
  expect is_bright(color(tab, 232.0, 98.0))  // This is the sun.
  expect is_bright(color(tab, 604.0, 93.0))  // This is the lighthouse's lantern.
  expect is_warm(color(tab, 128.0, 72.0))    // This is a cloud.

  // This is the wire on which the moon waits.
  expect color(tab, 456.0, 80.0).g > color(tab, 452.0, 80.0).g + 5

  tab.type("Wind", "100")
  watch(tab, 4s)
  expect not is_warm(color(tab, 400.0, 136.0)) and not is_bright(color(tab, 232.0, 98.0))
}

test "night falls, and the moon and stars take the sun's place" {
  set_time_limit(5m)
  tab = open_stage()
  expect not is_bright(color(tab, 456.0, 70.0)) and color(tab, 363.0, 96.0).g < 150
  watch(tab, 36s)
  expect is_bright(color(tab, 456.0, 70.0)) and color(tab, 363.0, 96.0).g > 150
  expect is_blue(color(tab, 226.0, 98.0))

  // The lighthouse's beam points left.
  expect color(tab, 572.0, 94.0).r > 100 and color(tab, 636.0, 94.0).r < 60
}

test "the rehearsal plays until the silk is touched, and can be started again" {
  set_time_limit(5m)
  tab = open_rehearsal()
  expect tab.texts(css(".hint")) == ["A Sea of Silk. Touch the silk to take over."]
  watch(tab, 9s)
  expect tab.has_text(css(".hint"), "One hooked thread") and tab.value("Wind") == "35"

  tap(tab, 368.0, 60.0)
  watch(tab, 8s)
  expect tab.has_text(css(".hint"), "Drag to sweep wind") and figures_of(tab) == untouched

  tab.click("Rehearse")
  expect tab.has_text(css(".hint"), "A Sea of Silk.")
}

test "Rehearse begins by mending away every seam and tear" {
  set_time_limit(5m)
  tab = open_stage()
  tab.click("Needle")
  sew_hem_to_hem(tab, 202.0)
  watch(tab, 0ms)
  tab.click("Shears")
  tap(tab, 368.0, 268.0)
  watch(tab, 2s)
  expect counts_on(tab).threads > 300 and counts_on(tab).sewn > 20

  tab.click("Rehearse")
  watch(tab, 4s)
  expect figures_of(tab) == untouched and spool_of(tab) == full_spool
}

// --- Tests of the tools together ---

test "a button or a number picks up a tool, and the page says how to use it" {
  tab = open_tab("/")
  tab.click("Shears")
  expect tab.texts(css(".segmented [aria-pressed=true]")) == ["Shears"]
  expect tab.has_text(css(".hint"), "Tap to make a small cut")
  expect tab.has_text(css(".hint"), "drag a loop to free a scrap")
  tab.press("1")
  expect tab.texts(css(".segmented [aria-pressed=true]")) == ["Gust"]
  expect tab.has_text(css(".hint"), "Drag to sweep wind")
}

test "the fan, the shears and the needle show under the pointer, until it leaves the stage" {
  set_time_limit(5m)
  tab = open_stage()
  for (tool, left, top) in [
    ("Gust", 570.0, 285.0), ("Shears", 570.0, 285.0), ("Needle", 600.0, 265.0),
  ] {
    tab.click(tool)
    watch(tab, 0ms)
    expect colors_in(tab, left, top, 45.0, 35.0).count(is_warm) == 0

    tab.point_at(css("canvas"), 600.0, 300.0)
    watch(tab, 0ms)
    expect colors_in(tab, left, top, 45.0, 35.0).count(is_warm) > 2
  }
}

// At this size, the middle of the sheet is at (368, 268), and an arrow moves the hand 8 pixels.
test "each tool does by the keyboard just what it does by the pointer" {
  set_time_limit(5m)
  (tool_key, arrow, x, y) = each(
    ("1", "left", -8.0, 0.0),
    ("2", "up", 0.0, -8.0),
    ("3", "down", 0.0, 8.0),
    ("4", "right", 8.0, 0.0),
    ("5", "down", 0.0, 8.0),
  )

  var outcomes = List<(Text, List<TestColor>)>()
  for uses_keys in [true, false] {
    tab = open_stage_by_keys(tool_key)
    tab.set_gpu_drawing(false)
    if not uses_keys { tab.point_at(css("canvas"), 368.0, 268.0) }
    wait(100ms)
    if uses_keys { tab.key_down("space") } else { tab.pointer_down() }
    for move in 1..=6 {
      wait(100ms)
      if uses_keys {
        tab.press(arrow)
      } else {
        tab.point_at(css("canvas"), 368.0 + x * F64(move), 268.0 + y * F64(move))
      }
    }

    // A run takes 1.2 seconds in all, so that the next one's frames come at the same moments.
    wait(400ms)
    tab.set_gpu_drawing(true)
    wait(50ms)
    outcomes.push((figures_of(tab) + spool_of(tab), colors_in(tab, 308.0, 208.0, 120.0, 120.0)))
    tab.close()
  }

  expect outcomes[0] == outcomes[1]
}

test "the focused stage explains its keys, shows the hand with Pins, and lets go when it's left" {
  set_time_limit(5m)
  tab = open_stage_by_keys("4")
  expect tab.is_visible(css("#keys")) and not is_warm(color(tab, 380.0, 268.0))
  tab.press("right")
  watch(tab, 0ms)
  expect is_warm(color(tab, 380.0, 268.0))

  tab.press("3")
  tab.key_down("space")
  watch(tab, 0ms)
  tab.press("tab")
  tab.key_up("space")
  expect not tab.is_visible(css("#keys"))

  tab.press("shift+tab")
  tab.press("right")
  watch(tab, 200ms)
  expect figures_of(tab) == untouched
}

// --- Tests of Gust and the hook ---

test "a gust at the back of the sheet lifts silk in front of the sky" {
  set_time_limit(5m)
  tab = open_stage()
  expect not is_blue(color(tab, 400.0, 142.0))
  tab.point_at(css("canvas"), 400.0, 175.0)
  tab.pointer_down()
  watch(tab, 1s)
  expect is_blue(color(tab, 400.0, 142.0))
}

test "the hook shows under the pointer, and pleats the silk far along its thread" {
  set_time_limit(5m)
  tab = open_stage()
  tab.type("Wind", "0")
  tab.click("Hook")
  tab.point_at(css("canvas"), 250.0, 280.0)
  watch(tab, 3s)
  expect is_warm(color(tab, 252.0, 276.0))
  smooth = roughness(tab, 280.0)

  drag(tab, (250.0, 280.0), (250.0, 210.0))
  watch(tab, 2s)
  expect roughness(tab, 280.0) > 3 * smooth

  // This is about 900. The pleats' shape alone, without their shading, would come to about 500.
  expect contrast(tab, 275.0) > 700
}

// --- Tests of the shears ---

test "a tap of the shears opens a tear far from the cut, and Mend closes it" {
  set_time_limit(5m)
  tab = open_stage()
  expect figures_of(tab) == untouched and gaps_on_the_right(tab) == 0
  tab.click("Shears")
  tap(tab, 300.0, 268.0)
  watch(tab, 4s)
  expect gaps_on_the_right(tab) >= 6
  expect figures_of(tab) != untouched and figures_of(tab).contains("= 24,000 links")

  tab.click("Mend")
  watch(tab, 4s)
  expect figures_of(tab) == untouched and gaps_on_the_right(tab) == 0
}

test "a tear has a fringe, and its loose threads are seen in the sky" {
  set_time_limit(5m)
  tab = open_stage()
  expect threads_across(tab, 280.0, 115.0) == 0 and threads_across(tab, 280.0, 262.0) == 0
  tab.click("Shears")
  tap(tab, 300.0, 268.0)
  tab.hover("Mend")
  watch(tab, 10s)
  expect threads_across(tab, 280.0, 262.0) > 8

  // The glints alone, without their threads, would come to about four.
  expect [100.0, 115.0, 130.0].map(y => threads_across(tab, 280.0, y)).sum() > 6

  // Only a glint is as bright as this.
  expect List.filled_by(150, k => color(tab, 280.0 + F64(k), 115.0).b).has(255)

  Counts { in_sheet, flying, total, .. } = counts_on(tab)
  expect flying > 500 and in_sheet + flying == 24_000 and total == 24_000
}

test "someone with only a keyboard can nick the silk" {
  set_time_limit(5m)
  tab = open_stage_by_keys("3")
  tab.press("space")
  watch(tab, 200ms)
  expect figures_of(tab) != untouched
}

test "a second finger doesn't drag the shears across the sheet" {
  set_time_limit(5m)
  tab = open_stage()
  tab.click("Shears")
  tab.finger_down(css("canvas"), 200.0, 270.0)
  tab.finger_down(css("canvas"), 500.0, 270.0, finger: 2)
  tab.finger_move(css("canvas"), 550.0, 270.0, finger: 2)
  tab.finger_up(finger: 2)
  watch(tab, 200ms)
  expect figures_of(tab) == untouched

  tab.finger_up()
  watch(tab, 200ms)
  expect figures_of(tab) != untouched
}

test "a touch that the browser cancels isn't a tap of the shears" {
  set_time_limit(5m)
  tab = open_stage()
  tab.click("Shears")
  tab.finger_down(css("canvas"), 300.0, 268.0)
  watch(tab, 100ms)
  tab.cancel_touch()
  watch(tab, 200ms)
  expect figures_of(tab) == untouched

  // A finger that lifts leaves the stage at once too, but has tapped.
  tab.finger_down(css("canvas"), 300.0, 268.0)
  tab.finger_up()
  watch(tab, 200ms)
  expect figures_of(tab) != untouched
}

test "a fan that's picked up partway through a drag of the shears doesn't cut" {
  set_time_limit(5m)
  tab = open_stage()
  tab.click("Shears")
  drag(tab, (300.0, 60.0), (300.0, 90.0))
  watch(tab, 100ms)
  tab.press("1")
  tab.point_at(css("canvas"), 300.0, 300.0)
  watch(tab, 200ms)
  expect figures_of(tab) == untouched
}

test "a scrap that's cut out is seen against the sunset" {
  set_time_limit(5m)
  tab = open_stage()
  expect silk_in_the_sky(tab) == 0
  tab.click("Shears")
  drag(tab, (280.0, 220.0), (460.0, 220.0))
  for (x, y) in [(460.0, 320.0), (290.0, 320.0), (290.0, 200.0)] {
    watch(tab, 0ms)
    tab.point_at(css("canvas"), x, y)
  }

  tab.pointer_up()
  watch(tab, 5s)
  expect silk_in_the_sky(tab) >= 3
}

test "an oval that stops short frees its scrap as the finger lifts, unless it's been interrupted" {
  set_time_limit(5m)
  tab = open_calm_with_shears()
  tab.finger_down(css("canvas"), 464.0, 268.0)
  for step in 1..=15 {
    wait(50ms)
    angle = F64(step) / 15.0 * 5.79
    tab.finger_move(css("canvas"), 408.0 + angle.cos() * 56.0, 268.0 + angle.sin() * 40.0)
  }

  wait(50ms)
  expect counts_on(tab).flying < 100
  ending = each(Ending.all)
  end_touch(tab, ending)
  wait(100ms)
  expect if ending == :lifted { counts_on(tab).flying >= 800 } else { counts_on(tab).flying < 100 }
}

test "a loop of the arrow keys frees its scrap as Space comes up" {
  set_time_limit(5m)
  tab = open_calm_with_shears()
  tab.press_in(css("canvas"), "shift")  // This takes the focus back from the wind's slider.

  // At some moments of the waves, the blades meet their own cut by themselves. This isn't one.
  wait(2.5s)
  tab.key_down("space")
  for (arrow, times) in [("right", 10), ("down", 7), ("left", 10), ("up", 5)] {
    for _ in 0..times {
      wait(33ms)
      tab.press(arrow)
    }
  }

  wait(33ms)
  expect counts_on(tab).flying < 100
  tab.key_up("space")
  wait(500ms)

  // The path would surround 800 links of still silk, but part of it runs through its own tear.
  expect 500 < counts_on(tab).flying < 800
}

// --- Tests of pins ---

test "the corners have pins, and dragging one takes the silk along" {
  set_time_limit(5m)
  tab = open_stage()
  expect is_pinhead(color(tab, 46.0, 151.0)) and is_pinhead(color(tab, 692.0, 356.0))
  expect is_blue(color(tab, 660.0, 320.0))

  tab.click("Pins")
  drag(tab, (686.0, 368.0), (626.0, 280.0))
  watch(tab, 2s)
  expect is_pinhead(color(tab, 631.0, 265.0)) and not is_pinhead(color(tab, 692.0, 356.0))
  expect not is_blue(color(tab, 660.0, 320.0))
}

test "a touch puts a pin in as the finger lifts, unless it's been interrupted" {
  set_time_limit(5m)
  tab = open_stage()
  tab.click("Pins")
  tab.finger_down(css("canvas"), 368.0, 268.0)
  watch(tab, 100ms)
  ending = each(Ending.all)
  end_touch(tab, ending)
  watch(tab, 100ms)
  expect has_pin_in_the_middle(tab) == (ending == :lifted)
}

test "a canceled touch doesn't pin a flying sheet, and one that lifts does" {
  set_time_limit(5m)
  tab = open_stage()
  tab.click("Pins")
  tap_the_corners(tab)
  watch(tab, 100ms)
  tab.finger_down(css("canvas"), 368.0, 240.0)
  watch(tab, 0ms)
  tab.cancel_touch()
  watch(tab, 0ms)
  expect figures_of(tab) == "0 in the sheet + 24,000 flying = 24,000 links, in 235 threads"

  tap(tab, 368.0, 220.0)
  watch(tab, 0ms)
  expect counts_on(tab).flying == 0
}

// --- Tests of the needle ---

test "a seam shows as gold at sunset, in a storm, at night and on a phone" {
  set_time_limit(5m)
  tab = open_stage()
  expect gold_down(tab, 202.0, 190.0, 340.0) == 0
  tab.click("Needle")
  sew_hem_to_hem(tab, 202.0)
  for (wind, time) in [("60", 1s), ("100", 4s), ("0", 32s)] {
    tab.type("Wind", wind)
    watch(tab, time)
    expect List.filled_by(7, k => gold_down(tab, 199.0 + F64(k), 190.0, 340.0)).sum() > 60
  }

  tab.resize(368, 800)
  watch(tab, 0ms)
  expect [100.0, 101.0, 102.0].map(x => gold_down(tab, x, 380.0, 460.0)).sum() > 25
}

test "a seam flies with the sheet when its pins are pulled" {
  set_time_limit(5m)
  tab = open_stage()
  tab.type("Wind", "0")
  tab.click("Needle")
  watch(tab, 2s)
  drag(tab, (200.0, 268.0), (540.0, 268.0))
  tab.pointer_up()
  tab.click("Pins")
  tap_the_corners(tab)
  tab.hover("Mend")
  watch(tab, 0ms)
  expect gold_down(tab, 368.0, 250.0, 290.0) > 0

  watch(tab, 3s)
  expect figures_of(tab).starts_with("0 in the sheet + 24,000 flying")
  expect spool_of(tab) == "28 stitches sewn + 472 on the spool"
  expect gold_down(tab, 368.0, 250.0, 290.0) == 0
  expect gold_down(tab, 384.0, 85.0, 125.0) > 0 and is_silk(color(tab, 384.0, 128.0))
}

test "the page counts the stitches, and says when the spool is empty, until Mend fills it" {
  set_time_limit(5m)
  tab = open_stage()
  tab.type("Wind", "0")
  tab.press("5")
  watch(tab, 3s)
  expect tab.has_text(css(".hint"), "Drag to sew a seam") and spool_of(tab) == full_spool
  sew_hem_to_hem(tab, 70.0)
  watch(tab, 0ms)
  expect spool_of(tab) == "25 stitches sewn + 475 on the spool"

  for seam in 1..=21 { sew_hem_to_hem(tab, 70.0 + F64(seam) * 27.0) }
  watch(tab, 2s)
  expect spool_of(tab) == "500 stitches sewn + 0 on the spool" and figures_of(tab) == untouched
  expect tab.has_text(css(".hint"), "The spool is empty")
  expect gold_along(tab, 300.0) > 15

  tab.click("Mend")
  watch(tab, 4s)
  expect spool_of(tab) == full_spool and figures_of(tab) == untouched
  expect gold_along(tab, 300.0) == 0
  expect tab.has_text(css(".hint"), "Drag to sew a seam")
}

test "a touch on a seam unpicks it, unless the browser cancels the touch" {
  set_time_limit(5m)
  tab = open_stage()
  tab.click("Needle")
  sew_hem_to_hem(tab, 300.0)
  watch(tab, 0ms)
  sewn = spool_of(tab)
  tab.finger_down(css("canvas"), 300.0, 268.0)
  watch(tab, 100ms)
  tab.cancel_touch()
  watch(tab, 200ms)
  expect spool_of(tab) == sewn and sewn != full_spool

  tab.finger_down(css("canvas"), 300.0, 268.0)
  tab.finger_up()
  watch(tab, 200ms)
  expect spool_of(tab) == full_spool and figures_of(tab) == untouched
}

test "a zigzag over a tear doesn't rip the sheet again" {
  set_time_limit(20m)
  tab = open_rehearsal()
  tab.press("3")

  // At these moments of the waves the nick's tear turns a corner, and lacing once ripped the sheet.
  (wind, pause) = each(("30", 3.9s), ("60", 5.6s))
  tab.type("Wind", wind)
  tab.set_gpu_drawing(false)
  tab.set_frame_rate(15)
  wait(pause)
  tap(tab, 368.0, 268.0)
  wait(5s)
  torn = counts_on(tab).threads

  tab.press("5")
  tab.set_frame_rate(60)
  tab.point_at(css("canvas"), 104.0, 212.0)
  tab.pointer_down()
  for move in 1..=44 * 8 {
    wait(if move % 3 == 0 { 16ms } else { 17ms })
    down = 8 - (move % 16 - 8).abs()
    tab.point_at(css("canvas"), 104.0 + F64(move) * 1.5, 212.0 + F64(down) * 14.0)
  }

  tab.pointer_up()
  tab.set_frame_rate(15)
  wait(10s)

  // A second tear would add over 120. The wind goes on snapping the first one's loose threads.
  expect counts_on(tab).sewn > 300 and torn <= counts_on(tab).threads < torn + 70
}

// --- Tests of a missing GPU, and of other interludes ---

test "a browser with no GPU is told so" {
  tab = open_tab("/")
  wait(50ms)
  expect tab.is_visible("This page needs WebGPU.")
}

test "the same sea is drawn again after the GPU has been lost" {
  set_time_limit(5m)
  tab = open_stage()
  tab.click("Pins")
  tap(tab, 692.0, 356.0)
  watch(tab, 200ms)
  tab.lose_gpu(missing_for: 1s)
  watch(tab, 4s)
  expect is_blue(color(tab, 200.0, 260.0))
  expect is_pinhead(color(tab, 46.0, 151.0)) and not is_pinhead(color(tab, 692.0, 356.0))
}

test "a tap that's made while the GPU is lost doesn't rip the silk when it's back" {
  set_time_limit(5m)
  tab = open_stage()
  tab.click("Shears")
  tab.lose_gpu(missing_for: 1s)
  wait(500ms)
  tap(tab, 300.0, 268.0)
  watch(tab, 2s)
  expect figures_of(tab) == untouched
}

test "Mend that's pressed while the GPU is lost acts when that's back" {
  set_time_limit(5m)
  tab = open_stage()
  tab.click("Shears")
  tap(tab, 368.0, 268.0)
  watch(tab, 2s)
  tab.lose_gpu(missing_for: 1s)
  wait(100ms)
  torn = figures_of(tab)
  tab.click("Mend")
  wait(900ms)
  expect figures_of(tab) == torn and torn != untouched

  watch(tab, 8s)
  expect figures_of(tab) == untouched
}

// These are all the times when the sea isn't following the person's hand.
type Interlude = lost_gpu | rehearsal | mending

test "a press that ends during an interlude does nothing, and a tap after it cuts" {
  set_time_limit(5m)
  tab = open_stage()
  tab.click("Shears")
  tab.finger_down(css("canvas"), 300.0, 268.0)
  watch(tab, 0ms)
  match each(Interlude.all) {
    :lost_gpu => tab.lose_gpu(missing_for: 1s)
    :rehearsal => tab.press_in("Rehearse", "enter")
    :mending => tab.press_in("Mend", "enter")
  }

  watch(tab, 0ms)
  tab.finger_up()
  watch(tab, 3.6s)
  tab.press("3")
  watch(tab, 0ms)
  expect figures_of(tab) == untouched

  tap(tab, 300.0, 268.0)
  watch(tab, 0ms)
  expect figures_of(tab) != untouched
}

// --- Tests of the controls' layout ---

test "on a phone, the silk shows and the controls fit below it" {
  set_time_limit(5m)
  tab = open_stage(width: 390, height: 800)
  expect colors_in(tab, 40.0, 410.0, 310.0, 45.0).count(is_silk) > 90
  footer = tab.bounding_box(css("footer"))
  expect footer.y > 500 and not tab.overflows_horizontally(css("footer"))
}

test "on a small phone on its side, the wind's slider is wide enough to drag" {
  set_time_limit(5m)
  tab = open_stage(width: 568, height: 320)
  expect tab.bounding_box(css("input")).width >= 48.0
}

test "in a window 480 by 320, a tear leaves the controls their room" {
  set_time_limit(5m)
  tab = open_stage(width: 480, height: 320)
  tab.press("3")
  tap(tab, 240.0, 185.0)
  watch(tab, 10s)
  expect counts_on(tab).flying > 500 and controls_fit(tab, 480.0, 320.0)
}

test "in a window of any shape, each control has room of its own, below the silk" {
  set_time_limit(5m)
  expect cramped_windows(open_stage()) == []
}

test "the controls have room in those windows too when the figures are long" {
  set_time_limit(10m)
  tab = open_stage()
  tab.click("Needle")
  for x in [70.0, 100.0, 130.0, 630.0, 660.0] { sew_hem_to_hem(tab, x) }
  tab.click("Shears")
  for slit in 0..16 {
    drag(tab, (200.0 + F64(slit) * 22.0, 385.0), (200.0 + F64(slit) * 22.0, 60.0))
    tab.pointer_up()
  }

  watch(tab, 2s)
  Counts { in_sheet, flying, threads, sewn, on_spool, .. } = counts_on(tab)
  expect in_sheet > 10_000 and flying > 10_000 and threads > 1000
  expect sewn > 100 and on_spool > 100
  expect cramped_windows(tab) == []
}
