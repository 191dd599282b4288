// Reads the picture back, and says what each kind of thing looks like in it.
import test_tabs { BrowserTab, TestColor, css, wait }

// The GPU is drawn in software, so a tab only draws when it's looked at.
pub fn look(tab: BrowserTab) {
  tab.set_gpu_drawing(true)
  wait(200ms)
  tab.set_gpu_drawing(false)
}

// Where a place in the grid is on the canvas. That shows 116 cells from top to bottom, or 140 from
// side to side once a bone is on the bench.
pub fn pixel(tab: BrowserTab, x: F64, y: F64) -> (F64, F64) {
  canvas = tab.bounding_box(css("canvas"))
  if tab.count(css(".bench")) > 0 {
    closer = canvas.width / 140.0
    return (canvas.width / 2.0 + (x - 72.0) * closer, canvas.height / 2.0 + (y - 52.0) * closer)
  }

  scale = canvas.height / 116.0
  (canvas.width / 2.0 + (x - 72.0) * scale, (y + 23.0) * scale)
}

pub fn color(tab: BrowserTab, x: F64, y: F64) -> TestColor {
  (left, top) = pixel(tab, x, y)
  tab.color_at(css("canvas"), left, top)
}

// How many of the pixels along a row of the grid look a certain way.
pub fn count_along(
  tab: BrowserTab,
  y: F64,
  from: Int,
  to: Int,
  looks: fn(TestColor) -> Bool,
) -> Int {
  List.filled_by(to - from, k => color(tab, F64(from + k), y)).count(looks)
}

// ## Colors

pub fn brightness(color: TestColor) -> Int { (color.r + color.g + color.b) / 3 }

pub fn is_ivory(color: TestColor) -> Bool { color.r > color.b and brightness(color) > 165 }

pub fn is_lake(color: TestColor) -> Bool { color.b > color.r + 40 and color.g > color.r + 30 }

pub fn is_sand(color: TestColor) -> Bool { color.r > color.g > color.b and color.r > color.b + 35 }

pub fn is_clay(color: TestColor) -> Bool { 40 < color.g < 120 and (color.r - color.b).abs() < 20 }

pub fn is_red(color: TestColor) -> Bool { color.r > color.g + 45 and color.r > color.b + 45 }

pub fn is_green(color: TestColor) -> Bool { color.g > color.r + 25 }

pub fn is_chalk(color: TestColor) -> Bool { brightness(color) > 150 and color.r - color.b < 60 }

pub fn is_violet(color: TestColor) -> Bool { color.g < min(color.r, color.b) - 12 }

pub fn is_gray(color: TestColor) -> Bool {
  brightness(color) > 90 and max(color.r, color.b) - min(color.g, color.b) < 40
}

pub fn is_felt(color: TestColor) -> Bool { brightness(color) < 60 }

pub fn is_sky(color: TestColor) -> Bool { color.b > 170 and color.r > 110 }

pub fn is_blue(color: TestColor) -> Bool { color.b > color.g > color.r + 10 }

pub fn is_gold(color: TestColor) -> Bool { color.r > color.g > color.b + 35 }
