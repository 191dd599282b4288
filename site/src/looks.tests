// What each kind of thing looks like in the picture.
import test_tabs { TestColor }

pub fn brightness(color: TestColor) -> Int { (color.r + color.g + color.b) / 3 }

pub fn is_ivory(color: TestColor) -> Bool { color.r > color.b and brightness(color) > 165 }

pub fn is_lake(color: TestColor) -> Bool { color.b > color.r + 40 and color.g > color.r + 30 }

pub fn is_sand(color: TestColor) -> Bool { color.r > color.g > color.b and color.r > color.b + 35 }

pub fn is_clay(color: TestColor) -> Bool { 40 < color.g < 120 and (color.r - color.b).abs() < 20 }

pub fn is_red(color: TestColor) -> Bool { color.r > color.g + 45 and color.r > color.b + 45 }

pub fn is_green(color: TestColor) -> Bool { color.g > color.r + 25 }

pub fn is_chalk(color: TestColor) -> Bool { brightness(color) > 150 and color.r - color.b < 60 }

pub fn is_violet(color: TestColor) -> Bool { color.g < min(color.r, color.b) - 12 }

pub fn is_gray(color: TestColor) -> Bool {
  brightness(color) > 90 and max(color.r, color.b) - min(color.g, color.b) < 40
}

pub fn is_felt(color: TestColor) -> Bool { brightness(color) < 60 }

pub fn is_sky(color: TestColor) -> Bool { color.b > 170 and color.r > 110 }

pub fn is_blue(color: TestColor) -> Bool { color.b > color.g > color.r + 10 }

pub fn is_gold(color: TestColor) -> Bool { color.r > color.g > color.b + 35 }
