// The colors for depth. Warm ones are below the goal, and cool ones have reached it.
import extra/tui

pub data Rgb { red: u8, green: u8, blue: u8 }

pub fn Rgb.color(self) -> tui.Color { :rgb(@red, @green, @blue) }

// Moves this color so many percent of the way to `other`.
pub fn Rgb.mixed(self, other: Rgb, percent: Int) -> Rgb {
  require 0 <= percent <= 100

  Rgb {
    red: mix(@red, other.red, percent),
    green: mix(@green, other.green, percent),
    blue: mix(@blue, other.blue, percent),
  }
}

fn mix(from: Int, to: Int, percent: Int) -> u8 { u8(from + (to - from) * percent / 100) }

// A band starts at `percent` of the goal. `glyph` and `basic` are for terminals with few colors.
pub table Band | percent: Int | rgb: Rgb                                | glyph: Str | basic: tui.Color {
  empty        | 0            | Rgb { red: 44, green: 34, blue: 70 }    | "."        | :magenta
  faint        | 0            | Rgb { red: 112, green: 42, blue: 122 }  | ":"        | :magenta
  quarter      | 25           | Rgb { red: 186, green: 54, blue: 92 }   | "-"        | :red
  half         | 50           | Rgb { red: 236, green: 112, blue: 48 }  | "~"        | :red
  nearly       | 75           | Rgb { red: 250, green: 190, blue: 66 }  | "="        | :yellow
  enough       | 100          | Rgb { red: 32, green: 164, blue: 146 }  | "#"        | :green
  deep         | 150          | Rgb { red: 44, green: 124, blue: 200 }  | "%"        | :cyan
  double       | 200          | Rgb { red: 134, green: 170, blue: 240 } | "&"        | :blue
}

// The least total that's in this band or a deeper one.
pub fn Band.least(self, goal: Int) -> Int {
  if self is :empty { 0 } else { max(1, (goal * @percent).ceil_div(100)) }
}

pub fn band_of(total: Int, goal: Int) -> Band {
  Band.all.last_where(band => total >= band.least(goal)) else panic("a total is never negative")
}

test "the colors turn cool exactly at the goal" (total: u16, less_one: u8) {
  goal = Int(less_one) + 1
  expect (band_of(total, goal).percent >= 100) == (total >= goal)
  expect (band_of(total, goal) is :empty) == (total == 0)
  expect band_of(goal, goal) == :enough
}
