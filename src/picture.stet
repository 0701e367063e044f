// A grid of pixels, which a terminal shows two to a cell.
import extra/tui { Frame, Style }
import ./curves { mix }

// Each part goes from 0 to 255.
pub data Color { red: F64, green: F64, blue: F64 }

pub fn color(hex: Int) -> Color {
  Color { red: F64(hex >> 16), green: F64((hex >> 8) & 0xff), blue: F64(hex & 0xff) }
}

pub const white = color(0xffffff)
pub const black = color(0x000000)

pub fn Color.towards(self, other: Color, share: F64) -> Color {
  Color {
    red: mix(@red, other.red, share),
    green: mix(@green, other.green, share),
    blue: mix(@blue, other.blue, share),
  }
}

// The color at `value` on a scale whose stops are in rising order.
pub fn on_scale(stops: [(F64, Color)], value: F64) -> Color {
  require not stops.is_empty()

  above = stops.find_where(stop => stop.0 > value) else return stops[stops.size - 1].1
  if above == 0 { return stops[0].1 }
  (low, high) = (stops[above - 1], stops[above])
  low.1.towards(high.1, (value - low.0) / (high.0 - low.0))
}

// Rounding off the low bits keeps more cells the same as their neighbors, so less is sent.
pub fn Color.for_terminal(self) -> tui.Color {
  :rgb(coarse_byte(@red), coarse_byte(@green), coarse_byte(@blue))
}

fn coarse_byte(level: F64) -> u8 { u8(level.to_int_clamped(0, 255)) & 0xfc }

fn Color.brightness(self) -> F64 { (0.3 * @red + 0.59 * @green + 0.11 * @blue) / 255.0 }

// From dark to bright, for a terminal without colors.
const shades = " .:-=+*#%"

pub type Picture {
  pub readonly width: Size,
  pub readonly height: Size,
  pixels: List<Color>,
  // Cells that have to stand out even without colors, and what to show in each.
  solid: Map<(Int, Int), Char> = Map(),
}

// A black picture that fills this many cells.
pub fn Picture.new(columns: Size, rows: Size) -> Picture {
  Picture { width: columns, height: 2 * rows, pixels: List.filled(columns * 2 * rows, black) }
}

pub fn Picture.at(self, x: Int, y: Int) -> Color { @pixels[y * @width + x] }

// Anything outside the picture is left out.
pub fn Picture.paint(edit self, x: Int, y: Int, paint: Color) {
  if 0 <= x < @width and 0 <= y < @height { @pixels[y * @width + x] = paint }
}

pub fn Picture.paint_solid(edit self, x: Int, y: Int, paint: Color, symbol: Char) {
  @paint(x, y, paint)
  @solid[(x, y.floor_div(2))] = symbol
}

pub fn Picture.tint(edit self, x: Int, y: Int, tint: Color, share: F64) {
  if 0 <= x < @width and 0 <= y < @height { @paint(x, y, @at(x, y).towards(tint, share)) }
}

// The pixel that a position falls in.
pub fn pixel(position: F64) -> Int { position.floor().to_int_clamped(-1_000_000, 1_000_000) }

// Puts the picture on the frame, with its left side at this column.
pub fn Picture.show(self, edit frame: Frame, column: Int, has_color: Bool) {
  for row in 0..@height / 2 {
    for x in 0..@width {
      (top, bottom) = (@at(x, 2 * row), @at(x, 2 * row + 1))
      if has_color {
        style = Style { color: top.for_terminal(), background: bottom.for_terminal() }
        frame.put(column + x, row, if style.color == style.background { " " } else { "▀" }, style)
      } else if @solid.get((x, row)) is some(symbol) {
        frame.put(column + x, row, "{symbol}", Style {})
      } else {
        brightness = top.towards(bottom, 0.5).brightness()
        shade = (brightness * F64(shades.size)).to_int_clamped(0, shades.size - 1)
        frame.put(column + x, row, shades[shade..shade + 1], Style {})
      }
    }
  }
}
