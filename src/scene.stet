// The sea and the sky, in perspective.
import ./camera { Lens }
import ./curves { ramp }
import ./picture { Color, Picture, color, on_scale, pixel, white }
import ./sea { Sea }
import ./water

const sky_colors = [(0.0, color(0x5b9fdc)), (0.7, color(0xb5d9ee)), (1.0, color(0xf6e7cf))]
const haze_color = color(0x286eaa)

// The water between these distances from the camera is drawn, and above it is the sky.
pub const nearest = 30.0
const farthest = 330.0

pub fn draw(edit picture: Picture, sea: Sea, lens: Lens) {
  tide = sea.tide()

  // Fine enough that a steep face gets a sample for about every pixel.
  step = 1.0 + 0.3 / F64(picture.height + 1)
  for column in 0..picture.width {
    // Going from near to far, each sample fills the rows that it shows above the nearer water.
    var filled_from = picture.height, distance = nearest
    while distance < farthest {
      surface = water.surface_at(sea, lens.x_at(column, distance), lens.y - distance)
      top = max(pixel(lens.row_of(surface.z, distance) + 0.5), 0)
      if top < filled_from {
        paint =
          water.color_of(surface, sea, tide).towards(haze_color, ramp(110.0, farthest, distance))
        for row in top..filled_from { picture.paint(column, row, paint) }
        filled_from = top
      }

      distance *= step
    }

    for row in 0..filled_from { picture.paint(column, row, sky_color(lens, column, row)) }
  }
}

fn sky_color(lens: Lens, column: Int, row: Int) -> Color {
  down = F64(row) / lens.row_of(0.0, farthest)
  billow = water.noise(lens.x_at(column, farthest) * 0.014, down * 4.0)
  on_scale(sky_colors, down).towards(white, 0.75 * ramp(0.6, 0.85, billow))
}
