// The fine, gritty relief of silt, as a gray tile that's laid over a whole picture. It gives an
// object the same texture as the mud round it.
import browser
import random { Rng }
import ./brush { Pen }

const tile_pixels = 512

// How many of a patch's units one pixel of the tile covers.
const units_per_pixel = 0.8

// Each row is the width of some bumps, in pixels, and their height.
const bumps = [(64, 9.0), (16, 3.4), (8, 1.5), (4, 1.0), (2, 0.75)]

// It's made when it's first needed, and kept as pixels, since a reset of the browser's graphics
// would wipe a canvas.
var tile: ImageData? = none

// Covers the square from the origin to `side`. Turning the tile hides that it's always the same.
pub fn cover(pen: Pen, side: F64, turn: F64, strength: F64 = 1.0) {
  if @tile is none { @tile = make_tile() }
  sheet = brush.scratch(tile_pixels, F64(tile_pixels)) else return
  sheet.put_image_data(@tile else return, 0, 0)
  pattern = pen.create_pattern(sheet.canvas, "repeat") else return
  pen.save()
  pen.begin_path()
  pen.rect(0, 0, side, side)
  pen.rotate(turn)
  pen.scale(units_per_pixel, units_per_pixel)
  pen.global_composite_operation = :overlay
  pen.global_alpha = strength
  pen.fill_style = pattern
  pen.fill()
  pen.restore()
}

fn make_tile() -> ImageData {
  image = ImageData(tile_pixels, tile_pixels)
  heights = relief()
  image.data.update((edit pixels) => light(heights, edit pixels))
  image
}

// A slope that faces the top left is paler than middle gray, and one that faces away is darker.
fn light(heights: [F64], edit pixels: [u8]) {
  for i, height in heights {
    slope = heights[(i + tile_pixels + 1) % heights.size] - height
    gray = u8((128.0 + 42.0 * slope).to_int_clamped(0, 255))
    for channel in 0..3 { pixels[4 * i + channel] = gray }
    pixels[4 * i + 3] = 255
  }
}

fn relief() -> List<F64> {
  var rng = random.new(1), heights = List.filled(tile_pixels * tile_pixels, 0.0)
  for (width, height) in bumps { add_bumps(edit heights, edit rng, width, height) }
  heights
}

// Adds random heights at the corners of a grid, blended between them. The grid wraps, so the tile
// has no seams.
fn add_bumps(edit heights: [F64], edit rng: Rng, width: Int, height: F64) {
  across = tile_pixels / width
  corners = List.filled_by(across * across, _ => rng.float() * height)
  eased = List.filled_by(width, step => ease(F64(step) / F64(width)))
  for y in 0..tile_pixels {
    (above, below) = (y / width * across, (y / width + 1) % across * across)
    for x in 0..tile_pixels {
      (left, right, share) = (x / width, (x / width + 1) % across, eased[x % width])
      top = blend(corners[above + left], corners[above + right], share)
      bottom = blend(corners[below + left], corners[below + right], share)
      heights[y * tile_pixels + x] += blend(top, bottom, eased[y % width])
    }
  }
}

fn ease(share: F64) -> F64 { share * share * (3.0 - 2.0 * share) }
fn blend(from: F64, to: F64, share: F64) -> F64 { from + (to - from) * share }
