// Paints five gradients and two blends on each of four displays, and saves them side by side as a
// BMP picture.

import gradient { Display, Painter, Point, Stop }
import io

const tile_width = 240
const tile_height = 180
const displays: List<Display> = [:rgb(5, 6, 5), :rgb(3, 3, 2), :gray(2), :gray(1)]

fn painters_for(display: Display) -> List<Painter> {
  (corner, center) = (Point { x: 0.0, y: 0.0 }, Point { x: 120.0, y: 90.0 })
  dusk = [
    Stop { at: 0.0, color: 0x141e50 },
    Stop { at: 0.45, color: 0xa04878 },
    Stop { at: 0.7, color: 0xffb45a },
    Stop { at: 0.7, color: 0x1e3c64 },  // The horizon is a hard edge.
    Stop { at: 1.0, color: 0x000a1e },
  ]

  sun = [
    Stop { at: 0.25, color: 0xffffff },  // Every display can show white, so this disk is clean.
    Stop { at: 0.25, color: 0xffc846 },
    Stop { at: 0.6, color: 0xb43c28 },
    Stop { at: 1.0, color: 0x000000 },
  ]

  hues = [0xff0000, 0xffff00, 0x00ff00, 0x00ffff, 0x0000ff, 0xff00ff, 0xff0000]
  wheel = List.filled_by(hues.size, i => Stop { at: F64(i) / 6.0, color: hues[i] })
  sea = [Stop { at: 0.0, color: 0x0a2850 }, Stop { at: 1.0, color: 0x78e6dc }]
  [
    Painter(dusk, :linear(corner, Point { x: 0.0, y: 180.0 }), display),
    Painter(sun, :radial(center, 130.0), display),
    Painter(wheel, :sweep(center, -90.0, 270.0), display),
    Painter(sea, :radial(Point { x: 60.0, y: 50.0 }, 36.0), display, spread: :reflect),
    Painter(sea, :sweep(Point { x: 120.0, y: 170.0 }, 0.0, 30.0), display, spread: :repeat),
  ]
}

// A scrim that darkens the lower part of a picture, and a glow that fades out from its middle.
fn overlays_for(display: Display) -> (Painter, Painter) {
  night = [Stop { at: 0.0, color: 0, opacity: 0 }, Stop { at: 1.0, color: 0x000a1e, opacity: 230 }]
  light = [Stop { at: 0.2, color: 0xfff0c8 }, Stop { at: 1.0, color: 0, opacity: 0 }]
  (
    Painter(night, :linear(Point { x: 0.0, y: 40.0 }, Point { x: 0.0, y: 180.0 }), display),
    Painter(light, :radial(Point { x: 120.0, y: 90.0 }, 120.0), display),
  )
}

// One row of slanted slats with soft edges.
fn slats(y: Int) -> List<u8> {
  List.filled_by(
    tile_width,
    x => u8((((x + y / 2).floor_mod(40) - 20).abs() * 51 - 204).clamp(0, 255)),
  )
}

// The blue, green and red that a display shows for a pixel.
fn shown(pixel: u16, display: Display) -> [u8; 3] {
  match display {
    :rgb(red, green, blue) => {
      [widen(pixel, blue), widen(pixel >> blue, green), widen(pixel >> (green + blue), red)]
    }
    :gray(depth) => [widen(pixel, depth); 3]
  }
}

fn widen(bits: u16, depth: gradient.Depth) -> u8 {
  top = (1 << depth) - 1
  u8(((Int(bits) & top) * 255 + top / 2) / top)
}

// The rows go from the top down, and each has to take a multiple of 4 bytes.
fn to_bmp(width: Size, height: Size, pixels: [u8]) -> List<u8> {
  var file = copy "BM".bytes
  for field in [54 + pixels.size, 0, 54, 40, width, -height, (24 << 16) | 1, 0, 0, 0, 0, 0, 0] {
    file.put_le32(u32.wrap(field))
  }

  file.extend(pixels)
  file
}

fn main() {
  var pixels = List<u8>(), run = [u16(0); tile_width]
  for display in displays {
    painters = painters_for(display)
    (scrim, glow) = overlays_for(display)
    for y in 0..tile_height {
      for painter in painters {
        painter.fill(0, y, edit run)
        for pixel in run { pixels.extend(shown(pixel, display)) }
      }

      painters[2].fill(0, y, edit run)
      scrim.blend(0, y, edit run)
      for pixel in run { pixels.extend(shown(pixel, display)) }

      painters[3].fill(0, y, edit run)
      glow.blend_masked(0, y, edit run, slats(y))
      for pixel in run { pixels.extend(shown(pixel, display)) }
    }
  }

  height = displays.size * tile_height
  io.save("gradients.bmp", to_bmp(pixels.size / 3 / height, height, pixels))
  Console.print("Saved gradients.bmp")
}
