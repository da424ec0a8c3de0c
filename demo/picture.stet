// Draws simulated plates as a BMP file.

import ../simulator { Trace }

const pixels_per_dot = 2

// The space around each plate, in dots.
const border = 8

pub fn side_by_side(left: [Trace], right: [Trace], width: Size) -> List<u8> {
  require left.size == right.size

  brightest = left.map(trace => trace.energy).max() else 1.0
  var pixels = List<u8>()

  // A BMP's rows go from the bottom up.
  for y in reverse 0..left.size {
    grays = shade(left[y], width, brightest) + shade(right[y], width, brightest)
    for _ in 0..pixels_per_dot {
      for gray in grays { pixels.extend([gray, gray, gray, 0xff]) }
    }
  }

  bmp(2 * (width + 2 * border) * pixels_per_dot, left.size * pixels_per_dot, pixels)
}

// A plate's coating responds steeply, so a little less energy gives a much paler line.
fn shade(trace: Trace, width: Size, brightest: F64) -> List<u8> {
  darkness = (trace.energy / brightest).powi(3)
  pixel = 1.0 / F64(pixels_per_dot)
  List.filled_by((width + 2 * border) * pixels_per_dot, x => {
    from = F64(x) * pixel - F64(border)
    var covered = 0.0
    for mark in trace.marks {
      covered += max(0.0, min(mark.to, from + pixel) - max(mark.from, from))
    }

    u8((255.0 * (1.0 - darkness * covered / pixel)).round().to_int_clamped(0, 255))
  })
}

fn bmp(width: Int, height: Int, pixels: [u8]) -> List<u8> {
  var file = copy "BM".bytes

  // The file's size, where its pixels start, the header's size, and one plane of 32 bits.
  for field in [54 + pixels.size, 0, 54, 40, width, height, 1 | (32 << 16), 0, 0, 0, 0, 0, 0] {
    file.put_le32(u32(field))
  }

  file + pixels
}
