// Renders one glossy spike, under a lamp in each of many places, as a sheet of sprites. A field is
// then drawn by blending the few sprites whose lamps are nearest to the real one.
import math { tau }
import vectors { Vec3, vec3 }
import ./easing { smoothstep }
import ./vector { Vector }

// A spike is seen from a little to the south, so its foot is this far below its tip, in spacings.
pub const lean = 0.54

pub const pixels_per_spacing = 90.0
pub const sprite_width = 112
pub const sprite_height = 112

// Where the tip is in a sprite, in pixels.
pub const tip = Vector { x: 56.0, y: 6.0 }

// The sheet has a column for each of the lamp's bearings, and a row for each of its distances.
// Below those is the unlit spike.
pub const bearings = 24
pub const distances = [0.0, 1.0, 2.2, 4.5]
pub const unlit_row = 4
pub const sheet_width = bearings * sprite_width
pub const sheet_height = (unlit_row + 1) * sprite_height

const lamp_height = 1.35

type Color = Vec3<F64>

// What one pixel of a sprite sees. `height` runs from 0 at the foot to 1 at the tip.
data Surface {
  x: Int,
  y: Int,
  normal: Vec3<F64>,
  mirrored: Vec3<F64>,
  height: F64,
  opacity: F64,
  unlit: Color,
}

// The sheet's red, green, blue and opacity, row by row.
pub fn render_sheet() -> List<u8> {
  var pixels = List.filled(sheet_width * sheet_height * 4, u8(0))
  surfaces = trace_spike()
  for surface in surfaces { put(edit pixels, 0, unlit_row, surface, surface.unlit) }
  for row, distance in distances {
    for column in 0..bearings {
      place = Vector.at_angle(F64(column) * tau / F64(bearings)) * distance
      toward_lamp = vec3(place.x, place.y, lamp_height).normalize_or_zero()
      for surface in surfaces {
        put(edit pixels, column, row, surface, lit(surface, toward_lamp))
      }
    }
  }

  pixels
}

fn put(edit pixels: List<u8>, column: Int, row: Int, surface: Surface, color: Color) {
  at = ((row * sprite_height + surface.y) * sheet_width + column * sprite_width + surface.x) * 4
  pixels[at] = to_byte(color.x)
  pixels[at + 1] = to_byte(color.y)
  pixels[at + 2] = to_byte(color.z)
  pixels[at + 3] = to_byte(surface.opacity)
}

fn to_byte(share: F64) -> u8 { u8((share * 255.0).to_int_clamped(0, 255)) }

// The spike is a pointed dome that flares into the pool.
fn radius_at(height: F64) -> F64 {
  rest = 1.0 - height
  flare = rest * rest * rest * rest
  0.03 * rest.sqrt() + 0.46 * rest - 0.1 * rest * rest + 0.21 * flare * flare
}

fn trace_spike() -> List<Surface> {
  var surfaces = List<Surface>()
  for y in 0..sprite_height {
    for x in 0..sprite_width {
      if trace_pixel(x, y) is some(surface) { surfaces.push(surface) }
    }
  }

  surfaces
}

// Goes down the spike a slice at a time, until one covers the pixel. If none does, the nearest may
// still cover a part of it.
fn trace_pixel(x: Int, y: Int) -> Surface? {
  pixel = (Vector { x: F64(x) + 0.5, y: F64(y) + 0.5 } - tip) / pixels_per_spacing
  var seen = 1.0, least_gap = F64.infinity()
  for slice in 0..=160 {
    height = 1.0 - F64(slice) / 160.0
    gap = from_axis(pixel, height).length() - radius_at(height)
    if gap < least_gap and least_gap > 0.0 { seen = height }
    least_gap = min(least_gap, gap)
    if gap < -1.0 / pixels_per_spacing { break }
  }

  cover = (0.5 - least_gap * pixels_per_spacing).clamp(0.0, 1.0)
  if cover == 0.0 { return none }
  normal = normal_at(from_axis(pixel, seen).angle(), seen)
  toward_eye = vec3(0.0, 0.14, 0.99)
  mirrored = normal * (2.0 * normal.dot(toward_eye)) - toward_eye
  opacity = cover * smoothstep(0.0, 0.13, seen)
  Surface { x, y, normal, mirrored, height: seen, opacity, unlit: room_light(mirrored, seen) }
}

fn from_axis(pixel: Vector, height: F64) -> Vector { pixel - Vector { y: lean * (1.0 - height) } }

// The flanks are shaded as if they were less steep than they are, or they'd only mirror each other.
fn normal_at(bearing: F64, height: F64) -> Vec3<F64> {
  widening = (radius_at(height - 0.01) - radius_at(height)) / 0.01
  vec3(bearing.cos(), bearing.sin(), widening * 2.3).normalize_or_zero()
}

// Two dim windows, one blue and one violet, keep a spike's outline visible in the dark.
fn room_light(mirrored: Vec3<F64>, height: F64) -> Color {
  blue = smoothstep(0.55, 0.98, mirrored.dot(vec3(-0.9, 0.1, 0.42)))
  violet = smoothstep(0.7, 0.98, mirrored.dot(vec3(0.9, 0.3, 0.3)))
  windows = vec3(0.13, 0.28, 0.44) * blue + vec3(0.2, 0.11, 0.3) * violet
  vec3(0.012, 0.014, 0.025)
    + windows * (0.25 + 0.75 * height)
    + vec3(0.22, 0.3, 0.4) * glint(height)
}

// The lamp shows as a sharp reflection inside a soft amber sheen. Its light also comes
// back off the neighbors, as a thin streak down the far side.
fn lit(surface: Surface, toward_lamp: Vec3<F64>) -> Color {
  aim = surface.mirrored.dot(toward_lamp)
  sharp = smoothstep(0.9, 0.965, aim)
  soft = smoothstep(0.1, 1.0, aim)
  facing = max(0.0, surface.normal.dot(toward_lamp))
  outward = vec3(surface.normal.x, surface.normal.y, 0.0).normalize_or_zero()
  away = vec3(-toward_lamp.x, -toward_lamp.y, 0.0).normalize_or_zero()
  streak = smoothstep(0.94, 1.0, outward.dot(away))
  surface.unlit
    + vec3(0.5, 0.3, 0.13) * (streak * smoothstep(0.15, 0.7, surface.height))
    + vec3(0.55, 0.62, 0.62) * sharp
    + vec3(0.5, 0.28, 0.09) * (soft * soft + 0.12 * facing)
    + vec3(0.8, 0.68, 0.45) * glint(surface.height)
}

// The tip always catches the light, since that's where the spike is counted as standing.
fn glint(height: F64) -> F64 { smoothstep(0.85, 0.94, height) }
