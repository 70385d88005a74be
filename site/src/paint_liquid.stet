// Paints the bowl, the pool and the spikes. The pen draws in spacings.
import browser
import math { tau }
import ./dish { Dish }
import ./easing { progress, smoothstep }
import ./gloss { bearings, distances, pixels_per_spacing, sprite_height, sprite_width }
import ./mesh { Mesh }
import ./pen { Pen, fill_disc }
import ./stage { bowl_center, bowl_radius, pool_radius, tip_of }
import ./vector { Vector }

pub fn make_sprites() -> OffscreenCanvas {
  sheet = OffscreenCanvas(gloss.sheet_width, gloss.sheet_height)
  fill_sheet(sheet)

  // A browser that's short of graphics memory may wipe a canvas.
  sheet.on_contextrestored(_ => fill_sheet(sheet))
  sheet
}

fn fill_sheet(sheet: OffscreenCanvas) {
  pen = sheet.get_context("2d") else panic("no canvas for the sprites")
  pixels = Uint8ClampedArray(gloss.render_sheet())
  pen.put_image_data(ImageData(pixels, gloss.sheet_width, gloss.sheet_height), 0, 0)
}

pub fn paint_bowl(pen: Pen, dish: Dish, lamp: Vector) {
  pen.fill_style = brass(pen, dish, lamp)
  fill_disc(pen, bowl_center, bowl_radius(dish))
  pen.fill_style = "rgb(0 0 0 / 0.55)"
  fill_disc(pen, bowl_center, pool_radius(dish) * 1.022)
  pen.fill_style = glow(pen, dish, lamp + Vector { y: gloss.lean })
  fill_disc(pen, bowl_center, pool_radius(dish))
  pen.fill_style = edge_shade(pen, dish)
  fill_disc(pen, bowl_center, pool_radius(dish))
}

// The brass is brightest on the side that's nearest to the lamp.
fn brass(pen: Pen, dish: Dish, lamp: Vector) -> CanvasGradient {
  gradient = pen.create_conic_gradient((lamp - bowl_center).angle(), bowl_center.x, bowl_center.y)
  shine = 34.0 + 40.0 * progress(0.0, dish.radius, lamp.distance(bowl_center))
  for (at, lightness) in [(0.0, shine), (0.1, 28.0), (0.3, 11.0), (0.5, 24.0)] {
    color = "hsl(36 {lightness + 8.0}% {lightness}%)"
    gradient.add_color_stop(at, color)
    gradient.add_color_stop(1.0 - at, color)
  }

  gradient
}

// This shows between the spikes, as a honeycomb of light.
fn glow(pen: Pen, dish: Dish, center: Vector) -> CanvasGradient {
  gradient = pen.create_radial_gradient(center.x, center.y, 0, center.x, center.y, dish.glow * 1.25)
  gradient.add_color_stop(0, "#c98636")
  gradient.add_color_stop(0.25, "#83491c")
  gradient.add_color_stop(0.6, "#2a1a19")
  gradient.add_color_stop(1, "#0a0f1e")
  gradient
}

// The open liquid at the edge stays black, up to the thin gleam where it climbs the bowl.
fn edge_shade(pen: Pen, dish: Dish) -> CanvasGradient {
  (x, y) = (bowl_center.x, bowl_center.y)
  gradient = pen.create_radial_gradient(x, y, dish.inner_radius() - 0.6, x, y, pool_radius(dish))
  gradient.add_color_stop(0, "rgb(4 6 14 / 0)")
  gradient.add_color_stop(0.45, "rgb(4 6 14 / 0.7)")
  gradient.add_color_stop(0.88, "rgb(4 6 14 / 0.85)")
  gradient.add_color_stop(0.96, "rgb(50 70 110 / 0.45)")
  gradient.add_color_stop(1, "rgb(4 6 14 / 0.9)")
  gradient
}

// `rise` goes from 0 to 1 as the spikes come up, starting from the middle.
pub fn paint_spikes(
  pen: Pen,
  sprites: OffscreenCanvas,
  dish: Dish,
  mesh: Mesh,
  lamp: Vector,
  rise: F64,
) {
  far_to_near = mesh.spikes().sorted_by(spike => mesh.points[spike].y)
  for spike in far_to_near {
    tip = tip_of(mesh, spike)
    delay = 0.55 * tip.length() / dish.radius
    grown = smoothstep(delay, delay + 0.44, rise)
    if grown == 0.0 { continue }

    // The rim's spikes are stunted and dull, so that it's plain which ones count.
    is_rim = mesh.is_rim(spike)
    size = if is_rim {
      0.74 - 0.16 * progress(dish.inner_radius(), dish.radius, tip.length())
    } else {
      1.0
    }

    shown = Sprite {
      tip: tip + Vector { y: gloss.lean * size * (1.0 - grown) },
      size: size * grown,
    }

    light = 1.0 - 0.93 * smoothstep(dish.glow * 0.3, dish.glow * 1.2, lamp.distance(tip))
    paint_spike(pen, sprites, shown, lamp - tip, if is_rim { light * 0.5 } else { light })
  }

  pen.global_alpha = 1
}

data Sprite { tip: Vector, size: F64 }

// Blends the unlit sprite with the four whose lamps surround the real one. Each is laid over the
// rest with its share of the weight so far, which comes to their weighted average.
fn paint_spike(pen: Pen, sprites: OffscreenCanvas, sprite: Sprite, to_lamp: Vector, light: F64) {
  bearing = (to_lamp.angle() / tau).floor_mod(1.0) * F64(bearings)
  column = bearing.to_int_clamped(0, bearings - 1)
  row = distances[1..distances.size - 1].count(distance => distance < to_lamp.length())
  across = bearing - F64(column)
  down = progress(distances[row], distances[row + 1], to_lamp.length())

  pen.global_alpha = 1
  stamp(pen, sprites, sprite, 0, gloss.unlit_row)
  var total = 1.0 - light
  for (right, column_weight) in [(0, 1.0 - across), (1, across)] {
    for (below, row_weight) in [(0, 1.0 - down), (1, down)] {
      weight = light * column_weight * row_weight
      if weight < 0.01 { continue }
      total += weight
      pen.global_alpha = weight / total
      stamp(pen, sprites, sprite, (column + right) % bearings, row + below)
    }
  }
}

fn stamp(pen: Pen, sprites: OffscreenCanvas, sprite: Sprite, column: Int, row: Int) {
  scale = sprite.size / pixels_per_spacing
  corner = sprite.tip - gloss.tip * scale
  (left, top) = (column * sprite_width, row * sprite_height)
  (width, height) = (F64(sprite_width) * scale, F64(sprite_height) * scale)
  pen.draw_image(sprites, left, top, sprite_width, sprite_height, corner.x, corner.y, width, height)
}
