// Paints where a tap would land, where a finger's has to be confirmed, and where the last one fell.
import browser
import ./easing { progress }
import ./mesh { Mesh }
import ./pen { Pen, color_of, night, stroke_circle }
import ./stage { tip_of }
import ./vector { Vector }

// The aim is a thin circle round the spike that a tap would choose. It's faint at the rim.
pub fn paint_aim(pen: Pen, mesh: Mesh, spike: Int) {
  pen.stroke_style = if mesh.is_rim(spike) { "rgb(255 255 255 / 0.3)" } else { "#fff" }
  pen.line_width = 0.04
  stroke_circle(pen, tip_of(mesh, spike), 0.32)
}

// The ring that a finger's first tap leaves. It's given only a place, so it can't betray a count.
// Its dark edge sets it off from the lamp's glow and a hint's gold, and stops short of the nearest
// tips, which may be under 0.6 of a spacing away.
pub fn paint_ring(pen: Pen, tip: Vector) {
  for (color, width) in [(night, 0.24), ("#fff", 0.14)] {
    pen.stroke_style = color
    pen.line_width = width
    stroke_circle(pen, tip, 0.34)
  }
}

pub fn paint_ripple(pen: Pen, mesh: Mesh, spike: Int, seconds: F64) {
  spread = progress(0.0, 0.9, seconds)
  left = (1.0 - spread) * (1.0 - spread)
  pen.stroke_style = color_of(mesh.neighbor_count(spike))
  pen.line_width = 0.06
  pen.global_alpha = left
  widest = if mesh.is_rim(spike) { 0.3 } else { 1.8 }
  stroke_circle(pen, tip_of(mesh, spike), 0.3 + (1.0 - left) * widest)
  pen.global_alpha = 1
}
