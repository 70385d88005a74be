// Paints the chalk, which shines by itself and not by the lamp. It's given only places, so it can't
// betray a count.
import browser
import math { tau }
import ./chalk { Chalk, Sign }
import ./dish { Dish }
import ./pen { Pen, chalk_green, night, stroke_circle }
import ./stage { bowl_center, bowl_radius, number_radius, pool_radius }
import ./vector { Vector }

// No chalk comes this close to a tip.
const tip_clearance = 0.15

// While chalk is on, a broken band of it goes all round the bowl.
pub fn paint_band(pen: Pen, dish: Dish) {
  (inside, outside) = (pool_radius(dish), bowl_radius(dish))
  radius = (inside + outside) / 2.0
  pen.save()
  pen.line_cap = :butt
  pen.line_width = outside - inside
  pen.stroke_style = night
  stroke_circle(pen, bowl_center, radius)
  pen.set_line_dash([radius * tau / 48.0, radius * tau / 144.0])
  pen.line_width = (outside - inside) * 0.45
  pen.stroke_style = chalk_green
  stroke_circle(pen, bowl_center, radius)
  pen.restore()
}

// A line that's still being drawn.
pub data Sketch { from: Vector, to: Vector }

// `tips` has the place of every spike.
pub fn paint_chalk(pen: Pen, chalk: Chalk, sketch: Sketch?, tips: [Vector], numbered: [Int]) {
  if chalk == Chalk {} and sketch is none { return }
  pen.save()
  spare_tips(pen, tips, numbered)
  pen.begin_path()
  for line in chalk.lines { trace_line(pen, tips[line.low], tips[line.high]) }
  if sketch is some(drawn) {
    // The box shows where it starts, even before it has any length.
    pen.rect(drawn.from.x - 0.19, drawn.from.y - 0.19, 0.38, 0.38)
    trace_line(pen, drawn.from, drawn.to)
  }

  stroke_in_chalk(pen, 0.055)
  pen.begin_path()
  for spike, sign in chalk.marks { trace_sign(pen, tips[spike], sign) }
  stroke_in_chalk(pen, 0.075)
  pen.restore()
}

// Keeps what's drawn next off every tip and every number.
fn spare_tips(pen: Pen, tips: [Vector], numbered: [Int]) {
  pen.begin_path()
  pen.rect(-20, -20, 40, 40)
  for spike, tip in tips {
    radius = if numbered.has(spike) { number_radius } else { tip_clearance }
    pen.move_to(tip.x + radius, tip.y)
    pen.arc(tip.x, tip.y, radius, 0, tau)
  }

  pen.clip(:evenodd)
}

fn trace_line(pen: Pen, from: Vector, to: Vector) {
  pen.move_to(from.x, from.y)
  pen.line_to(to.x, to.y)
}

// A mark is written on the spike's body, below its tip.
fn trace_sign(pen: Pen, tip: Vector, sign: Sign) {
  (x, y) = (tip.x, tip.y)
  match sign {
    :tick => {
      pen.move_to(x - 0.18, y + 0.42)
      pen.line_to(x - 0.05, y + 0.56)
      pen.line_to(x + 0.2, y + 0.26)
    }
    :question => {
      pen.move_to(x - 0.13, y + 0.3)
      pen.bezier_curve_to(x - 0.11, y + 0.16, x + 0.14, y + 0.16, x + 0.13, y + 0.3)
      pen.bezier_curve_to(x + 0.12, y + 0.39, x, y + 0.38, x, y + 0.48)
      pen.move_to(x, y + 0.62)
      pen.line_to(x, y + 0.63)
    }
  }
}

// The dark edge sets it off from the lamp's glow.
fn stroke_in_chalk(pen: Pen, width: F64) {
  for (color, edge) in [(night, 0.05), (chalk_green, 0.0)] {
    pen.stroke_style = color
    pen.line_width = width + edge
    pen.stroke()
  }
}
