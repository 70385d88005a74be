// Paints what the player's taps have shown: each spike's neighbors, and how many there are.
import browser
import ./easing { progress, smoothstep }
import ./game { Tap }
import ./mesh { Mesh }
import ./pen { Pen, color_of, fill_disc, night, stroke_circle, stroke_path, trace_path, write }
import ./round { Round }
import ./stage { cell_of, number_radius, tip_of }
import ./vector { Vector }

// A new mark takes this many seconds to count its way round the neighbors.
const counting_time = 0.6

// `counted` goes from 0 to 1 as the lines reach out to one neighbor after another.
pub data Mark { spike: Int, counted: F64 }

// The spikes that have been tapped, and their partners. The other flaws appear as the reveal
// spreads.
pub fn marks_of(round: Round, last_tap: Tap?, age: F64, spread: F64) -> List<Mark> {
  tapped = last_tap?.spike else -1
  fresh = progress(0.0, counting_time, age - (last_tap?.age else 0.0))
  var marks =
    round.misses.map(spike => Mark { spike, counted: if spike == tapped { fresh } else { 1.0 } })
  for i, flaw in round.field.flaws {
    counted = if not round.progress[i].is_found {
      progress(0.5, 1.0, spread)
    } else if flaw.has(tapped) {
      fresh
    } else {
      1.0
    }

    if counted == 0.0 { continue }
    marks.extend([Mark { spike: flaw.five, counted }, Mark { spike: flaw.seven, counted }])
  }

  marks
}

pub fn paint_neighbors(pen: Pen, mesh: Mesh, marks: [Mark]) {
  for mark in marks { paint_cell(pen, mesh, mark.spike, mark.counted) }
  for mark in marks { paint_spokes(pen, mesh, mark.spike, mark.counted) }
}

pub fn paint_numbers(pen: Pen, mesh: Mesh, marks: [Mark]) {
  for mark in marks { paint_number(pen, mesh, mark.spike, mark.counted) }
}

fn paint_cell(pen: Pen, mesh: Mesh, spike: Int, counted: F64) {
  trace_path(pen, cell_of(mesh, spike))
  pen.fill_style = color_of(mesh.neighbor_count(spike))
  pen.global_alpha = 0.38 * counted
  pen.fill()
  pen.global_alpha = 1
}

fn paint_spokes(pen: Pen, mesh: Mesh, spike: Int, counted: F64) {
  (tip, neighbors) = (tip_of(mesh, spike), mesh.neighbors[spike])
  pen.stroke_style = color_of(neighbors.size)
  pen.fill_style = color_of(neighbors.size)
  pen.line_width = 0.055
  for i, neighbor in neighbors {
    reach = progress(F64(i), F64(i + 1), counted * F64(neighbors.size))
    end = tip + (tip_of(mesh, neighbor) - tip) * reach
    stroke_path(pen, [tip, end])
    fill_disc(pen, end, 0.085 * reach)
  }
}

fn paint_number(pen: Pen, mesh: Mesh, spike: Int, counted: F64) {
  (tip, count) = (tip_of(mesh, spike), mesh.neighbor_count(spike))
  size = 0.4 + 0.6 * smoothstep(0.0, 0.3, counted)
  pen.fill_style = color_of(count)
  fill_disc(pen, tip, number_radius * size)
  pen.fill_style = night
  write(pen, "{count}", tip, 0.4 * size)
}

pub fn paint_ripple(pen: Pen, mesh: Mesh, spike: Int, seconds: F64) {
  spread = progress(0.0, 0.9, seconds)
  left = (1.0 - spread) * (1.0 - spread)
  pen.stroke_style = color_of(mesh.neighbor_count(spike))
  pen.line_width = 0.06
  pen.global_alpha = left
  widest = if mesh.is_rim(spike) { 0.3 } else { 1.8 }
  stroke_circle(pen, tip_of(mesh, spike), 0.3 + (1.0 - left) * widest)
  pen.global_alpha = 1
}

// The aim is a thin circle round the spike that a tap would choose. It's faint at the rim.
pub fn paint_aim(pen: Pen, mesh: Mesh, spike: Int) {
  pen.stroke_style = if mesh.is_rim(spike) { "rgb(255 255 255 / 0.3)" } else { "#fff" }
  pen.line_width = 0.04
  stroke_circle(pen, tip_of(mesh, spike), 0.32)
}

// The ring that a finger's first tap leaves. It's given only a place, so it can't betray a count.
// Its dark edge sets it off from the lamp's glow and a hint's gold, and stops short of the nearest
// tips, which may be under 0.6 of a spacing away.
pub fn paint_ring(pen: Pen, tip: Vector) {
  for (color, width) in [(night, 0.24), ("#fff", 0.14)] {
    pen.stroke_style = color
    pen.line_width = width
    stroke_circle(pen, tip, 0.34)
  }
}
