// Paints the number on each spike whose count has been shown, and the neighbors that it counts.
import browser
import ./easing { progress, smoothstep }
import ./mesh { Mesh }
import ./pen { Pen, color_of, fill_disc, night, stroke_path, trace_path, write }
import ./round { Round }
import ./sitting { Tap }
import ./stage { cell_of, number_radius, tip_of }

// A new number takes this many seconds to count its way round the neighbors.
const counting_time = 0.6

// `counted` goes from 0 to 1 as the lines reach out to one neighbor after another.
pub data Number { spike: Int, counted: F64 }

// The spikes that have been tapped, and their partners. The other flaws appear as the reveal
// spreads.
pub fn numbers_of(round: Round, last_tap: Tap?, age: F64, spread: F64) -> List<Number> {
  tapped = last_tap?.spike
  fresh = progress(0.0, counting_time, age - (last_tap?.age else 0.0))
  var numbers =
    round.misses.map(spike => Number { spike, counted: if spike == tapped { fresh } else { 1.0 } })
  for i, flaw in round.field.flaws {
    counted = if not round.progress[i].is_found {
      progress(0.5, 1.0, spread)
    } else if tapped is some(spike) and flaw.has(spike) {
      fresh
    } else {
      1.0
    }

    if counted == 0.0 { continue }
    numbers.extend([Number { spike: flaw.five, counted }, Number { spike: flaw.seven, counted }])
  }

  numbers
}

pub fn paint_neighbors(pen: Pen, mesh: Mesh, numbers: [Number]) {
  for number in numbers { paint_cell(pen, mesh, number.spike, number.counted) }
  for number in numbers { paint_spokes(pen, mesh, number.spike, number.counted) }
}

pub fn paint_numbers(pen: Pen, mesh: Mesh, numbers: [Number]) {
  for number in numbers { paint_number(pen, mesh, number.spike, number.counted) }
}

fn paint_cell(pen: Pen, mesh: Mesh, spike: Int, counted: F64) {
  trace_path(pen, cell_of(mesh, spike))
  pen.fill_style = color_of(mesh.neighbor_count(spike))
  pen.global_alpha = 0.38 * counted
  pen.fill()
  pen.global_alpha = 1
}

fn paint_spokes(pen: Pen, mesh: Mesh, spike: Int, counted: F64) {
  (tip, neighbors) = (tip_of(mesh, spike), mesh.neighbors[spike])
  pen.stroke_style = color_of(neighbors.size)
  pen.fill_style = color_of(neighbors.size)
  pen.line_width = 0.055
  for i, neighbor in neighbors {
    reach = progress(F64(i), F64(i + 1), counted * F64(neighbors.size))
    end = tip + (tip_of(mesh, neighbor) - tip) * reach
    stroke_path(pen, [tip, end])
    fill_disc(pen, end, 0.085 * reach)
  }
}

fn paint_number(pen: Pen, mesh: Mesh, spike: Int, counted: F64) {
  (tip, count) = (tip_of(mesh, spike), mesh.neighbor_count(spike))
  size = 0.4 + 0.6 * smoothstep(0.0, 0.3, counted)
  pen.fill_style = color_of(count)
  fill_disc(pen, tip, number_radius * size)
  pen.fill_style = night
  write(pen, "{count}", tip, 0.4 * size)
}
