// Paints what the player's taps have shown: each spike's neighbors, and how many there are.
import browser
import ./easing { progress, smoothstep }
import ./field { Flaw }
import ./game { Tap }
import ./mesh { Mesh }
import ./pen { Pen, color_of, fill_disc, night, stroke_circle, stroke_path, trace_path, write }
import ./round { Round }
import ./stage { tip_of }

// A new mark takes this many seconds to count its way round the neighbors.
const counting_time = 0.6

pub fn paint_marks(pen: Pen, round: Round, last_tap: Tap?, age: F64) {
  tap = last_tap else return
  mesh = round.field.mesh
  counted = progress(0.0, counting_time, age - tap.age)
  for spike in round.misses {
    paint_counts(pen, mesh, [spike], if spike == tap.spike { counted } else { 1.0 })
  }

  for i, flaw in round.field.flaws {
    if not round.progress[i].is_found { continue }
    paint_flaw(pen, mesh, flaw, if flaw.has(tap.spike) { counted } else { 1.0 })
  }

  paint_ripple(pen, mesh, tap.spike, progress(0.0, 0.9, age - tap.age))
}

pub fn paint_flaw(pen: Pen, mesh: Mesh, flaw: Flaw, counted: F64) {
  paint_counts(pen, mesh, [flaw.five, flaw.seven], counted)
}

// The numbers go on last, so that one spike's lines don't cross another's number.
fn paint_counts(pen: Pen, mesh: Mesh, spikes: [Int], counted: F64) {
  for spike in spikes { paint_cell(pen, mesh, spike, counted) }
  for spike in spikes { paint_spokes(pen, mesh, spike, counted) }
  for spike in spikes { paint_number(pen, mesh, spike, counted) }
}

// A spike's cell has a side for each neighbor.
fn paint_cell(pen: Pen, mesh: Mesh, spike: Int, counted: F64) {
  (tip, ring) = (tip_of(mesh, spike), mesh.rings[spike])
  trace_path(pen, List.filled_by(ring.size, i => {
    (tip + tip_of(mesh, ring[i]) + tip_of(mesh, ring[(i + 1) % ring.size])) / 3.0
  }))

  pen.fill_style = color_of(ring.size)
  pen.global_alpha = 0.3 * counted
  pen.fill()
  pen.global_alpha = 1
}

fn paint_spokes(pen: Pen, mesh: Mesh, spike: Int, counted: F64) {
  (tip, ring) = (tip_of(mesh, spike), mesh.rings[spike])
  pen.stroke_style = color_of(ring.size)
  pen.fill_style = color_of(ring.size)
  pen.line_width = 0.055
  for i, neighbor in ring {
    reach = progress(F64(i), F64(i + 1), counted * F64(ring.size))
    end = tip + (tip_of(mesh, neighbor) - tip) * reach
    stroke_path(pen, [tip, end])
    fill_disc(pen, end, 0.085 * reach)
  }
}

fn paint_number(pen: Pen, mesh: Mesh, spike: Int, counted: F64) {
  (tip, count) = (tip_of(mesh, spike), mesh.neighbor_count(spike))
  size = 0.4 + 0.6 * smoothstep(0.0, 0.3, counted)
  pen.fill_style = color_of(count)
  fill_disc(pen, tip, 0.27 * size)
  pen.fill_style = night
  write(pen, "{count}", tip, 0.4 * size)
}

fn paint_ripple(pen: Pen, mesh: Mesh, spike: Int, spread: F64) {
  left = (1.0 - spread) * (1.0 - spread)
  pen.stroke_style = color_of(mesh.neighbor_count(spike))
  pen.line_width = 0.06
  pen.global_alpha = left
  stroke_circle(
    pen,
    tip_of(mesh, spike),
    0.3 + (1.0 - left) * if mesh.is_rim(spike) { 0.3 } else { 1.8 },
  )
  pen.global_alpha = 1
}

// The ring round the spike that a tap would choose. It's faint at the rim.
pub fn paint_aim(pen: Pen, mesh: Mesh, spike: Int) {
  pen.stroke_style = if mesh.is_rim(spike) { "rgb(255 255 255 / 0.3)" } else { "#fff" }
  pen.line_width = 0.04
  stroke_circle(pen, tip_of(mesh, spike), 0.32)
}
