// Paints a flaw's extra row: all of it in the reveal, and its start as a hint.
import browser
import ./easing { progress, smoothstep }
import ./mesh { Mesh }
import ./pen { Pen, fill_disc, gold, stroke_path }
import ./rows { ExtraRow }
import ./stage { tip_of }
import ./vector { Vector }

// A hint stops this many steps before the five, so that she still has to count. That would leave
// nothing of a short row, so a part of the first step always shows.
const steps_held_back = 2.4
const least_steps_shown = 0.6

// How far each barb of a hint's arrow is turned from its shaft, in radians.
const barb_angle = 0.6

// A bead of light runs down the row, and then the rows beside it light up.
pub fn paint_row(pen: Pen, mesh: Mesh, row: ExtraRow, traced: F64) {
  if traced == 0.0 { return }
  pen.stroke_style = "rgb(240 244 255 / {0.9 * progress(0.7, 1.0, traced)})"
  pen.line_width = 0.075
  for flank in row.flanks { stroke_path(pen, flank.map(spike => tip_of(mesh, spike))) }
  shown = first_part(row.spikes.map(spike => tip_of(mesh, spike)), traced)
  paint_thread(pen, shown)
  pen.fill_style = "#fff"
  fill_disc(pen, shown[shown.size - 1], 0.19)
}

// A hint stops short of the flaw, and points the way with an arrow.
pub fn paint_hint(pen: Pen, mesh: Mesh, row: [Int], seconds: F64) {
  if seconds <= 0.0 { return }
  places = row.map(spike => tip_of(mesh, spike))
  steps = F64(places.size - 1)
  steps_shown = max(steps - steps_held_back, least_steps_shown)
  shown = first_part(places, steps_shown / steps * smoothstep(-0.1, 1.0, seconds))
  paint_thread(pen, shown)

  end = shown[shown.size - 1]
  back = Vector.at_angle((places[shown.size - 2] - places[shown.size - 1]).angle()) * 0.34
  (one, other) = (back * Vector.at_angle(barb_angle), back * Vector.at_angle(-barb_angle))
  stroke_path(pen, [end + one, end, end + other])
}

fn paint_thread(pen: Pen, places: [Vector]) {
  pen.stroke_style = "rgb(255 190 90 / 0.25)"
  pen.line_width = 0.36
  stroke_path(pen, places)
  pen.stroke_style = gold
  pen.line_width = 0.12
  stroke_path(pen, places)
  pen.fill_style = gold
  for place in places[..places.size - 1] { fill_disc(pen, place, 0.13) }
}

// The given share of a path, which may stop between two of its places.
fn first_part(path: [Vector], share: F64) -> List<Vector> {
  steps = share * F64(path.size - 1)
  whole = steps.to_int_clamped(0, path.size - 2)
  path[..whole + 1].list() + [path[whole] + (path[whole + 1] - path[whole]) * (steps - F64(whole))]
}
