// Paints the ending: the lines between neighbors, the patches, and the flaws that got away.
import browser
import ./dish { Dish }
import ./easing { progress }
import ./mesh { Mesh }
import ./pen { Pen, fill_disc, stroke_circle, trace_path }
import ./round { Round }
import ./rows { alignment }
import ./stage { bowl_center, cell_of, pool_radius, tip_of }
import ./vector { Vector }

pub fn paint_lines(pen: Pen, dish: Dish, mesh: Mesh, spread: F64) {
  pen.fill_style = "rgb(4 5 12 / {0.45 * spread})"
  fill_disc(pen, bowl_center, pool_radius(dish))
  if dish.patches != :one { paint_patches(pen, mesh, spread) }
  paint_mesh(pen, mesh, spread * (dish.radius + 1.0))
}

// A flaw that the player didn't find gets a dashed circle, which the page calls a broken ring.
pub fn paint_unfound(pen: Pen, round: Round, spread: F64) {
  mesh = round.field.mesh
  counted = progress(0.5, 1.0, spread)
  for i, flaw in round.field.flaws {
    if round.progress[i].is_found or counted == 0.0 { continue }
    pen.save()
    pen.set_line_dash([0.1, 0.17])
    pen.stroke_style = "rgb(255 255 255 / {0.6 * counted})"
    pen.line_width = 0.045
    stroke_circle(pen, tip_of(mesh, flaw.five) * 0.45 + tip_of(mesh, flaw.seven) * 0.55, 1.72)
    pen.restore()
  }
}

// Each spike's cell is tinted by how far it's turned from the dish's average.
fn paint_patches(pen: Pen, mesh: Mesh, strength: F64) {
  alignments = mesh.spikes().map(spike => alignment(mesh, spike))
  var average = Vector {}
  for direction in alignments { average += direction }
  for spike, direction in alignments {
    if mesh.neighbor_count(spike) != 6 { continue }
    hue = 235.0 + 55.0 * (direction / average).angle().clamp(-1.0, 1.0)
    pen.fill_style = "hsl({hue.round()} 75% 55% / {0.2 * strength})"
    trace_path(pen, cell_of(mesh, spike))
    pen.fill()
  }
}

// Joins the neighbors that are within `reach` of the middle.
fn paint_mesh(pen: Pen, mesh: Mesh, reach: F64) {
  pen.begin_path()
  for spike, neighbors in mesh.neighbors {
    from = tip_of(mesh, spike)
    grown = progress(0.0, 1.0, reach - from.length())
    for neighbor in neighbors {
      // Two inner spikes each draw half of the line between them.
      share = if mesh.is_rim(neighbor) { grown } else { grown / 2.0 }
      to = from + (tip_of(mesh, neighbor) - from) * share
      pen.move_to(from.x, from.y)
      pen.line_to(to.x, to.y)
    }
  }

  pen.stroke_style = "rgb(170 195 240 / 0.5)"
  pen.line_width = 0.03
  pen.stroke()
}
