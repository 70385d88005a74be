// Paints one frame of the game, from the back to the front.
import browser
import ./chalking
import ./easing { progress }
import ./game
import ./paint_chalk { Sketch }
import ./paint_ending
import ./paint_liquid
import ./paint_numbers
import ./paint_rows
import ./paint_taps
import ./pen { Pen }
import ./rows { extra_row, hinted_row }
import ./stage { tip_of }
import ./timeline
import ./vector { Vector }

pub fn paint(pen: Pen, sprites: OffscreenCanvas, lamp: Vector, aimed: Int?, sketch: Sketch?) {
  (field, mesh) = (game.round.field, game.round.field.mesh)
  rise = progress(0.0, timeline.rise_time, timeline.age)
  paint_liquid.paint_bowl(pen, game.dish, lamp)
  if chalking.is_on { paint_chalk.paint_band(pen, game.dish) }
  paint_liquid.paint_spikes(pen, sprites, game.dish, mesh, lamp, rise)

  // The numbers and the chalk of a resumed search wait for their spikes.
  if rise < 1.0 { return }
  spread = timeline.ending?.spread(timeline.age) else 0.0
  numbers = paint_numbers.numbers_of(game.round, game.sitting.last_tap, timeline.age, spread)
  if spread > 0.0 { paint_ending.paint_lines(pen, game.dish, mesh, spread) }
  paint_numbers.paint_neighbors(pen, mesh, numbers)
  if timeline.ending is some(ending) {
    paint_ending.paint_unfound(pen, game.round, spread)
    paint_rows.paint_row(
      pen,
      mesh,
      extra_row(field, field.flaws[ending.flaw]),
      ending.traced(timeline.age),
    )
  } else if aimed is some(spike) {
    paint_taps.paint_aim(pen, mesh, spike)
  }

  if timeline.ending is none and game.round.hinted_flaw() is some(flaw) {
    paint_rows.paint_hint(pen, mesh, hinted_row(field, field.flaws[flaw]), timeline.hint_age)
  }

  paint_numbers.paint_numbers(pen, mesh, numbers)
  if game.sitting.last_tap is some(tap) {
    paint_taps.paint_ripple(pen, mesh, tap.spike, timeline.age - tap.age)
  }

  if game.sitting.ringed is some(spike) { paint_taps.paint_ring(pen, tip_of(mesh, spike)) }
  tips = mesh.spikes().map(spike => tip_of(mesh, spike))
  paint_chalk.paint_chalk(pen, game.chalk, sketch, tips, game.round.numbered_spikes())
}
