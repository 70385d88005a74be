// The canvas, with its frame loop and its pointer.
import browser
import ./easing { progress }
import ./game
import ./lamp { Lamp }
import ./paint_liquid
import ./stage
import ./vector { Vector }

// More pixels than this across would cost time, and the sprites have no more detail to show.
const most_pixels = 1600

var lamp = Lamp {}

pub view Board() {
  <canvas
    id="dish"
    role="img"
    aria-label="The dish"
    on.mount={await animate(element)}
    on.pointermove={@lamp.goal = place_of(event)}
    on.pointerleave={@lamp.goal = none}
  ></canvas>
}

fn place_of(event: PointerEvent) -> Vector {
  stage.place_at(game.dish, Vector { x: event.x, y: event.y }, event.width)
}

fn animate(canvas: HTMLCanvasElement) {
  pen = canvas.get_context("2d") else return
  sprites = paint_liquid.make_sprites()
  var last_frame = await Window.next_frame()
  loop {
    now = await Window.next_frame()

    // A hidden tab gets no frames, so a long gap counts as a short one.
    seconds = min(now - last_frame, 250.0) / 1000.0
    last_frame = now
    game.tick(seconds)
    @lamp.advance(seconds, game.dish.inner_radius())
    prepare(canvas, pen)
    paint(pen, sprites)
  }
}

// Gives the canvas a pixel for each of the screen's, wipes it, and has the pen draw in spacings.
fn prepare(canvas: HTMLCanvasElement, pen: CanvasRenderingContext2D) {
  pixels =
    (F64(canvas.client_width) * window.device_pixel_ratio).round().to_int_clamped(1, most_pixels)
  if canvas.width != pixels or canvas.height != pixels {
    canvas.width = pixels
    canvas.height = pixels
  }

  pen.reset_transform()
  pen.clear_rect(0, 0, pixels, pixels)
  scale = F64(pixels) / stage.span(game.dish)
  origin = stage.bowl_center * -scale + F64(pixels) / 2.0
  pen.set_transform(scale, 0, 0, scale, origin.x, origin.y)
}

fn paint(pen: CanvasRenderingContext2D, sprites: OffscreenCanvas) {
  rise = progress(0.0, game.rise_time, game.age)
  paint_liquid.paint_bowl(pen, game.dish, @lamp.place)
  paint_liquid.paint_spikes(pen, sprites, game.dish, game.round.field.mesh, @lamp.place, rise)
}
