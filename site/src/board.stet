// The canvas, with its frame loop and its pointer.
import browser
import ./chalking
import ./game
import ./lamp { Lamp }
import ./paint_chalk { Sketch }
import ./paint_liquid
import ./pen { Pen }
import ./press { Press }
import ./scene
import ./stage
import ./timeline
import ./vector { Vector }

// More pixels than this across would cost time, and the sprites have no more detail to show.
const most_pixels = 1600

var lamp = Lamp {}
var press: Press? = none

// A press that has been dragged while chalk is on.
var drag: Press? = none

// The spike where L has started a line.
var anchor: Int? = none

// The spike that a tap would choose.
var aimed: Int? = none

// A spike's number means nothing in another field.
task forget_aim {
  restart on game.dish, game.seed

  @aimed = none
  @press = none
  @lamp.goal = none
}

// A press that began as chalk mustn't end as a guess. Chalk also goes off when a search ends or a
// field opens, so no unfinished line outlasts those.
task forget_gestures {
  restart on chalking.is_on

  drop_press()
  @anchor = none
}

pub view Board() {
  <canvas
    id="dish"
    tabindex="0"
    role="application"
    class.chalking={chalking.is_on}
    aria-label="The dish. The arrow keys move the light from spike to spike, and Enter taps one. C turns chalk on and off, and B does the same for broad chalk."
    on.keydown={handle_key(event)}
    on.mount={await animate(element)}
    on.pointerdown={start_press(event)}
    on.pointermove={follow(event)}
    on.pointerup={end_press(event)}
    on.pointercancel={drop_press()}
    on.pointerleave={leave(event)}
    on.contextmenu={right_click(event)}
  ></canvas>
}

fn drop_press() {
  @press = none
  @drag = none
}

fn start_press(event: PointerEvent) {
  drop_press()
  follow(event)

  // A second finger makes it a pinch.
  is_only_finger = browser.event_of(event.handle)?.as<browser.PointerEvent>()?.is_primary else true
  if event.button == 0 and is_only_finger and spike_under(event) is some(spike) {
    @press = Press(event, spike)
  }
}

fn follow(event: PointerEvent) {
  @lamp.goal = place_of(event)
  if @press is some(press) and press.is_dragged_to(event) {
    if chalking.can_start_line() { @drag = press }
    @press = none
  }

  if @press is none {
    @aimed = if event.touch and @drag is none { none } else { spike_under(event) }
  }
}

fn end_press(event: PointerEvent) {
  // A finger never finds a flaw or loses a miss on a spike that wasn't already ringed.
  claim if event.touch {
    game.sitting.round == old game.sitting.round
      or (old game.sitting.ringed is not none and old game.sitting.ringed == old @press?.spike)
  }

  // No tap is dropped, and that of a mouse or a pen needs no ring.
  claim if old @press is some(press) and press.is_tap(event) {
    if old chalking.grip == :broad {
      chalking.tap(press.spike) called
    } else if old chalking.grip == :fine {
      game.change_chalk(:mark(press.spike)) called
    } else if event.touch {
      game.touch(press.spike) called
    } else {
      game.tap(press.spike) called
    }
  }

  started = @press.take() else return end_drag(event)
  if started.is_tap(event) { take_tap(started.spike, is_finger: event.touch) }
}

// Every tap comes here, whether it's by a pointer or by Enter.
fn take_tap(spike: Int, is_finger: Bool = false) {
  if chalking.is_on {
    chalking.tap(spike)
  } else if is_finger {
    game.touch(spike)
  } else {
    game.tap(spike)
  }
}

fn end_drag(event: PointerEvent) {
  dragged = @drag.take() else return
  if dragged.is_by(event) and spike_under(event) is some(spike) {
    game.change_chalk(:join(dragged.spike, spike))
  }
}

// A resting finger and the menu key ask for the menu too, but they aren't clicks. On a Mac, a click
// with Ctrl is a right click, and has already started a press.
fn right_click(event: PointerEvent) {
  if event.touch or not (event.button == 2 or event.ctrl) or game.round.is_over() { return }
  spike = spike_under(event) else return
  event.prevent_default()
  drop_press()
  game.change_chalk(:mark(spike))
}

// The light stays where a finger left it, so that what was under the finger can be seen.
fn leave(event: PointerEvent) {
  @aimed = none
  if not event.touch { @lamp.goal = none }
}

fn handle_key(event: KeyEvent) {
  if event.ctrl or event.alt or event.meta { return }
  match event.key {
    "ArrowLeft" => step(Vector { x: -1.0 })
    "ArrowRight" => step(Vector { x: 1.0 })
    "ArrowUp" => step(Vector { y: -1.0 })
    "ArrowDown" => step(Vector { y: 1.0 })
    "Enter" => if @aimed is some(spike) and not event.repeat { take_tap(spike) }
    "l" | "L" => if not event.repeat { join_by_key() }
    else => return handle_chalk_key(event)
  }

  event.prevent_default()
}

// The chalk's buttons take these keys too, since a click on one moves the focus there.
pub fn handle_chalk_key(event: KeyEvent) {
  if event.ctrl or event.alt or event.meta or event.repeat { return }
  match event.key {
    "c" | "C" => chalking.toggle(:chalk)
    "b" | "B" => chalking.toggle(:broad)
    "z" | "Z" => game.change_chalk(:undo)
    else => return
  }

  event.prevent_default()
}

fn join_by_key() {
  if not chalking.can_start_line() { return }
  spike = @aimed else return
  if @anchor.take() is some(from) { game.change_chalk(:join(from, spike)) } else { @anchor = spike }
}

// An unfinished line runs to wherever she's leading the light.
fn sketch() -> Sketch? {
  from = stage.tip_of(game.round.field.mesh, try (@drag?.spike else @anchor))
  Sketch { from, to: @lamp.goal else from }
}

// The first step lands in the middle.
fn step(direction: Vector) {
  mesh = game.round.field.mesh
  @aimed =
    @aimed.map(from => stage.spike_toward(mesh, from, direction)) else stage.middle_spike(mesh)
  @lamp.goal = @aimed.map(spike => stage.tip_of(mesh, spike))
}

fn spike_under(event: PointerEvent) -> Int? {
  place = place_of(event)
  stage.number_at(game.round, place) else stage.spike_at(game.round.field.mesh, place)
}

fn place_of(event: PointerEvent) -> Vector {
  stage.place_at(game.dish, Vector { x: event.x, y: event.y }, event.width)
}

fn animate(canvas: HTMLCanvasElement) {
  pen = canvas.get_context("2d") else return
  sprites = paint_liquid.make_sprites()
  var last_frame = await Window.next_frame()
  loop {
    now = await Window.next_frame()

    // A hidden tab gets no frames, so a long gap counts as a short one.
    seconds = min(now - last_frame, 250.0) / 1000.0
    last_frame = now
    timeline.advance(seconds, game.round.field.flaws.size)
    if @lamp.goal is not none or not Window.matches_media("(prefers-reduced-motion: reduce)") {
      @lamp.advance(seconds, game.dish.inner_radius())
    }

    prepare(canvas, pen)
    scene.paint(pen, sprites, @lamp.place, @aimed, sketch())
  }
}

// Gives the canvas a pixel for each of the screen's, wipes it, and has the pen draw in spacings.
fn prepare(canvas: HTMLCanvasElement, pen: Pen) {
  wanted = F64(canvas.client_width) * window.device_pixel_ratio
  pixels = wanted.round().to_int_clamped(1, most_pixels)
  if canvas.width != pixels or canvas.height != pixels {
    canvas.width = pixels
    canvas.height = pixels
  }

  pen.reset_transform()
  pen.clear_rect(0, 0, pixels, pixels)
  scale = F64(pixels) / stage.span(game.dish)
  origin = stage.bowl_center * -scale + F64(pixels) / 2.0
  pen.set_transform(scale, 0, 0, scale, origin.x, origin.y)
  pen.line_cap = :round
  pen.line_join = :round
}
