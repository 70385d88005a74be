// Tells a tap from a drag, which only moves the light and mustn't cost a miss.

const most_pixels = 12.0

// A finger that rests for longer than this is holding the light still.
const most_milliseconds = 600.0

// `spike` is the one that it came down on. On a phone, a wobble can reach the next.
pub type Press { pub readonly spike: Int, pointer: Int, x: F64, y: F64, time: F64 }

pub fn Press.new(down: PointerEvent, spike: Int) -> Press {
  Press { spike, pointer: down.id, x: down.client_x, y: down.client_y, time: down.time_stamp }
}

pub fn Press.is_dragged_to(self, event: PointerEvent) -> Bool {
  (event.client_x - @x).hypot(event.client_y - @y) > most_pixels
}

pub fn Press.is_by(self, event: PointerEvent) -> Bool { event.id == @pointer }

pub fn Press.is_tap(self, up: PointerEvent) -> Bool {
  is_resting = up.touch and up.time_stamp - @time > most_milliseconds
  @is_by(up) and not @is_dragged_to(up) and not is_resting
}
