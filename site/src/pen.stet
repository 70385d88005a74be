// The colors and the few shapes that the painting files share.
import browser
import math { tau }
import ./vector { Vector }

pub type Pen = CanvasRenderingContext2D

// style.css has the same colors.
pub const night = "#07080f"
pub const gold = "#ffd98a"
pub const chalk_green = "#8cf07a"

pub table color_of(neighbor_count: Int) -> Str {
  5    => "#ff7d9c"
  7    => "#5fe0e6"
  else => "#aab2c5"
}

pub fn fill_disc(pen: Pen, center: Vector, radius: F64) {
  pen.begin_path()
  pen.arc(center.x, center.y, radius, 0, tau)
  pen.fill()
}

pub fn stroke_circle(pen: Pen, center: Vector, radius: F64) {
  pen.begin_path()
  pen.arc(center.x, center.y, radius, 0, tau)
  pen.stroke()
}

pub fn trace_path(pen: Pen, places: [Vector]) {
  pen.begin_path()
  for place in places { pen.line_to(place.x, place.y) }
}

pub fn stroke_path(pen: Pen, places: [Vector]) {
  trace_path(pen, places)
  pen.stroke()
}

// Browsers round up very small fonts, so this writes large and scales down.
pub fn write(pen: Pen, text: Str, center: Vector, height: F64) {
  pen.save()
  pen.translate(center.x, center.y)
  pen.scale(height / 40.0, height / 40.0)
  pen.font = "700 40px system-ui, sans-serif"
  pen.text_align = :center
  pen.fill_text(text, 0, 14.5)
  pen.restore()
}
