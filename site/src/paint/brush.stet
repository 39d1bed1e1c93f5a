// A canvas's pen, with shorter ways to draw the few shapes that the pictures are made of.
import browser
import math { tau }
import ../geometry { Point }

// A picture is always this many units high, and as wide as its canvas's shape makes it.
pub const height = 600.0

const serif = `"Iowan Old Style", "Palatino Linotype", Palatino, Georgia, serif`

pub data Brush { pen: CanvasRenderingContext2D, width: F64 }

// Gives the canvas a pixel for each one on the screen, and returns a brush that draws in units.
pub fn fit(canvas: HTMLCanvasElement) -> Brush? {
  pen = try canvas.get_context("2d")
  ratio = min(window.device_pixel_ratio, 2.0)
  across = (F64(canvas.client_width) * ratio).to_int_clamped(1, 8000)
  down = (F64(canvas.client_height) * ratio).to_int_clamped(1, 8000)
  if canvas.width != across { canvas.width = across }
  if canvas.height != down { canvas.height = down }
  scale = F64(down) / height
  pen.set_transform(scale, 0.0, 0.0, scale, 0.0, 0.0)
  pen.line_cap = :round
  pen.line_join = :round
  Brush { pen, width: F64(across) / scale }
}

pub fn Brush.box(self, color: Str, x: F64, y: F64, across: F64, down: F64) {
  @pen.fill_style = color
  @pen.fill_rect(x, y, across, down)
}

// Fills a band across the whole picture, with one color fading into another.
pub fn Brush.band(self, top: F64, bottom: F64, top_color: Str, bottom_color: Str) {
  fade = @pen.create_linear_gradient(0, top, 0, bottom)
  fade.add_color_stop(0, top_color)
  fade.add_color_stop(1, bottom_color)
  @pen.fill_style = fade
  @pen.fill_rect(0, top, @width, bottom - top)
}

pub fn Brush.oval(self, color: Str, x: F64, y: F64, across: F64, down: F64, tilt: F64 = 0.0) {
  @pen.fill_style = color
  @pen.begin_path()
  @pen.ellipse(x, y, across, down, tilt, 0, tau)
  @pen.fill()
}

pub fn Brush.dot(self, color: Str, x: F64, y: F64, radius: F64) {
  @oval(color, x, y, radius, radius)
}

pub fn Brush.glow(self, inside: Str, outside: Str, center: Point, radius: F64) {
  fade = @pen.create_radial_gradient(center.x, center.y, 0, center.x, center.y, radius)
  fade.add_color_stop(0, inside)
  fade.add_color_stop(1, outside)
  @pen.fill_style = fade
  @pen.fill_rect(center.x - radius, center.y - radius, 2.0 * radius, 2.0 * radius)
}

pub fn Brush.line(self, color: Str, thickness: F64, corners: [(F64, F64)]) {
  @trace(corners)
  @pen.stroke_style = color
  @pen.line_width = thickness
  @pen.stroke()
}

pub fn Brush.shape(self, color: Str, corners: [(F64, F64)]) {
  @trace(corners)
  @pen.fill_style = color
  @pen.fill()
}

pub fn Brush.write(self, color: Str, text: Str, style: Str, center: Point) {
  @pen.font = "{style} {serif}"
  @pen.text_align = :center
  @pen.text_baseline = :middle
  @pen.fill_style = color
  @pen.fill_text(text, center.x, center.y)
}

fn Brush.trace(self, corners: [(F64, F64)]) {
  @pen.begin_path()
  for (x, y) in corners { @pen.line_to(x, y) }
}

// Runs `paint` with the origin moved to `center`.
pub fn Brush.at(self, center: Point, scale: F64, turn: F64, paint: fn()) {
  @pen.save()
  @pen.translate(center.x, center.y)
  @pen.rotate(turn)
  @pen.scale(scale, scale)
  paint()
  @pen.restore()
}
