// A pen for comics: flat colors inside an ink outline. Paths are written as in SVG.
import browser
import math { tau }
import ./colors { ink, white }
import ./point { Point }

const outline = 3.0
const word_edge = 1.0 / 3.5
const lettering = `"Comic Sans MS", "Chalkboard SE", "Comic Neue", "DejaVu Sans", sans-serif`

pub type Pen { context: CanvasRenderingContext2D }

// Wipes a canvas, and returns a pen for which it shows `width` units across, around `center`.
pub fn Pen.on(canvas: HTMLCanvasElement, center: Point, width: F64) -> Pen? {
  context = try canvas.get_context("2d")
  context.reset_transform()
  context.clear_rect(0, 0, canvas.width, canvas.height)
  context.translate(F64(canvas.width) / 2.0, F64(canvas.height) / 2.0)
  context.scale(F64(canvas.width) / width, F64(canvas.width) / width)
  context.translate(-center.x, -center.y)
  context.line_cap = :round
  context.line_join = :round
  Pen { context }
}

// Fills a path, with no outline.
pub fn Pen.patch(self, path: Str, color: Str) {
  @context.fill_style = color
  @context.fill(Path2D(path))
}

pub fn Pen.line(self, path: Str, width: F64 = outline, color: Str = ink) {
  @context.stroke_style = color
  @context.line_width = width
  @context.stroke(Path2D(path))
}

pub fn Pen.dashes(self, path: Str, width: F64, color: Str) {
  @context.set_line_dash([width * 1.6, width * 2.2])
  @line(path, width: width, color: color)
  @context.set_line_dash(List<F64>())
}

// Fills a path and outlines it.
pub fn Pen.shape(self, path: Str, color: Str) {
  @patch(path, color)
  @line(path)
}

// Draws a thick outlined line, such as an arm or a pole.
pub fn Pen.limb(self, path: Str, width: F64, color: Str) {
  @line(path, width: width + 2.0 * outline - 1.0)
  @line(path, width: width, color: color)
}

pub fn Pen.oval(self, x: F64, y: F64, across: F64, down: F64, color: Str) {
  @shape(oval_path(x, y, across, down), color)
}

pub fn Pen.dot(self, x: F64, y: F64, radius: F64, color: Str = ink) {
  @context.fill_style = color
  @context.begin_path()
  @context.arc(x, y, radius, 0, tau)
  @context.fill()
}

pub fn Pen.eye(self, x: F64, y: F64, is_wide: Bool) {
  if is_wide { @oval(x, y - 1.0, 6, 7, white) }
  @dot(x, y, 2.6)
}

// No word is wider than this. In a font that would make it so, it's squeezed to fit.
fn max_word_width(text: Str, size: F64) -> F64 { 0.82 * size * F64(text.char_count()) }

// Says how far a word and its white edge can reach from its middle, both across and down.
pub fn word_reach(text: Str, size: F64) -> Point {
  edge = size * word_edge / 2.0
  Point(max_word_width(text, size) / 2.0 + edge, size / 2.0 + edge)
}

// Letters a sound effect around the origin.
pub fn Pen.word(self, text: Str, size: F64, color: Str) {
  @context.font = "900 {size}px {lettering}"
  @context.text_align = :center
  @context.text_baseline = :middle
  @context.stroke_style = white
  @context.line_width = size * word_edge
  @context.stroke_text(text, 0, 0, max_word_width(text, size))
  @context.fill_style = color
  @context.fill_text(text, 0, 0, max_word_width(text, size))
}

// Draws with the origin at `point`, turned by `tilt`. A `facing` of -1 mirrors the drawing.
pub fn Pen.at(self, point: Point, draw: fn(), tilt: F64 = 0.0, size: F64 = 1.0, facing: F64 = 1.0) {
  @context.save()
  @context.translate(point.x, point.y)
  @context.rotate(tilt)
  @context.scale(size * facing, size)
  draw()
  @context.restore()
}

pub fn Pen.faded(self, opacity: F64, draw: fn()) {
  @context.save()
  @context.global_alpha = @context.global_alpha * opacity
  draw()
  @context.restore()
}

pub fn oval_path(x: F64, y: F64, across: F64, down: F64) -> Text {
  half = "a{across} {down} 0 1 0"
  "M{x - across} {y} {half} {2.0 * across} 0 {half} {-2.0 * across} 0z"
}

pub fn path_through(points: [Point]) -> Text {
  "M" + points.map(point => "{point.x} {point.y}").join(" L")
}
