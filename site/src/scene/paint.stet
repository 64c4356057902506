// Small helpers for drawing. Shapes are written as SVG paths, which keeps a figure to a few lines.
import browser
import math { tau }

pub type Pen = CanvasRenderingContext2D

pub const ink = "#241a2e"
pub const paper = "#fdf3dc"
pub const brass = "#ffd166"

pub fn shape(pen: Pen, color: Str, path: Str) {
  pen.fill_style = color
  pen.fill(Path2D(path))
}

pub fn line(pen: Pen, color: Str, width: F64, path: Str) {
  pen.stroke_style = color
  pen.line_width = width
  pen.stroke(Path2D(path))
}

pub fn oval(pen: Pen, color: Str, x: F64, y: F64, across: F64, down: F64) {
  pen.fill_style = color
  pen.begin_path()
  pen.ellipse(x, y, across, down, 0, 0, tau)
  pen.fill()
}

pub fn disc(pen: Pen, color: Str, x: F64, y: F64, radius: F64) {
  oval(pen, color, x, y, radius, radius)
}

pub fn hoop(pen: Pen, color: Str, width: F64, x: F64, y: F64, across: F64, down: F64) {
  pen.stroke_style = color
  pen.line_width = width
  pen.begin_path()
  pen.ellipse(x, y, across, down, 0, 0, tau)
  pen.stroke()
}

pub fn block(pen: Pen, color: Str, x: F64, y: F64, width: F64, height: F64, corner: F64 = 0.0) {
  pen.fill_style = color
  pen.begin_path()
  pen.round_rect(x, y, width, height, corner)
  pen.fill()
}

// Fills a band across the picture, with one color at its top and another at its bottom.
pub fn band(pen: Pen, upper: Str, lower: Str, width: F64, top: F64, bottom: F64) {
  gradient = pen.create_linear_gradient(0, top, 0, bottom)
  gradient.add_color_stop(0, upper)
  gradient.add_color_stop(1, lower)
  pen.fill_style = gradient
  pen.fill_rect(0, top, width, bottom - top)
}

pub fn glow(pen: Pen, strength: F64, x: F64, y: F64, radius: F64) {
  gradient = pen.create_radial_gradient(x, y, 0, x, y, radius)
  gradient.add_color_stop(0, "rgb(255 205 120 / {strength})")
  gradient.add_color_stop(1, "rgb(255 205 120 / 0)")
  pen.fill_style = gradient
  pen.fill_rect(x - radius, y - radius, radius * 2.0, radius * 2.0)
}

// Draws with the origin at (x, y), and then puts the pen back as it was.
pub fn at(pen: Pen, x: F64, y: F64, scale: F64, draw: fn()) {
  pen.save()
  pen.translate(x, y)
  pen.scale(scale, scale)
  draw()
  pen.restore()
}

pub fn faded(pen: Pen, opacity: F64, draw: fn()) {
  if opacity <= 0.0 { return }
  pen.save()
  pen.global_alpha = pen.global_alpha * min(opacity, 1.0)
  draw()
  pen.restore()
}

// A number from 0 to 1 that looks random, but is the same in every frame.
pub fn scatter(n: Int) -> F64 {
  wave = (F64(n) * 12.9898 + 1.0).sin() * 43758.5453
  wave - wave.floor()
}

// Writes bold text, centered on (x, y).
pub fn write(pen: Pen, text: Str, color: Str, size: F64, x: F64, y: F64, room: F64? = none) {
  pen.font = "700 {size}px system-ui, sans-serif"
  pen.text_align = :center
  pen.text_baseline = :middle
  pen.fill_style = color
  pen.fill_text(text, x, y + 0.5, max_width: room)
}

pub const tag_height = 20.0

pub fn tag_width(text: Str) -> F64 { 12.0 + 7.4 * F64(text.size) }

// Writes a few words on a rounded label, centered on (x, y).
pub fn tag(pen: Pen, text: Str, color: Str, x: F64, y: F64) {
  width = tag_width(text)
  block(pen, color, x - width / 2.0, y - tag_height / 2.0, width, tag_height, corner: 10.0)
  write(pen, text, ink, 13.0, x, y, room: width - 8.0)
}
