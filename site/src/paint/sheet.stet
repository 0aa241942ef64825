// Canvases to paint on.
import browser

pub type Pen = CanvasRenderingContext2D

pub fn pen_of(canvas: HTMLCanvasElement) -> Pen {
  canvas.get_context("2d") else panic("a canvas has a 2D context")
}

// Every browser allows a square of this side, which has 16,777,216 pixels.
const longest_side = 4096

// A canvas that isn't on the page.
pub fn spare(width: Int, height: Int) -> Pen {
  proved require width <= longest_side and height <= longest_side

  pen = pen_of(document.create_element("canvas"))
  resize(pen, width, height)
  pen
}

pub fn resize(pen: Pen, width: Int, height: Int) {
  proved require width <= longest_side and height <= longest_side

  set_size(pen, width, height)
}

// This is for the wall's own canvas and a copy of it, which only the window limits.
pub fn fit_screen(pen: Pen, width: Int, height: Int) { set_size(pen, width, height) }

// Setting a canvas's size is slow and wipes it, even if that's the size it has.
fn set_size(pen: Pen, width: Int, height: Int) {
  // A browser may refuse anything larger. No test has a window over 3008 by 1692.
  tested claim width * height <= 16_777_216 and max(width, height) <= 16_384

  if pen.canvas.width != width { pen.canvas.width = width }
  if pen.canvas.height != height { pen.canvas.height = height }
}
