// The type that the ribbons' labels are set in, and how much room it takes. The font is the
// device's own, so only the browser can say that.
import browser

// The labels are both drawn and measured by these.
pub const size: Literal = "12px"
pub const share_weight: Literal = "700"

pub const line_height = 14.0

// All that a share is written with, and the space before it.
pub const figures = "0123456789/? "

// How wide the browser draws each name, and each of the figures.
pub data Widths { names: Map<Text, F64> = Map(), figures: Map<Char, F64> = Map() }

// The widths of a label's name and of its share, or none if the name hasn't been measured yet.
pub fn Widths.of_label(self, name: Str, share: Str) -> (F64, F64)? {
  bare_name = try @names.get(name)
  if share.is_empty() { return (bare_name, 0.0) }
  var share_width = 0.0
  for figure in share.chars { share_width += @figures[figure] }
  (bare_name + @figures[' '], share_width)
}

pub fn measure(names: [Text]) -> Widths {
  pen = OffscreenCanvas(1, 1).get_context("2d") else panic("a new canvas has a 2D context")
  family = window.get_computed_style(document.body).get_property_value("font-family")
  font = "{size} {family}"
  var widths = Widths {}
  for name in names { widths.names[name] = width_of(name, font, pen) }
  for figure in figures.chars {
    widths.figures[figure] = width_of("{figure}", "{share_weight} {font}", pen)
  }

  widths
}

// A claim on paper is in italics, which may be the wider of the two.
fn width_of(text: Str, font: Str, pen: OffscreenCanvasRenderingContext2D) -> F64 {
  pen.font = font
  upright = pen.measure_text(text).width
  pen.font = "italic {font}"
  max(upright, pen.measure_text(text).width)
}
