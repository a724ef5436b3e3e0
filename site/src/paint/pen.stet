// The few shapes and colors that every picture is made of.
import browser
import math { tau }
import ../camera { Spot }
import ../division { Side }

pub type Pen = CanvasRenderingContext2D
pub type Point = (F64, F64)

// The style sheet has the same colors.
pub const paper = "#fbf3de"
pub const ink = "#2b2118"
pub const gold = "#ffd23f"

pub table color_of(side: Side) -> Str {
  :aye => "#1766b5"
  :no  => "#c4401f"
}

pub const shadow = "rgb(40 30 10 / 0.2)"

// Inside `draw`, the origin is at the spot and the unit is a meter. y still points down.
pub fn drawn_at(pen: Pen, spot: Spot, draw: fn()) {
  pen.save()
  pen.translate(spot.x, spot.y)
  pen.scale(spot.scale, spot.scale)
  draw()
  pen.restore()
}

pub fn oval(pen: Pen, color: Str, x: F64, y: F64, half_width: F64, half_height: F64) {
  pen.fill_style = color
  pen.begin_path()
  pen.ellipse(x, y, half_width, half_height, 0, 0, tau)
  pen.fill()
}

pub fn disc(pen: Pen, color: Str, x: F64, y: F64, radius: F64) {
  oval(pen, color, x, y, radius, radius)
}

pub fn block(pen: Pen, color: Str, x: F64, y: F64, width: F64, height: F64) {
  pen.fill_style = color
  pen.fill_rect(x, y, width, height)
}

pub fn polygon(pen: Pen, color: Str, corners: [Point]) {
  pen.fill_style = color
  follow(pen, corners)
  pen.fill()
}

// The ends are round, so a short, thick line makes a limb or a body.
pub fn line(pen: Pen, color: Str, width: F64, points: [Point]) {
  pen.stroke_style = color
  pen.line_width = width
  pen.line_cap = :round
  pen.line_join = :round
  follow(pen, points)
  pen.stroke()
}

fn follow(pen: Pen, points: [Point]) {
  pen.begin_path()
  for (x, y) in points { pen.line_to(x, y) }
}

// A number from 0 to 1 that looks random, but is the same in every frame.
pub fn scatter(index: Int, salt: Int) -> F64 {
  ((F64(index) * 12.9898 + F64(salt) * 78.233).sin() * 43758.5453).floor_mod(1.0)
}

// The text is centered on the point.
pub fn write(pen: Pen, color: Str, text: Str, x: F64, y: F64, size: F64) {
  // Browsers won't set a font as small as a meter's one unit, so a larger one is scaled down.
  drawn_at(pen, Spot { x, y, scale: size / 20.0 }, () => {
    pen.font = "bold 20px Georgia, 'Liberation Serif', serif"
    pen.text_align = :center
    pen.text_baseline = :middle
    pen.fill_style = color
    pen.fill_text(text, 0, 0)
  })
}
