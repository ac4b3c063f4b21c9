// The carving and what's frozen in it, in the block's own coordinates.
import browser
import ../block { Cherry, Trinket, cherry_radius }
import ../carving { Carving }
import ../debris { Piece }
import ../vector { Vector, toward }
import ./shapes { Pen, dot, line, placed, scatter, stroke, trace_circle, trace_polygon }

pub fn paint_carving(pen: Pen, carving: Carving) {
  paint_ice(pen, carving.outline())
  for trinket in carving.trinkets() { paint_trinket(pen, trinket) }

  paint_cherry(pen, carving.block.cherry)
}

pub fn paint_piece(pen: Pen, piece: Piece) {
  placed(pen, piece.place, piece.angle, () => {
    pen.global_alpha = min(piece.seconds_left * 1.5, 1.0)
    match piece.look {
      :offcut(corners) => paint_ice(pen, corners)
      :speck(radius) => dot(pen, Vector {}, radius, "#dff4ff")
      :sprinkle(hue) => line(pen, Vector { x: -2.5 }, Vector { x: 2.5 }, "hsl({hue} 95% 70%)", 2.4)
    }
  })
}

fn paint_ice(pen: Pen, outline: [Vector]) {
  body = pen.create_linear_gradient(-90, 110, 90, -110)
  body.add_color_stop(0, "#e9f8ff")
  body.add_color_stop(0.5, "#b7e0f5")
  body.add_color_stop(1, "#86bde6")
  pen.save()
  trace_polygon(pen, outline)
  pen.fill_style = body
  pen.fill()
  pen.clip()
  for width in [22.0, 13.0, 6.0] { stroke(pen, "rgb(255 255 255 / 0.17)", width) }

  paint_flaws(pen)
  pen.restore()
  trace_polygon(pen, outline)
  stroke(pen, "#f4fcff", 1.0)
}

fn paint_flaws(pen: Pen) {
  for (x, width) in [(-62.0, 20.0), (-36.0, 5.0), (74.0, 10.0)] {
    (from, to) = (Vector { x: x - 90.0, y: -140.0 }, Vector { x: x + 90.0, y: 140.0 })
    line(pen, from, to, "rgb(255 255 255 / 0.16)", width)
  }

  for i in 0..46 {
    place = toward(scatter(i, 3.0) * 360.0) * (scatter(i, 4.0).sqrt() * 120.0)
    trace_circle(pen, place, 0.5 + 1.5 * scatter(i, 5.0))
    stroke(pen, "rgb(255 255 255 / 0.6)", 0.45)
  }
}

pub fn paint_cherry(pen: Pen, cherry: Cherry) {
  length = (cherry.tip.vector() - cherry.center.vector()).length()
  placed(pen, cherry.center.vector(), cherry.bearing(), () => {
    skin = pen.create_radial_gradient(-3, 3, 1, 0, 0, cherry_radius)
    skin.add_color_stop(0, "#ff5468")
    skin.add_color_stop(0.6, "#d8183c")
    skin.add_color_stop(1, "#8f0a2a")
    pen.fill_style = skin
    trace_circle(pen, Vector {}, F64(cherry_radius))
    pen.fill()
    dot(pen, Vector { x: -4.2, y: 3.6 }, 1.7, "rgb(255 255 255 / 0.8)")
    dot(pen, Vector { y: 7.0 }, 1.8, "#7c0823")
    pen.begin_path()
    pen.move_to(0, 7)
    pen.quadratic_curve_to(-1.6, 15, 0, length)
    stroke(pen, "#3f7a2a", 1.9)
    dot(pen, Vector { y: length }, 1.6, "#5b4a22")
  })
}

fn paint_trinket(pen: Pen, trinket: Trinket) {
  (center, radius) = (trinket.disc.center.vector(), F64(trinket.disc.radius))
  (rim, face, fleck) = match trinket.material {
    :stone => ("#39404d", "#596273", "#8d97a8")
    :cork => ("#a8743c", "#dcae72", "#a8743c")
  }

  dot(pen, center, radius, rim)
  dot(pen, center + Vector { x: -0.7, y: 0.7 }, radius - 2.0, face)
  for i in 0..26 {
    place = center + toward(F64(i) * 137.5) * (scatter(i, 6.0).sqrt() * (radius - 4.0))
    dot(pen, place, 0.4 + 0.8 * scatter(i, 7.0), fleck)
  }
}
