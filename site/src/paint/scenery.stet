// The marquee, the ice cream and the brine.
import browser
import math { tau }
import ../camera { Camera }
import ../tub { Tub }
import ../vector { Vector }
import ./shapes { Pen, dot, fill, line, placed, scatter, stroke, trace_circle }

table hue(tub: Tub) -> Int {
  :mild   => 205
  :salty  => 190
  :bitter => 172
  :fierce => 222
}

pub fn paint_backdrop(pen: Pen, camera: Camera, time: F64) {
  (low, high) = (camera.bottom_left(), camera.top_right())
  dusk = pen.create_linear_gradient(0, 420, 0, 0)
  dusk.add_color_stop(0, "#12142e")
  dusk.add_color_stop(0.6, "#232650")
  dusk.add_color_stop(1, "#4b3562")
  pen.fill_style = dusk
  pen.fill_rect(low.x, low.y, high.x - low.x, high.y - low.y)
  paint_lights(pen, time)
  paint_can(pen, -236.0, 34.0, "#f7a8bd", "#e57f9d")
  paint_can(pen, 238.0, 26.0, "#c3e2a4", "#9cc57b")
  paint_can(pen, -338.0, 22.0, "#a06d52", "#7d4f39")
  paint_can(pen, 340.0, 38.0, "#fbecc4", "#e8cf97")
}

fn wire_at(x: F64) -> Vector { Vector { x, y: 440.0 - 92.0 * (x / 165.0).sin().abs() } }

fn paint_lights(pen: Pen, time: F64) {
  for i in -18..18 {
    hook = wire_at(F64(i) * 32.0)
    bulb = hook - Vector { y: 4.0 }
    line(pen, hook, wire_at(F64(i + 1) * 32.0), "#0a0b1c", 0.8)
    glow = pen.create_radial_gradient(bulb.x, bulb.y, 1, bulb.x, bulb.y, 17)
    glow.add_color_stop(0, "rgb(255 200 120 / {0.36 + 0.1 * (time + F64(i) * 2.1).sin()})")
    glow.add_color_stop(1, "rgb(255 200 120 / 0)")
    pen.fill_style = glow
    trace_circle(pen, bulb, 17.0)
    pen.fill()
    dot(pen, bulb, 2.6, "#ffe6b3")
  }
}

fn paint_can(pen: Pen, x: F64, rim: F64, cream: Str, shade: Str) {
  placed(pen, Vector { x, y: rim }, 0.0, () => {
    for scoop in [Vector { y: 27.0 }, Vector { x: -17.0, y: 7.0 }, Vector { x: 17.0, y: 6.0 }] {
      dot(pen, scoop, 21.0, shade)
      dot(pen, scoop + Vector { x: -1.8, y: 1.8 }, 18.4, cream)
      dot(pen, scoop + Vector { x: -8.0, y: 10.0 }, 3.0, "rgb(255 255 255 / 0.35)")
    }

    steel = pen.create_linear_gradient(-42, 0, 42, 0)
    steel.add_color_stop(0, "#69718f")
    steel.add_color_stop(0.3, "#d5daea")
    steel.add_color_stop(1, "#4f5673")
    pen.fill_style = steel
    pen.fill_rect(-39, -500, 78, 500)
    line(pen, Vector { x: -37.0, y: -4.0 }, Vector { x: 37.0, y: -4.0 }, "rgb(0 0 0 / 0.2)", 4.0)
    line(pen, Vector { x: -40.0 }, Vector { x: 40.0 }, "#dfe4f1", 6.0)
  })
}

fn trace_surface(pen: Pen, camera: Camera, swell: F64, time: F64) {
  (left, right) = (camera.bottom_left().x, camera.top_right().x)
  pen.begin_path()
  for i in 0..=120 {
    x = left + (right - left) * F64(i) / 120.0
    pen.line_to(
      x,
      0.5 * (x / 22.0 + time * 1.6).sin() + swell * (x.abs() / 16.0 - time * 8.0).sin(),
    )
  }
}

// The brine goes in front of whatever is in it, and tints it.
pub fn paint_brine(pen: Pen, camera: Camera, tub: Tub, swell: F64, time: F64) {
  low = camera.bottom_left()
  depths = pen.create_linear_gradient(0, 0, 0, -280)
  depths.add_color_stop(0, "hsl({hue(tub)} 85% 52% / 0.5)")
  depths.add_color_stop(0.7, "hsl({hue(tub)} 85% 24% / 0.62)")
  depths.add_color_stop(1, "hsl({hue(tub)} 80% 14%)")
  trace_surface(pen, camera, swell, time)
  pen.line_to(camera.top_right().x, low.y)
  pen.line_to(low.x, low.y)
  pen.fill_style = depths
  pen.fill()
  trace_surface(pen, camera, swell, time)
  stroke(pen, "hsl({hue(tub)} 90% 85%)", 1.2)
  paint_salt(pen, tub, time)
}

fn paint_salt(pen: Pen, tub: Tub, time: F64) {
  pen.begin_path()
  for i in 0..((tub.density - 1.0) * 300.0).to_int_clamped() {
    x = scatter(i, 1.0) * 900.0 - 450.0 + 4.0 * (time * 0.4 + F64(i)).sin()
    pen.rect(x, -6.0 - (scatter(i, 2.0) * 260.0 + time * 2.0).floor_mod(260.0), 1.3, 1.3)
  }

  fill(pen, "rgb(255 255 255 / 0.35)")
}

pub fn paint_spoon(pen: Pen, tip: Vector, tilt: F64) {
  placed(pen, tip, 25.0 * tilt.sign(), () => {
    line(pen, Vector { y: 30.0 }, Vector { y: 420.0 }, "#b9c0d6", 4.0)
    pen.begin_path()
    pen.ellipse(0, 17, 11, 17, 0, 0, tau)
    fill(pen, "#a3abc6")
    stroke(pen, "#e6eaf6", 1.6)
  })
}
