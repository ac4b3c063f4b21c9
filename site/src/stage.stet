// The canvas, and the loop that paints it.
import browser
import ./camera { Camera, carving_focus }
import ./drop { hanging_height }
import ./game
import ./paint/scene { paint_scene }
import ./slice { Point }
import ./vector { Vector }

fn animate(canvas: HTMLCanvasElement) {
  pen = canvas.get_context("2d") else return
  loop {
    now = await Window.next_frame()
    paint_scene(pen, fit(canvas, pen), now / 1000.0)
  }
}

// Gives the canvas a pixel for each of the screen's, and has the pen work in the scene's units.
fn fit(canvas: HTMLCanvasElement, pen: CanvasRenderingContext2D) -> Camera {
  camera = Camera {
    focus: carving_focus,
    width: F64(max(canvas.client_width, 1)),
    height: F64(max(canvas.client_height, 1)),
  }

  ratio = min(window.device_pixel_ratio, 2.0)
  (width, height) =
    ((camera.width * ratio).to_int_clamped(), (camera.height * ratio).to_int_clamped())
  if canvas.width != width { canvas.width = width }
  if canvas.height != height { canvas.height = height }
  scale = camera.scale() * ratio
  pen.set_transform(
    scale,
    0,
    0,
    -scale,
    -camera.bottom_left().x * scale,
    camera.top_right().y * scale,
  )
  pen.line_cap = :round
  pen.line_join = :round
  camera
}

// Returns the point of the hanging block that's under the pointer.
fn point_under(event: PointerEvent) -> Point {
  camera = Camera { focus: carving_focus, width: event.width, height: event.height }
  Point.nearest(camera.to_scene(event.x, event.y) - Vector { y: hanging_height })
}

pub view Stage() {
  <canvas
    role="img"
    aria-label="A block of ice, hanging over the {game.tub.name} tub"
    on.pointerdown={if event.button == 0 { game.begin_drag(event.id, point_under(event)) }}
    on.pointermove={game.move_drag(event.id, point_under(event))}
    on.pointerup={game.end_drag(event.id)}
    on.pointercancel={game.put_down_blade()}
    on.mount={await animate(element)}
  ></canvas>
}
