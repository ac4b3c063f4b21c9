// The canvas, and the loop that paints it.
import browser
import ./camera { Camera, carving_focus }
import ./drag
import ./dropping
import ./effects
import ./game
import ./paint/scene { paint_scene }
import ./placement { Placement, hanging }
import ./preview
import ./slice { Point }
import ./vector { Vector }
import ./verdict { Scales, Served }

// The camera is never further than this above a sinking block, however fast that goes down.
const most_lag = 40.0

fn animate(canvas: HTMLCanvasElement) {
  pen = canvas.get_context("2d") else return
  var block = hanging, focus = carving_focus
  var last_frame = await Window.next_frame()
  loop {
    now = await Window.next_frame()

    // A hidden tab gets no frames, and the drop should wait for it.
    seconds = min(now - last_frame, 100.0) / 1000.0
    last_frame = now
    dropping.advance(seconds)
    effects.advance(seconds)
    is_still = effects.prefers_stillness()
    share = if is_still { 1.0 } else { 1.0 - (-6.0 * seconds).exp() }
    block = match dropping.frame {
      some(frame) => Placement(preview.survey.hull, frame.pose)
      none => block.eased_to(hanging, share)
    }

    focus += (wanted_focus(block) - focus) * share
    if preview.forecast.sinks { focus.y = min(focus.y, block.origin.y + most_lag) }
    paint_scene(pen, fit(canvas, pen, focus), block, if is_still { 0.0 } else { now / 1000.0 })
  }
}

// The camera goes to where the block will end up, so that it doesn't bob along with it. But
// one that sinks may end far out of sight, so it's followed.
fn wanted_focus(block: Placement) -> Vector {
  if preview.forecast.sinks and dropping.is_in_tub { return block.origin }
  if game.phase is :dropping(drop) | :landed(drop) and drop.frames.last() is some(last) {
    return Placement(preview.survey.hull, last.pose).origin
  }

  carving_focus
}

// Gives the canvas a pixel for each of the screen's, and has the pen work in the scene's units.
fn fit(canvas: HTMLCanvasElement, pen: CanvasRenderingContext2D, focus: Vector) -> Camera {
  camera = Camera {
    focus,
    width: F64(max(canvas.client_width, 1)),
    height: F64(max(canvas.client_height, 1)),
  }

  ratio = min(window.device_pixel_ratio, 2.0)
  (width, height) =
    ((camera.width * ratio).to_int_clamped(), (camera.height * ratio).to_int_clamped())
  if canvas.width != width { canvas.width = width }
  if canvas.height != height { canvas.height = height }
  scale = camera.scale() * ratio
  pen.set_transform(
    scale,
    0,
    0,
    -scale,
    -camera.bottom_left().x * scale,
    camera.top_right().y * scale,
  )
  pen.line_cap = :round
  pen.line_join = :round
  camera
}

// Returns the point of the hanging block that's under the pointer.
fn point_under(event: PointerEvent) -> Point {
  camera = Camera { focus: carving_focus, width: event.width, height: event.height }
  Point.nearest(camera.to_scene(event.x, event.y) - hanging.origin)
}

pub view Stage() {
  fn press(event: PointerEvent) {
    if event.touch { drag.add_finger(event.id) }
    if event.button == 0 { drag.press(event.id, point_under(event)) }
  }

  <div class="scene">
    <canvas
      role="img"
      aria-label="A block of ice, {if dropping.is_in_tub { "in" } else { "over" }} the {game.tub.name} tub"
      on.pointerdown={press(event)}
      on.pointermove={drag.move(event.id, point_under(event))}
      on.pointerup={drag.release(event.id)}
      on.pointercancel={drag.cancel(event.id)}
      on.mount={await animate(element)}
    ></canvas>
    if dropping.frame is some(frame) { <Scales pose={frame.pose}/> }
    if dropping.has_just_served { <Served/> }
  </div>
}
