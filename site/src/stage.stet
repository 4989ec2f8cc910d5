// The canvas that the casts hang in.
import browser
import vectors { vec3 }
import extra/gestures { Motion }
import extra/space { Quat }

import ./burrow { Burrow }
import ./camera { Pose }
import ./cast_picture
import ./framing { Frame }
import ./plaster
import ./staging { Scene }

const degrees_per_pixel = 0.5

// `children` is drawn behind the casts.
pub view Stage(scene: Scene, children: view(), ...canvas) {
  var frame = Frame { width: 0.0, height: 0.0 }
  var seconds = 0.0
  var pointers = gestures.Pointers()
  var hand_turn: Pose = Quat.identity()

  live can_handle = scene is :settling(_) | :showcase(_)
  live casts = scene.casts_at(@seconds, hand_turn: @hand_turn)

  // Molding is slow, so it's done only when the burrows change, and not each time that they move.
  live burrows: List<Burrow> = @casts.map(cast => cast.burrow)
  live meshes = @burrows.map(plaster.mold)

  task play_scene {
    restart on scene

    @seconds = 0.0
    @hand_turn = Quat.identity()
    if scene is :showcase(_) and Window.matches_media("(prefers-reduced-motion: reduce)") { return }
    start = await Window.next_frame()
    while @seconds < scene.length() { @seconds = (await Window.next_frame() - start) / 1000.0 }
  }

  task paint_casts {
    restart on @casts, @frame

    await next_draw()
    pen = fresh_pen(document.element("canvas#casts"), @frame) else return
    cast_picture.paint(pen, @frame, @casts, @meshes)
  }

  fn turn_by_hand(motion: Motion) {
    if not @can_handle { return }
    axis = vec3(motion.dy, motion.dx, 0.0)
    @hand_turn = camera.rotation(axis, axis.length() * degrees_per_pixel).times(@hand_turn)
  }

  fn press_key(event: KeyEvent) {
    motion = gestures.key(event, @frame.width, @frame.height) else return
    event.prevent_default()

    // The arrows are given as for scrolling, which moves a picture the other way.
    turn_by_hand(Motion { ..motion, dx: -motion.dx, dy: -motion.dy })
  }

  fn watch_size(stage: HTMLElement) {
    ResizeObserver(_ => {
      @frame = Frame { width: F64(stage.client_width), height: F64(stage.client_height) }
    }).observe(stage)
  }

  <div class="stage" on.mount={watch_size(element)}>
    children()
    <canvas
      id="casts"
      role="img"
      aria-label={describe(scene)}
      tabindex="0"
      class.can-handle={@can_handle}
      on.keydown={press_key(event)}
      on.pointerdown={@pointers.press(event)}
      on.pointermove={if @pointers.move(event) is some(motion) { turn_by_hand(motion) }}
      on.pointerup={@pointers.lift(event)}
      on.pointercancel={@pointers.cancel(event)}
      ...
    ></canvas>
  </div>
}

fn describe(scene: Scene) -> Text {
  match scene {
    :empty => "No casts are hanging"
    :question(pair) => "Two casts of {pair.left.burrow.rooms.size} rooms, side by side"
    :settling(_) => "The right cast turns onto the left one"
    :showcase(home) => "A cast of a home with {home.rooms.size} rooms"
  }
}

// Wipes the canvas, and gives it one pixel for each of the screen's. The pen works in CSS pixels.
fn fresh_pen(canvas: HTMLCanvasElement, frame: Frame) -> CanvasRenderingContext2D? {
  ratio = window.device_pixel_ratio
  canvas.width = (frame.width * ratio).round()
  canvas.height = (frame.height * ratio).round()
  pen = try canvas.get_context("2d")
  pen.scale(ratio, ratio)
  pen
}
