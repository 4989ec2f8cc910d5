// The canvas that the casts hang in.
import browser

import ./burrow { Burrow }
import ./cast_picture
import ./framing { Frame }
import ./plaster
import ./staging { Cast }

pub view Stage(casts: List<Cast>, label: Str) {
  var frame = Frame { width: 0.0, height: 0.0 }

  // Molding is slow, so it's done only when the burrows change, and not each time that they move.
  live burrows: List<Burrow> = casts.map(cast => cast.burrow)
  live meshes = @burrows.map(plaster.mold)

  task paint_casts {
    restart on casts, @frame

    await next_draw()
    pen = fresh_pen(document.element("canvas#casts"), @frame) else return
    cast_picture.paint(pen, @frame, casts, @meshes)
  }

  fn watch_size(stage: HTMLElement) {
    ResizeObserver(_ => {
      @frame = Frame { width: F64(stage.client_width), height: F64(stage.client_height) }
    }).observe(stage)
  }

  <div class="stage" on.mount={watch_size(element)}>
    <canvas id="casts" role="img" aria-label={label}></canvas>
  </div>
}

// Wipes the canvas, and gives it one pixel for each of the screen's. The pen works in CSS pixels.
fn fresh_pen(canvas: HTMLCanvasElement, frame: Frame) -> CanvasRenderingContext2D? {
  ratio = window.device_pixel_ratio
  canvas.width = (frame.width * ratio).round()
  canvas.height = (frame.height * ratio).round()
  pen = try canvas.get_context("2d")
  pen.scale(ratio, ratio)
  pen
}
