// The canvas, which is painted again whenever what it shows has changed.
import browser
import ./game
import ./hand
import ./layout { Layout }
import ./overlay
import ./paint/captions { draw_caption }
import ./paint/ghosts { draw_ghosts }
import ./paint/golf_ball { draw_ball }
import ./paint/marks { draw_dot, draw_grip, draw_pull, draw_trail }
import ./paint/parcel { draw_parcel, draw_shadow }
import ./paint/ring { draw_ring }
import ./paint/stamp { draw_cancellation }
import ./paint/strip { Spread }
import ./paint/strokes { Pen }
import ./rules/postmarks { standing_of }
import ./rules/shot { Leg }
import ./scene/lens { Lens }
import ./scene/playback
import ./scene/unfolding { Fit, projections }
import ./viewpoint

live trail: List<Leg> = match game.latest {
  some(putt) => playback.legs_until(putt.shot, game.clock)
  none => []
}

// For a moment, the strip is in front of the ball. The grip fades in once it has passed.
live grip_opacity = game.unfolded.map(share => ((share - 0.6) / 0.15).clamp(0.0, 1.0)) else 1.0

pub view Picture() {
  task repaint {
    restart on game.round,
      game.clock,
      overlay.guide,
      hand.hold,
      viewpoint.stage_lens,
      viewpoint.measured

    (some(page), some(lens)) = (viewpoint.measured, viewpoint.stage_lens) else return
    pen = blank_canvas(page) else return
    draw_stage(pen, lens)
    draw_strip(pen, lens, page)
  }

  // Moving to another screen can change the pixel ratio, and leave every size as it was.
  task watch_pixel_ratio {
    loop {
      _ = await window.match_media("(resolution: {window.device_pixel_ratio}dppx)").next_change()
      viewpoint.remeasure()
    }
  }

  <canvas id="picture" aria-hidden="true" on.mount={watch_size(element)}></canvas>
}

// On a phone, a longer label can shrink the stage, and taller controls the strip, while the canvas
// stays as it is.
fn watch_size(canvas: HTMLCanvasElement) {
  observer = ResizeObserver(_ => viewpoint.remeasure())
  observer.observe(canvas)
  for selector in ["#stage", "#strip"] {
    if document.query_selector(selector) is some(area) { observer.observe(area) }
  }
}

// Returns a pen that draws in CSS pixels, as sharply as the screen allows.
fn blank_canvas(page: Layout) -> Pen? {
  canvas = try (try document.query_selector("#picture")).as<HTMLCanvasElement>()
  pixels = (page.extent * page.pixel_ratio).map(size => size.round())
  (width, height) = (pixels.x.to_int_clamped(1), pixels.y.to_int_clamped(1))
  if canvas.width != width { canvas.width = width }
  if canvas.height != height { canvas.height = height }
  pen = try canvas.get_context("2d")
  pen.set_transform(page.pixel_ratio, 0, 0, page.pixel_ratio, 0, 0)
  pen.clear_rect(0, 0, page.extent.x + 1.0, page.extent.y + 1.0)
  pen.line_cap = :round
  pen.line_join = :round
  pen
}

fn draw_stage(pen: Pen, lens: Lens) {
  course = game.parcel.course
  draw_shadow(pen, course.solid, lens)
  draw_parcel(pen, game.parcel, lens, face => {
    for i, ring in game.round.route {
      if ring.face == face { draw_ring(pen, i, ring.at, standing_of(i, game.inked)) }
    }

    draw_trail(pen, @trail.filter(leg => leg.start.face == face), 0.016)
    for dot in overlay.guide.filter(it => it.spot.face == face) { draw_dot(pen, dot) }
    if game.phase == :delivered and face == course.stamp.face {
      draw_cancellation(pen, course.stamp.at)
    }
  })

  if hand.grip is some(ball) { draw_grip(pen, ball, @grip_opacity) }

  // The captions come after both ghosts, so that neither tints one.
  draw_ghosts(pen, game.parcel, overlay.targets, lens)
  for caption in overlay.captions { draw_caption(pen, caption) }
  if (hand.hold, hand.grip) is (some(held), some(ball)) and held.is_taut {
    draw_pull(pen, ball, held.at, game.aim.power)
  }

  draw_ball(pen, course.solid, game.ball_spot, overlay.ball_pixel(lens), lens)
}

fn draw_strip(pen: Pen, lens: Lens, page: Layout) {
  (some(putt), some(unfolded)) = (game.latest, game.unfolded) else return
  if unfolded == 0.0 { return }
  progress = if Window.matches_media("(prefers-reduced-motion: reduce)") { 1.0 } else { unfolded }
  solid = game.parcel.course.solid
  seen = projections(putt.panels, solid, lens, Fit(putt.panels, solid, page.strip), progress)
  spread = Spread {
    parcel: game.parcel,
    route: game.round.route,
    shot: putt.shot,
    inkings: putt.inkings,
    panels: putt.panels,
    seen,
  }

  // The panels fade in, since some of them start out behind the parcel.
  pen.global_alpha = min(progress * 8.0, 1.0)
  spread.draw_panels(pen)
  pen.global_alpha = max(progress * 10.0 - 9.0, 0.0)
  spread.draw_notes(pen)
  pen.global_alpha = 1.0
}
