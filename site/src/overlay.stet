// What's laid over the parcel just now: the ball, the aim's dots, the ghosts and their captions.
import ./game
import ./rules/bounds { Bounds }
import ./rules/geometry { Point }
import ./scene/captions { Caption, captions_of }
import ./scene/in_play { Dot, ball_and_dots, ball_center, dots_along }
import ./scene/lens { Lens }
import ./scene/playback
import ./scene/targets { Target, targets_of }
import ./viewpoint

// The guide grows with the power, but it never gives away the end of a long putt.
pub live guide: List<Dot> = if game.phase == :aiming {
  dots_along(playback.legs_within(game.round.preview(game.aim), 1.2 + F64(game.aim.power) * 0.016))
} else {
  []
}

pub live targets: List<Target> =
  viewpoint.stage_lens.map(lens => targets_of(game.round, game.inked, lens)) else []

pub live captions: List<Caption> =
  viewpoint.measured.map(page => captions_of(@targets, @in_play, page.stage)) else []

live in_play: List<Bounds> = match viewpoint.stage_lens {
  some(lens) => ball_and_dots(game.parcel.course.solid, ball_pixel(lens), @guide, lens)
  none => []
}

pub fn ball_pixel(lens: Lens) -> Point {
  course = game.parcel.course
  ball_center(course.solid, game.ball_spot, playback.height_at(course, game.ball_spot), lens)
}

// Whether words in this part of the canvas would cover the ball, the aim's dots or a caption.
pub fn is_taken(area: Bounds) -> Bool {
  (@in_play + @captions.map(caption => caption.area)).any(other => other.overlaps(area))
}
