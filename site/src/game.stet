// The state of play.
import ./rules/ball { Spot }
import ./rules/parcels { Post, parcels }
import ./rules/postmarks { Inking }
import ./rules/round { Aim, Putt }
import ./rules/scores { Putts }
import ./rules/shot { Shot }
import ./rules/solid { Solid }
import ./rules/strip { Panel, unfold }
import ./saved
import ./scene/noises { noises_between }
import ./scene/playback
import ./sound

// After the ball stops there's a pause, so that a late press of Skip doesn't putt again. There's
// one after the strike too, so that a second press of Putt doesn't skip.
const pause = 0.4
const unfolding_seconds = 2.0

// A putt into a corner that the ball is already touching would otherwise take no time at all.
const shortest_roll = 0.1

pub type Phase = aiming | rolling | stopping | delivered

// A putt as it's shown, with its strip and how many seconds its ball rolls for. The camera and the
// score that's shown both wait for a roll, so every putt has to have one.
pub data ShownPutt { shot: Shot, inkings: List<Inking>, panels: List<Panel>, seconds: F64 }
  where seconds > 0.0

fn ShownPutt.new(take struck: Putt, solid: Solid) -> ShownPutt {
  Putt { shot, inkings } = take struck
  (panels, seconds) = (unfold(solid, shot), max(playback.duration(shot), shortest_roll))
  ShownPutt { shot, inkings, panels, seconds }
}

// How many of its postmarks the ball has yet to reach at this time.
fn ShownPutt.postmarks_ahead(self, time: F64) -> Size {
  @inkings.count(inking => playback.time_of(@shot, inking) >= time)
}

pub var number = saved.parcel_number
pub var post = saved.post
pub var round = parcels[@number].round_by(@post)
pub var aim = Aim {}

// The round's putts so far, so that the one before can be shown again after Take back.
var putts = List<ShownPutt>()

// Starting over brings back the aim of the first putt, so that a near miss can be adjusted.
var opening_aim = Aim {}

// The seconds since the latest putt was struck. All that moves is worked out from this.
pub var clock = 0.0
var is_replay = false

pub live latest: ShownPutt? = @putts.last()
pub live parcel = parcels[@number]
pub live par = @parcel.par_by(@post)
pub live can_take_back = @round.strokes() > 0
pub live scores = saved.scores(@post)
live seconds_at_rest = @latest.map(putt => @clock - putt.seconds)

pub live phase: Phase = match @seconds_at_rest {
  some(seconds) if seconds < 0.0 => :rolling
  some(seconds) if seconds < pause => :stopping
  else => if @round.is_delivered() { :delivered } else { :aiming }
}

// How far the strip has unfolded, from 0 to 1. It starts after the pause.
pub live unfolded =
  @seconds_at_rest.map(seconds => { ((seconds - pause) / unfolding_seconds).clamp(0.0, 1.0) })

// The round knows at once where a putt ends. This is where the player sees the ball.
pub live ball_spot: Spot = match @latest {
  some(putt) if @phase == :rolling => playback.ball_at(putt.shot, @clock).spot()
  else => @round.lie
}

// Likewise, this is how many postmarks the player has seen the ball collect.
pub live inked: Size = match @latest {
  some(putt) if @phase == :rolling => @round.collected - putt.postmarks_ahead(@clock)
  else => @round.collected
}

pub live next_ring: Spot? = @round.route.get(@inked)

pub fn open(new_number: Size) {
  @number = new_number
  saved.remember_parcel(@parcel.name)
  start_afresh()
}

pub fn send_by(new_post: Post) {
  @post = new_post
  saved.remember_post(new_post)
  start_afresh()
}

// Another parcel or kind of post has no near miss to adjust.
fn start_afresh() {
  @opening_aim = Aim {}
  start_over()
}

pub fn start_over() {
  @round = @parcel.round_by(@post)
  @aim = @opening_aim
  @putts.clear()
  saved.announce_score()
}

pub fn set_aim(new_aim: Aim) {
  if @phase == :aiming { @aim = new_aim }
}

pub fn putt() {
  if @phase != :aiming { return }
  struck = @round.putt(@aim) else return
  if @round.strokes() == 1 { @opening_aim = @aim }
  if @round.is_delivered() and Putts.of(@round.strokes()) is some(score) {
    saved.record_delivery(@post, @parcel.name, score)
  }

  sound.play(:strike)
  @putts.push(ShownPutt(struck, @round.course.solid))
  @is_replay = false
  @clock = 0.0
}

// The putt before comes back with its ball at rest and its strip unfolded. A putt that delivered
// the parcel has already counted, so its score stays.
pub fn take_back() {
  @aim = @round.take_back() else return
  _ = @putts.pop()
  if @latest is some(putt) { @clock = putt.seconds + pause + unfolding_seconds }
  sound.hush()
  saved.announce_score()
}

// Shows the latest putt again. That changes nothing in the round, or in the aim.
pub fn replay() {
  if @phase == :rolling { return }
  @is_replay = true
  @clock = 0.0
}

pub fn skip() {
  putt = @latest else return
  if @phase == :rolling and @clock >= pause { move_clock_to(putt.seconds) }
}

task keep_time {
  run while @unfolded is some(share) and share < 1.0

  var last_frame = await Window.next_frame()
  loop {
    now = await Window.next_frame()
    advance(playback.seconds_between(last_frame, now))
    last_frame = now
  }
}

fn advance(seconds: F64) {
  putt = @latest else return
  for noise in noises_between(putt.shot, @clock, @clock + seconds) { sound.play(noise) }
  if putt.postmarks_ahead(@clock + seconds) < putt.postmarks_ahead(@clock) { sound.play(:thump) }
  move_clock_to(@clock + seconds)
}

fn move_clock_to(time: F64) {
  putt = @latest else return
  if @clock < putt.seconds <= time and not @is_replay { come_to_rest(putt.shot) }
  @clock = time
}

fn come_to_rest(shot: Shot) {
  @aim = @aim.following(shot)
  if @round.is_delivered() { sound.play(:delivery) }
  saved.announce_score()
}
