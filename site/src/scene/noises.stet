// What there is to hear during a shot, and when.
import ../rules/shot { Shot }
import ./playback { seconds_of }

pub type Noise = strike | edge | hop | bounce | corner | thump | delivery

// The noises of the legs that end at or after `from`, and before `to`.
pub fn noises_between(shot: Shot, from: F64, to: F64) -> List<Noise> {
  var noises = List<Noise>(), time = 0.0
  for leg in shot.legs {
    time += seconds_of(leg)
    if time < from or time >= to { continue }
    match leg.event {
      :edge(_) => noises.push(:edge)
      :hop(_) => noises.push(:hop)
      :bounce(_) => noises.push(:bounce)
      :corner => noises.push(:corner)
      :seam | :rest => {}
    }
  }

  noises
}
