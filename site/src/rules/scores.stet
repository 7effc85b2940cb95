// The fewest putts that each parcel has been delivered in.
import json { Json }
import ./parcels { Parcel, Post }

pub type Putts = Int where 1 <= it <= 1_000_000

// The bests for one kind of post. They go by the parcel's name, so that they'll survive a change in
// the order.
pub data Scores { best: Map<Text, Putts> = Map() }
Scores is Json

pub fn Scores.record(edit self, name: Str, putts: Putts) {
  claim @best.get(name) == some(min(putts, (old @best).get(name) else putts))
  claim every other, score in old @best { other == name or @best.get(other) == score }
  claim every other, _ in @best { other == name or (old @best).has(other) }

  if @best.get(name) is some(best) and best <= putts { return }
  @best[name] = putts
}

// The totals over just the parcels that have been delivered.
pub data Tally { delivered: Int = 0, putts: Int = 0, par: Int = 0 }

pub fn Scores.tally(self, parcels: [Parcel], post: Post) -> Tally {
  spec done = parcels.filter(parcel => @best.has(parcel.name))
  claim result.delivered == done.size and result.par == done.sum(parcel => parcel.par_by(post))
  claim result.putts == done.sum(parcel => @best.get(parcel.name) else 0)

  var tally = Tally {}
  for parcel in parcels {
    putts = @best.get(parcel.name) else continue
    tally.delivered += 1
    tally.putts += putts
    tally.par += parcel.par_by(post)
  }

  tally
}
