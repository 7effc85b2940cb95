// What's kept from one visit to the next.
import storage
import widgets/toasts
import ./rules/parcels { Post, parcels }
import ./rules/scores { Putts, Scores }

// While a winning putt rolls, these are its kind of post and that kind's scores from before it. The
// new ones would give its result away, and so would the slot's notice that they couldn't be saved.
var earlier_scores: (Post, Scores)? = none

// Each kind of post has its own slot, so that saving one can't lose the other's scores.
live ordinary_slot = storage.slot("scores", Scores {}, shows_notice: false)
live registered_slot = storage.slot("registered_scores", Scores {}, shows_notice: false)
live post_slot = storage.slot("registered", false)
live parcel_slot = storage.slot("parcel", "")
live sound_slot = storage.slot("sound", true)

pub live has_sound = @sound_slot.value
pub live post: Post = if @post_slot.value { :registered } else { :ordinary }

pub live parcel_number: Size =
  parcels.find_where(parcel => parcel.name == @parcel_slot.value) else 0

pub fn scores(kind: Post) -> Scores {
  match @earlier_scores {
    some((hidden, earlier)) if hidden == kind => earlier
    else => latest_scores(kind)
  }
}

fn latest_scores(kind: Post) -> Scores {
  if kind == :registered { @registered_slot.value } else { @ordinary_slot.value }
}

// Saves a score at once, but keeps it out of `scores` until `show_delivery`.
pub fn record_delivery(kind: Post, name: Str, putts: Putts) {
  @earlier_scores = (kind, latest_scores(kind))
  match kind {
    :ordinary => @ordinary_slot.change(it => it.record(name, putts))
    :registered => @registered_slot.change(it => it.record(name, putts))
  }
}

pub fn show_delivery() {
  (kind, _) = @earlier_scores else return
  @earlier_scores = none
  has_failed = if kind == :registered {
    @registered_slot.has_failed
  } else {
    @ordinary_slot.has_failed
  }

  if has_failed {
    toasts.show("Your score couldn't be saved on this device.", kind: :error, duration: 10s)
  }
}

pub fn remember_parcel(name: Str) { @parcel_slot.set(name) }

pub fn remember_post(kind: Post) { @post_slot.set(kind == :registered) }

pub fn set_sound(is_on: Bool) { @sound_slot.set(is_on) }
