// What's kept from one visit to the next.
import storage
import widgets/toasts
import ./rules/parcels { Post, parcels }
import ./rules/scores { Putts, Scores }

// Each kind of post has its own slot, so that saving one can't lose the other's scores.
live ordinary_slot = storage.slot("scores", Scores {}, shows_notice: false)
live registered_slot = storage.slot("registered_scores", Scores {}, shows_notice: false)
live post_slot = storage.slot("registered", false)
live parcel_slot = storage.slot("parcel", "")
live sound_slot = storage.slot("sound", true)

pub live has_sound = @sound_slot.value
pub live post: Post = if @post_slot.value { :registered } else { :ordinary }

pub live parcel_number: Size =
  parcels.find_where(parcel => parcel.name == @parcel_slot.value) else 0

live ordinary = scorebook(@ordinary_slot)
live registered = scorebook(@registered_slot)

// The bests of one kind of post.
helper scorebook(scores_slot: storage.slot<Scores>) {
  // While a winning putt rolls, these are the bests from before it. The new ones would give its
  // result away, and so would the slot's notice that they couldn't be saved.
  var earlier: Scores? = none

  pub live shown: Scores = @earlier else scores_slot.value

  pub fn record(name: Str, putts: Putts) {
    @earlier = scores_slot.value
    scores_slot.change(it => it.record(name, putts))
  }

  pub fn announce() {
    if @earlier is none { return }
    @earlier = none
    if scores_slot.has_failed {
      toasts.show("Your score couldn't be saved on this device.", kind: :error, duration: 10s)
    }
  }
}

// The bests that the player may see. No function can return a scorebook, so this and the next
// each pick theirs.
pub fn scores(kind: Post) -> Scores {
  match kind {
    :ordinary => @ordinary.shown
    :registered => @registered.shown
  }
}

// Saves a score at once, but says nothing of it until `announce_score`.
pub fn record_delivery(kind: Post, name: Str, putts: Putts) {
  match kind {
    :ordinary => @ordinary.record(name, putts)
    :registered => @registered.record(name, putts)
  }
}

// Lets the player see a score that was just recorded, and tells them if it couldn't be saved.
pub fn announce_score() {
  @ordinary.announce()
  @registered.announce()
}

pub fn remember_parcel(name: Str) { @parcel_slot.set(name) }

pub fn remember_post(kind: Post) { @post_slot.set(kind == :registered) }

pub fn set_sound(is_on: Bool) { @sound_slot.set(is_on) }
