// What's kept from one visit to the next.
import storage
import widgets/toasts
import ./rules/parcels { parcels }
import ./rules/scores { Putts, Scores }

// While a winning putt rolls, these are the scores from before it. The new ones would give its
// result away, and so would the slot's own notice that they couldn't be saved.
var earlier_scores: Scores? = none

live scores_slot = storage.slot("scores", Scores {}, shows_notice: false)
live parcel_slot = storage.slot("parcel", "")
live sound_slot = storage.slot("sound", true)

pub live has_sound = @sound_slot.value
pub live scores = @earlier_scores else @scores_slot.value

pub live parcel_number: Size =
  parcels.find_where(parcel => parcel.name == @parcel_slot.value) else 0

// Saves a score at once, but keeps it out of `scores` until `show_delivery`.
pub fn record_delivery(name: Str, putts: Putts) {
  @earlier_scores = @scores_slot.value
  @scores_slot.change(it => it.record(name, putts))
}

pub fn show_delivery() {
  if @earlier_scores is none { return }
  @earlier_scores = none
  if @scores_slot.has_failed {
    toasts.show("Your score couldn't be saved on this device.", kind: :error, duration: 10s)
  }
}

pub fn remember_parcel(name: Str) { @parcel_slot.set(name) }

pub fn set_sound(is_on: Bool) { @sound_slot.set(is_on) }
