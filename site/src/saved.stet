// What's kept from one visit to the next.
import storage
import ./rules/parcels { parcels }
import ./rules/scores { Putts, Scores }

live scores_slot = storage.slot("scores", Scores {})
live parcel_slot = storage.slot("parcel", "")
live sound_slot = storage.slot("sound", true)

pub live has_sound = @sound_slot.value
pub live scores = @scores_slot.value

pub live parcel_number: Size =
  parcels.find_where(parcel => parcel.name == @parcel_slot.value) else 0

pub fn record_delivery(name: Str, putts: Putts) {
  @scores_slot.change(it => it.record(name, putts))
}

pub fn remember_parcel(name: Str) { @parcel_slot.set(name) }

pub fn set_sound(is_on: Bool) { @sound_slot.set(is_on) }
