// The state of play.
import ./rules/parcels { parcels }
import ./rules/round { Round }

pub var number: Size = 0
pub var round = Round(parcels[0].course, parcels[0].tee)

pub live parcel = parcels[@number]
