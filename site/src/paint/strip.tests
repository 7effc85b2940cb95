import ../rules/bounds { Bounds }
import ../rules/parcels { parcel_named, parcels }
import ../rules/round { Aim }
import ../rules/strip { unfold }
import ../scene/lens { Lens, spin }
import ../scene/unfolding { Fit, projections }

// The numbers on the strip of a putt from the tee, once it's lying on a mat of this extent.
fn numbers_on(parcel: Parcel, aim: Aim, extent: Point, route: [Spot] = []) -> List<Number> {
  (solid, shot) = (parcel.course.solid, parcel.round_by(:ordinary).preview(aim))
  panels = unfold(solid, shot)
  fit = Fit(panels, solid, Bounds { low: point(0.0, 0.0), high: extent })
  stage = Lens { turn: spin(0.0), center: point(0.0, 0.0), scale: 100.0 }
  seen = projections(panels, solid, stage, fit, 1.0)
  Spread { parcel, route, shot, inkings: [], panels, seen }.numbers()
}

// Each number's disk is 17 pixels across.
fn any_overlap(numbers: [Number]) -> Bool {
  any i, number in numbers {
    numbers[..i].any(other => (other.at - number.at).length() < 17.0)
  }
}

// This is the strip's room in a window that's 390 by 800.
const phone = point(350.0, 120.0)

test "on a phone, the numbers of a strip with 18 faces don't cover each other" {
  expect not any_overlap(
    numbers_on(parcel_named("The Picture Frame"), Aim { degrees: 3, power: 99 }, phone)
  )
}

test "on a mat of any size, no number covers another" (aim: Aim, width: u8, height: u8) {
  extent = point(200.0 + F64(width) * 4.0, 60.0 + F64(height))
  for parcel in parcels { expect not any_overlap(numbers_on(parcel, aim, extent)) }
}

test "on a large mat, every face has its number" (aim: Aim) {
  for parcel in parcels {
    count = unfold(parcel.course.solid, parcel.round_by(:ordinary).preview(aim)).size
    numbers = numbers_on(parcel, aim, point(1500.0, 600.0))
    expect numbers.map(number => number.value) == List.filled_by(count, i => i + 1)
  }
}

test "on a mat of any size, no number covers a ring" (aim: Aim, width: u8, height: u8) {
  extent = point(200.0 + F64(width) * 4.0, 60.0 + F64(height))
  for parcel in parcels {
    solid = parcel.course.solid
    panels = unfold(solid, parcel.round_by(:registered).preview(aim))
    fit = Fit(panels, solid, Bounds { low: point(0.0, 0.0), high: extent })
    numbers = numbers_on(parcel, aim, extent, route: parcel.route)
    for panel in panels {
      ring = parcel.route.first_where(it => it.face == panel.visit.face) else continue
      middle = fit.pixel_of(panel.placement.apply(ring.at))
      expect numbers.all(number => (number.at - middle).length() > 0.25 * fit.scale + 8.499)
    }
  }
}

test "on a large mat, rings leave room for every face's number" (aim: Aim) {
  for parcel in parcels {
    mat = point(1500.0, 600.0)
    expect numbers_on(parcel, aim, mat, route: parcel.route).size
      == numbers_on(parcel, aim, mat).size
  }
}
