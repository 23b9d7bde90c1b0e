// How the troupe's weight makes its way down to the floor. It's counted in whole kilos, so that
// none is lost to rounding.
import ./acrobats { Acrobat }
import ./places { Place, most_rows }
import ./pyramid { Pyramid }

// The part of their load that someone on two shoulders puts on the right-hand one.
pub type Percent = Int where 0 <= it <= 100

// What presses on an acrobat's feet: their own weight, and their share of everyone above.
pub data Load { acrobat: Acrobat, place: Place, kilos: Int }

pub fn Load.carried(self) -> Int { @kilos - @acrobat.kilos }

pub fn Load.is_too_much(self) -> Bool { @carried() > @acrobat.strength }

// The load on everyone aboard, from the sturdiest to the lightest.
pub fn loads(pyramid: Pyramid, balance: Percent) -> List<Load> {
  claim result.size == pyramid.aboard().size
  claim every at, acrobat in pyramid.aboard() {
    result[at].acrobat == acrobat and result[at].place == pyramid.places[acrobat]
  }

  // The loads on the bottom row add up exactly to the weight of everyone aboard.
  claim total_below(result, 1) == pyramid.aboard().sum(acrobat => acrobat.kilos)

  // Nobody is ever lifted by those above them.
  claim every load in result { load.kilos >= load.acrobat.kilos }

  // Someone with nobody on their shoulders carries nothing.
  claim every load in result {
    is_stood_on(result, load.place) or load.kilos == load.acrobat.kilos
  }

  // So whoever is highest is never overloaded.
  claim every load in result {
    load.place.row + 1 < pyramid.height() or load.kilos == load.acrobat.kilos
  }

  claim never panics

  aboard = pyramid.aboard()
  var found = List<Load>()
  for acrobat in aboard {
    found.push(Load { acrobat, place: pyramid.places[acrobat], kilos: acrobat.kilos })
  }

  prove every load in found { pyramid.places.get(load.acrobat) == load.place }
  prove every _, place in pyramid.places {
    any load in found { load.place == place }
  }

  prove is_all_supported(found)
  for row in reverse 1..most_rows {
    invariant is_all_supported(found)

    // The rows that haven't yet been passed down bear all of the weight between them.
    invariant total_below(found, row) == pyramid.aboard().sum(acrobat => acrobat.kilos)

    found = passed_down(found, row, balance)
  }

  found
}

// The loads on the bottom row, from left to right.
pub fn bottom_row(loads: [Load]) -> List<Load> {
  claim is_permutation(result, loads.filter(load => load.place.row == 0))
  claim result.sum(load => load.kilos) == total_below(loads, 1)
  claim every at in 1..result.size { result[at - 1].place.slot <= result[at].place.slot }

  loads.filter(load => load.place.row == 0).sorted_by(load => load.place.slot)
}

spec fn is_stood_on(loads: [Load], place: Place) -> Bool {
  any upper in loads { upper.place.rests_on(place) }
}

spec fn is_all_supported(loads: [Load]) -> Bool {
  every load in loads {
    load.place.row == 0 or any lower in loads { load.place.rests_on(lower.place) }
  }
}

spec fn total_below(loads: [Load], row: Int) -> Int {
  loads.sum(load => if load.place.row < row { load.kilos } else { 0 })
}

spec fn only_gains(before: [Load], after: [Load]) -> Bool {
  after.size == before.size and every at, load in before {
    after[at].acrobat == load.acrobat
      and after[at].place == load.place
      and after[at].kilos >= load.kilos
  }
}

// Adds the loads of one row to those of the row beneath it.
fn passed_down(before: [Load], row: Int, balance: Percent) -> List<Load> {
  proved require every load in before { load.kilos >= 0 }
  proved require is_all_supported(before)

  // The whole troupe weighs less than this, so no sum can overflow.
  proved require 1 <= row < most_rows and total_below(before, row + 1) <= 1000
  claim only_gains(before, result) and is_all_supported(result)
  claim every at, load in before {
    is_stood_on(before, load.place) or result[at].kilos == load.kilos
  }

  claim total_below(result, row) == total_below(before, row + 1)
  claim never panics

  var after: List<Load> = before
  for at, upper in before {
    invariant total_below(after, row)
      == total_below(before[..at], row + 1) + total_below(before[at..], row)

    if upper.place.row != row { continue }
    (left, right) = carriers(before, upper.place)
    right_share = upper.kilos * balance / 100
    after[right].kilos += right_share
    after[left].kilos += upper.kilos - right_share
  }

  after
}

// The positions in `loads` of those under the left foot and the right. They're the same if this
// place has only one shoulder under it.
fn carriers(loads: [Load], place: Place) -> (Int, Int) {
  proved require any lower in loads { place.rests_on(lower.place) }
  claim place.rests_on(loads[result.0].place) and place.rests_on(loads[result.1].place)

  one = loads.find_where(lower => place.rests_on(lower.place)) else panic("nobody stands on air")
  other = loads.find_last_where(lower => place.rests_on(lower.place)) else one
  if loads[one].place.slot < loads[other].place.slot { (one, other) } else { (other, one) }
}
