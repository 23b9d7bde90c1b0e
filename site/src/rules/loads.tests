import ./changes { Change, after }

fn kilos(pyramid: Pyramid, balance: Percent) -> List<Int> {
  loads(pyramid, balance).map(load => load.kilos)
}

test "an upright pyramid shares each load evenly, with an odd kilo going left" {
  expect kilos(Pyramid.rehearsal(), 50) == [220, 207, 139, 124, 141, 103, 92, 73, 66, 38]
}

test "a sway moves weight to the side that it's toward" {
  three = Pyramid.stacked([:bruno, :olga, :lola], 2)
  expect kilos(three, 75) == [98 + 14, 91 + 40, 54]
}

// This works upward from one acrobat, where the real code works down a row at a time.
fn model_load(pyramid: Pyramid, acrobat: Acrobat, balance: Int) -> Int {
  here = pyramid.places[acrobat]
  var total = acrobat.kilos
  for upper, there in pyramid.places {
    offset = here.x() - there.x()
    if there.row != here.row + 1 or offset.abs() != 30 { continue }
    whole = model_load(pyramid, upper, balance)
    is_shared =
      pyramid.places.any((_, other) => other.row == here.row and other.x() == there.x() - offset)
    right_share = whole * balance / 100
    total += if not is_shared {
      whole
    } else if offset > 0 {
      right_share
    } else {
      whole - right_share
    }
  }

  total
}

test "every load agrees with a plain model" (changes: List<Change>, balance: Percent) {
  pyramid = after(changes)
  expect kilos(pyramid, balance) == pyramid.aboard().map(one => model_load(pyramid, one, balance))
}
