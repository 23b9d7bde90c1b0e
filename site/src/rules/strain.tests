import ./places { Place }

// Pip weighs 38 kilos, and can carry 100 more.
fn pip_under(kilos: Int) -> List<Load> {
  [Load { acrobat: :pip, place: Place { row: 0, slot: 0 }, kilos: 38 + kilos }]
}

test "someone who carries just as much as they can doesn't tremble" {
  var strain = Strain()
  for _ in 0..200 { expect strain.bear(pip_under(100), 50).is_empty() }
  expect not strain.is_trembling(:pip)
}

test "someone who carries a kilo too much trembles for four seconds, and then gives way" {
  var strain = Strain()
  for _ in 0..80 {
    expect strain.bear(pip_under(101), 50).is_empty() and strain.is_trembling(:pip)
  }

  expect strain.bear(pip_under(101), 50) == [:pip]
}

test "relief at the last moment saves someone who trembles, and the four seconds start again" {
  var strain = Strain()
  for _ in 0..2 {
    for _ in 0..80 { expect strain.bear(pip_under(500), 50).is_empty() }
    expect strain.bear(pip_under(0), 50).is_empty() and not strain.is_trembling(:pip)
  }
}
