test "equal keys pair off in order, and an earlier pair stands" {
  var pairing = Pairing(4)
  items: List<Int> = [7, 7, 7, 8]
  pairing.pair_by_key(items, [8, 7, 7], item => some(item), candidate => [candidate])
  expect pairing.partners == [some(1), some(2), none, some(0)]

  pairing.pair_by_key(items, [8, 7, 7, 9], _ => some(0), _ => [0])
  expect pairing.partners == [some(1), some(2), some(3), some(0)]
}

test "the best score wins, even against an earlier item" {
  var pairing = Pairing(3)
  pairing.pair_by_score(
    [1, 5, 6],
    [6, 0],
    _ => 0,
    _ => 0,
    (item, candidate) => {
      if candidate == 0 and item == 1 { none } else { -(item - candidate).abs() }
    },
  )
  expect pairing.partners == [none, some(1), some(0)]
}
