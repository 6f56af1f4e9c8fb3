// The shove on the middle of a ring, where each number is a direction in which a segment landed.
fn shove_from(sides: [Int]) -> Hex? { shove(Hex {}, sides.map(side => directions[side])) }

test "one segment shoves straight away from itself" {
  side = each(0..6)
  expect shove_from([side]) == directions[(side + 3) % 6]
}

test "a straight run shoves square to itself" { expect shove_from([4, 5]) == Hex { q: -1, r: 2 } }

test "a cup shoves one step out of its mouth" {
  expect shove_from([2, 3, 4]) == directions[0]
  expect shove_from([1, 2, 3, 4, 5]) == directions[0]
}

test "presses that balance shove nothing" {
  expect shove_from([0, 3]) is none
  expect shove_from([1, 2, 4, 5]) is none
  expect shove_from([0, 2, 4]) is none
}

test "a segment two spots away shoves nothing" {
  expect shove(Hex {}, [Hex { q: 2, r: 0 }, Hex { q: 1, r: 1 }]) is none
}
