expect total([9, 4, 5], [70, 10, 20]) == 770
expect totals([[10, 0], [0, 10]], [60, 40]) == [600, 400]
expect combined([[70, 30], [10, 90], [50, 50]], 2) == [130, 170]
expect combined([], 2) == [0, 0]

test "equal totals tie, and share a place" {
  all_totals = [500, 700, 300, 700, 500]
  expect highest(all_totals) == [1, 3]
  expect all_totals.map(own => place(all_totals, own)) == [3, 1, 5, 1, 3]
  expect highest([0, 0]) == [0, 1]
}

test "a candidate that's out neither leads nor ties" {
  expect leaders([900, 700, 300, 700, 700], [false, true, true, false, true]) == [1, 4]
  expect leaders([900, 0], [false, true]) == [1]
}

test "the main reason needn't be the heaviest weight, the best score or the widest gap" {
  (favorite, winner, weights) = ([10, 6, 9], [10, 2, 1], [60, 30, 10])
  expect leads(favorite, winner, weights) == [0, 120, 80]
  expect main_reasons(favorite, winner, weights) == [1]
}

test "criteria that count equally are all named" {
  expect main_reasons([8, 6, 1], [4, 4, 2], [20, 40, 40]) == [0, 1]
}

test "someone has lost only if none of their favorites wins" {
  expect has_lost([0, 1], [2])
  expect not has_lost([0, 1], [1]) and not has_lost([2], [1, 2])
}

type Small = Int where 0 <= it <= 10

fn numbers(row: [Small; 3]) -> List<Int> { row.map(number => Int(number)) }

// It follows that a candidate can't win if everyone prefers the same other one.
test "a combined total is the sum of everyone's own totals" (
  scores: [Small; 3],
  team: List<[Small; 3]>,
) {
  everyones = team.map(weights => numbers(weights))
  expect total(numbers(scores), combined(everyones, 3))
    == everyones.sum(weights => total(numbers(scores), weights))
}
