fn trail(path: Str) -> Trail {
  Trail.of(path.split('/').list().map(id => Text(id))) else panic("too long for a trail")
}

// The scores at gentle, classic and ruthless stakes.
fn scores(guess: Str, origin: Str) -> List<Int> {
  Stakes.all.map(stakes => score(stakes, trail(guess), trail(origin)))
}

const chablis = "france/burgundy/chablis"

test "each right step earns more" {
  expect scores("france", chablis) == [4, 4, 4]
  expect scores("france/burgundy", chablis) == [10, 10, 10]
  expect scores(chablis, chablis) == [20, 20, 20]
}

test "each wrong step costs what the stakes say, down to zero" {
  expect scores("france/burgundy/meursault", chablis) == [8, 6, 2]
  expect scores("france/loire", chablis) == [3, 2, 1]
  expect scores("france/loire/sancerre", chablis) == [1, 0, 0]
  expect scores(each("italy", "italy/piedmont", "italy/piedmont/barolo"), chablis) == [0, 0, 0]
}

test "a step past the recorded origin is wrong" {
  expect scores(chablis, "france/burgundy") == [8, 6, 2]
  expect scores("france/burgundy", "france") == [3, 2, 1]
}

test "a step below a wrong one is wrong too" {
  expect scores("france/loire/chablis", chablis) == [1, 0, 0]
}
