fn rates(always: Size, favored: Size, ordinary: Size) -> (Int, Int) {
  found = for_budget(1_000, Demand { always, favored, ordinary })
  (found.favored, found.ordinary)
}

test "everything is kept while it fits" {
  expect rates(0, 0, 0) == (1, 1)
  expect rates(100, 800, 100) == (1, 1)
}

test "ordinary requests get what the others leave" {
  expect rates(0, 0, 1_001) == (1, 2)
  expect rates(0, 0, 100_000) == (1, 100)
  expect rates(200, 300, 100_000) == (1, 200)
}

test "favored requests are sampled too once they need more than half" {
  expect rates(0, 5_000, 100_000) == (10, 200)
  expect rates(0, 99_000, 1_000) == (100, 100)
}

test "a flood of failures leaves a fifth of the budget for samples" {
  expect rates(1_000_000, 0, 100_000) == (1, 500)
}
