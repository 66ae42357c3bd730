fn paid(available: Amount, requests: [(Priority, Amount)]) -> List<Amount> {
  allocate(available, requests.map(((priority, amount)) => Request { priority, amount }))
}

test "priority decides, and not the order of the list" {
  expect paid(120, [(9, 50), (1, 100), (4, 30)]) == [0, 100, 20]
  expect paid(130, [(9, 50), (1, 100), (4, 30)]) == [0, 100, 30]
  expect paid(500, [(9, 50), (1, 100), (4, 30)]) == [50, 100, 30]
}

test "equals share in proportion, and the earlier gets an odd cent" {
  expect paid(50, [(2, 300), (1, 10), (2, 100)]) == [30, 10, 10]
  expect paid(0.01, [(1, 5), (1, 5)]) == [0.01, 0]
}

test "nothing to give, nobody to pay, and the last priority there is" {
  expect paid(0, [(1, 5)]) == [0]
  expect paid(5, []).is_empty()
  expect paid(5, [(1, 0), (Int.max_value(), 9)]) == [0, 5]
}
