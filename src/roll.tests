// Three quarters of 20 mills are captured. A owes 1,000, of which 800 is on growth, and B has lost
// value that would have paid 60.
fn sample() -> Roll {
  var roll = Roll.new(Formula { mills: 20, losses: :offset, partial_payments: :pro_rata }, 15)
  roll.assess("A", 10_000, 50_000, none)
  roll.assess("B", 10_000, 7000, none)
  roll
}

test "revenue follows what's collected, and is never negative" {
  var roll = sample()
  expect roll.revenue() == 0
  roll.collect("A", 500)
  expect roll.revenue() == 255
  roll.collect("A", 500)
  expect roll.revenue() == 555
  roll.collect("A", -500)
  expect roll.revenue() == 255
}

test "tax that an appeal refunded has to be paid again if the appeal is overturned" {
  var roll = sample()
  roll.collect("A", 1000)
  expect roll.reassess("A", 25_000) == 500
  expect roll.revenue() == 180
  expect roll.reassess("A", 50_000) == 0
  expect roll.revenue() == 180
  roll.collect("A", 500)
  expect roll.revenue() == 555
}

test "a partial payment is divided by the lowest bill, however many appeals follow" {
  var roll = sample()
  roll.collect("A", 400)
  for (value, growth_tax) in [
    (90_000, 320),
    (60_000, 320),
    (25_000, 240),
    (50_000, 240),
    (90_000, 240),
    (25_000, 240),
  ] {
    expect roll.reassess("A", Amount(value)) == 0
    expect roll.formula.growth_tax(roll.account("A")) == Amount(growth_tax)
  }
}

test "an appeal refunds nothing to an owner who hasn't paid the lower bill" {
  var roll = sample()
  roll.collect("A", 400)
  expect roll.reassess("A", 25_000) == 0
}

test "a year with no tax has no revenue" {
  var roll = Roll.new(Formula { mills: 0, losses: :offset, partial_payments: :pro_rata }, 0)
  roll.assess("A", 0, 100, none)
  roll.collect("A", 5)
  expect roll.revenue() == 0
}

test "what doesn't fit the roll is refused" {
  var roll = sample()
  expect roll.assess("A", 1, 1, none) fails Refusal.assessed_twice("A")
  expect roll.collect("C", 1) fails Refusal.not_on_roll("C")
  expect roll.reassess("C", 1) fails Refusal.not_on_roll("C")
  expect roll.collect("A", -0.01) fails Refusal.reverses_too_much("A")
  roll.collect("A", money.largest)
  expect roll.collect("A", 0.01) fails TooLarge {}
}
