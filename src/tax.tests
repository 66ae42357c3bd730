// At 20 mills, the tax on the base of 10,000 is 200.
fn growth(
  losses: Losses,
  partial_payments: PartialPayments,
  assessed: Amount,
  paid: Amount,
) -> SignedAmount {
  Formula { mills: 20, losses, partial_payments }.growth_tax(Account {
    base: 10_000,
    assessed,
    paid,
  })
}

test "a bill that's paid in full gives all the tax above the base, and an overpayment no more" {
  expect growth(each(Losses.all), each(PartialPayments.all), 50_000, each(1000, 1500)) == 800
}

test "an unpaid bill gives nothing" {
  expect growth(each(Losses.all), each(PartialPayments.all), 50_000, 0) == 0
}

test "a partial payment is divided by the district's rule" {
  expect growth(:offset, :pro_rata, 50_000, 500.01) == 400
  expect growth(:offset, :base_first, 50_000, 500) == 300
  expect growth(:offset, :base_first, 50_000, 150) == 0
}

test "a loss counts only where the district says so" {
  expect growth(:offset, each(PartialPayments.all), 7000, 140) == -60
  expect growth(:ignored, each(PartialPayments.all), 7000, 140) == 0
}

test "half a cent of tax is rounded up" {
  formula = Formula { mills: 5, losses: :offset, partial_payments: :pro_rata }
  expect formula.tax_on(1) == 0.01 and formula.tax_on(0.99) == 0
}
