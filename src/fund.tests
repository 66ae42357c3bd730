import ./agreements { Claim, Terms }
import ./district { Surplus }

// Pays an agreement that claims 50 and hasn't been paid yet.
fn payout(surplus: Surplus, before: Totals) -> Payout {
  district = District {
    name: "Downtown",
    base_year: 2020,
    last_year: none,
    capture: Map.of_pairs([("City", 100)]),
    losses: :offset,
    partial_payments: :pro_rata,
    admin_fee: 10,
    surplus,
  }

  var payees = List<Agreement>()
  terms = Terms { id: "shop", developer: "Ada", priority: 1, lifetime_cap: 99, annual_cap: none }
  agreements.register(edit payees, terms, 2021, Set())
  var index = agreements.ReferenceIndex.of(payees)
  agreements.add_claim(edit payees, edit index, Claim {
    agreement: "shop",
    reference: "1",
    amount: 50,
  })

  pay_out(district, before, edit payees)
}

test "a surplus is kept or released, after the fee and the agreements" {
  before = Totals { revenue: 100, fees: 10, paid: 0, released: 0 }
  expect payout(:kept, before).after == Totals { ..before, paid: 50 }
  expect payout(:released, before).after == Totals { ..before, paid: 50, released: 40 }
}

test "nothing goes out of a fund that's in deficit" {
  before = Totals { revenue: 100, fees: 10, paid: 0, released: 120 }
  expect payout(each(Surplus.all), before) == Payout { payments: [0], after: before }
}
