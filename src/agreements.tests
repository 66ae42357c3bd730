const hotel = Terms {
  id: "hotel",
  developer: "Inn Co",
  priority: 1,
  lifetime_cap: 100,
  annual_cap: 60,
}

fn claiming(reference: Name, amount: SignedAmount) -> Claim {
  Claim { agreement: "hotel", reference, amount }
}

fn with_claim(amount: Amount) -> List<Agreement> {
  var agreements = List<Agreement>()
  register(edit agreements, hotel)
  add_claim(edit agreements, claiming("first", amount))
  agreements
}

test "an unpaid claim carries over, under the annual cap, until the lifetime cap is reached" {
  var agreements = with_claim(130)
  expect pay(edit agreements, 10) == [10]
  expect agreements[0].owed() == 90 and agreements[0].over_cap() == 30
  expect pay(edit agreements, 999) == [60]
  expect pay(edit agreements, 999) == [30]
  expect pay(edit agreements, 999) == [0]
}

test "what an annual cap holds back goes to the next in line" {
  var agreements = with_claim(100)
  register(edit agreements, Terms { ..hotel, id: "shop", priority: 2 })
  add_claim(edit agreements, Claim { agreement: "shop", reference: "first", amount: 50 })
  expect pay(edit agreements, 80) == [60, 20]
}

test "listing an agreement again doesn't reset it or raise its cap" {
  var agreements = with_claim(100)
  _ = pay(edit agreements, 10)
  register(edit agreements, hotel)
  expect agreements.size == 1 and agreements[0].paid == 10
  expect register(edit agreements, Terms { ..hotel, lifetime_cap: 200 }) fails Refusal.terms_differ(
    "hotel"
  )
}

test "a claim counts once, and only for an agreement that exists" {
  var agreements = with_claim(10)
  expect add_claim(edit agreements, claiming("first", 10)) fails Refusal.repeated("first")
  expect add_claim(edit agreements, Claim {
    agreement: "shop",
    reference: "x",
    amount: 1,
  }) fails Refusal.unknown("shop")
}

test "only the unpaid part of a claim can be withdrawn" {
  var agreements = with_claim(50)
  _ = pay(edit agreements, 20)
  expect add_claim(edit agreements, claiming("audit", -30.01)) fails Refusal.withdraws_paid("hotel")
  add_claim(edit agreements, claiming("audit", -30))
  expect agreements[0].owed() == 0
}
