const hotel = Terms {
  id: "hotel",
  developer: "Inn Co",
  priority: 1,
  lifetime_cap: 100,
  annual_cap: 60,
}

fn list(edit agreements: List<Agreement>, terms: Terms) {
  register(edit agreements, terms, 2021, Set.of(["inn", "mill"]))
}

fn book(edit agreements: List<Agreement>, approved: Claim) {
  var index = ReferenceIndex.of(agreements)
  add_claim(edit agreements, edit index, approved)
}

fn claiming(reference: Name, amount: SignedAmount) -> Claim {
  Claim { agreement: "hotel", reference, amount }
}

fn with_claim(amount: Amount) -> List<Agreement> {
  var agreements = List<Agreement>()
  list(edit agreements, hotel)
  book(edit agreements, claiming("first", amount))
  agreements
}

test "an unpaid claim carries over, under the annual cap, until the lifetime cap is reached" {
  var agreements = with_claim(130)
  expect pay(edit agreements, 10) == [10]
  expect agreements[0].owed() == 90 and agreements[0].over_cap() == 30
  expect pay(edit agreements, 999) == [60]
  expect pay(edit agreements, 999) == [30]
  expect pay(edit agreements, 999) == [0]
}

test "what an annual cap holds back goes to the next in line" {
  var agreements = with_claim(100)
  list(edit agreements, Terms { ..hotel, id: "shop", priority: 2 })
  book(edit agreements, Claim { agreement: "shop", reference: "first", amount: 50 })
  expect pay(edit agreements, 80) == [60, 20]
}

test "listing an agreement again doesn't reset it or raise its cap" {
  var agreements = with_claim(100)
  _ = pay(edit agreements, 10)
  list(edit agreements, hotel)
  expect agreements.size == 1 and agreements[0].paid == 10
  expect list(edit agreements, Terms { ..hotel, lifetime_cap: 200 }) fails Refusal.terms_differ(
    "hotel"
  )
}

test "a claim counts once, and only for an agreement that exists" {
  var agreements = with_claim(10)
  expect book(edit agreements, claiming("first", 10)) fails Refusal.repeated("first")
  expect book(edit agreements, claiming("First", 10)) fails Refusal.respelled_claim(
    "First",
    "first",
  )
  expect agreements[0].claimed == 10
  expect book(edit agreements, Claim {
    agreement: "shop",
    reference: "x",
    amount: 1,
  }) fails Refusal.unknown("shop")
}

test "only the unpaid part of a claim can be withdrawn" {
  var agreements = with_claim(50)
  _ = pay(edit agreements, 20)
  expect book(edit agreements, claiming("audit", -30.01)) fails Refusal.withdraws_paid("hotel")
  book(edit agreements, claiming("audit", -30))
  expect agreements[0].owed() == 0
}

test "a project's shares may come to 100 and no more, even if one is listed again" {
  var agreements = List<Agreement>()
  list(edit agreements, Terms { ..hotel, project: "inn", share: 99.9999 })
  list(edit agreements, Terms { ..hotel, id: "lofts", project: "mill", share: 100 })
  shop = Terms { ..hotel, id: "shop", project: "inn", share: 0.0001 }
  list(edit agreements, shop)
  list(edit agreements, shop)
  expect list(edit agreements, Terms { ..shop, id: "bar" }) fails Refusal.overpromised("inn")
}

test "earnings are rounded down once, at any size" {
  expect share_of(0.03, 50, 75) == 0.01
  expect share_of(0.01, 0.0001, 100) == 0
  expect share_of(money.largest, 0.0001, 99.9999) == 999_998_000_001_000
  expect share_of(money.largest, 100, 100) == 0
}

fn new_cap(lifetime_cap: Amount) -> Amendment { Amendment { agreement: "hotel", lifetime_cap } }

test "a cap may be cut to what has been paid and no lower, and raised again" {
  var agreements = with_claim(130)
  _ = pay(edit agreements, 20)
  expect amend(edit agreements, new_cap(19.99)) fails Refusal.cuts_below_paid("hotel", 20)
  expect amend(edit agreements, new_cap(20)) == 100
  expect agreements[0].owed() == 0 and agreements[0].over_cap() == 110
  expect pay(edit agreements, 999) == [0]
  expect amend(edit agreements, new_cap(money.largest)) == 20
  expect agreements[0].owed() == 110 and agreements[0].over_cap() == 0
  expect pay(edit agreements, 999) == [60]
}

test "a project agreement that's cut to what it has been paid gives up its share for good" {
  var agreements = List<Agreement>()
  list(edit agreements, Terms { ..hotel, project: "inn", share: 100 })
  expect amend(edit agreements, new_cap(0)) == 100
  expect amend(edit agreements, new_cap(0)) == 0
  expect amend(edit agreements, new_cap(0.01)) fails Refusal.share_given_up("hotel")
  expect list(edit agreements, Terms { ..hotel, id: "shop", project: "inn", share: 100 }) succeeds
}
