const downtown = District {
  name: "Downtown",
  base_year: 2020,
  last_year: 2030,
  capture: Map.of_pairs([("City", 100), ("County", 50)]),
  losses: :offset,
  partial_payments: :pro_rata,
  admin_fee: 0,
  surplus: :kept,
}

fn total(year: Year, levies: [(Name, Mills)]) -> Rate {
  rates(downtown, year, levies.map(((name, mills)) => Levy { name, mills })).total
}

test "only the named levies are captured, up to and including the last year" {
  levies: List<(Name, Mills)> = [("City", 10), ("County", 0.0001), ("Schools", 20)]
  expect total(2030, levies) == Rate { mills: 30.0001, captured: 10.00005 }
  expect total(2031, levies) == Rate { mills: 30.0001, captured: 0 }
}

test "a list of levies that can't be right is refused" {
  expect total(2021, [("City", 1), ("county", 1)]) fails Refusal.respelled("county", "County")
  expect total(2021, [("City", 1), ("Country", 1)]) fails Refusal.missing("County")
  expect total(2021, [("City", 1), ("City", 1)]) fails Refusal.repeated("City")
  expect total(2021, [("City", 999), ("County", 2)]) fails Refusal.too_high
}

// Each flag says whether the letter in its place is a capital, and they repeat as needed.
fn with_capitals(name: Str, flags: [Bool; 6]) -> Text {
  var written = ""
  for at, char in name.char_list() {
    written.add(if flags[at % 6] { "{char}".upper_ascii() } else { "{char}".lower_ascii() })
  }

  written
}

test "a row that says it's a total counts only if the rules name it" (
  before: Name?,
  capitals: [Bool; 6],
  after: Name?,
  place: u8,
  year: Year,
) {
  label = Name((before else "") + with_capitals("total", capitals) + (after else ""))
  var levies: List<Levy> = [Levy { name: "City", mills: 10 }, Levy { name: "County", mills: 5 }]
  levies.insert(place % 3, Levy { name: label, mills: 15 })
  expect rates(downtown, year, levies) fails

  var naming_it = downtown
  naming_it.capture[label] = 0
  expect rates(naming_it, 2030, levies).total == Rate { mills: 30, captured: 12.5 }
}

test "levies may differ only in capitals if the rules name both, or neither" {
  var naming_both = downtown
  naming_both.capture["CITY"] = 100
  listed: List<Name> = ["City", "CITY", "County", "Schools", "SCHOOLS"]
  expect rates(naming_both, 2021, listed.map(name => Levy { name, mills: 2 })).total
    == Rate { mills: 10, captured: 5 }
}
