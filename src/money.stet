// Exact dollars and cents.

pub type Money = Decimal(2)

// No district comes near this. It leaves room to add a few amounts without overflow.
pub const largest: Money = 1_000_000_000_000_000

pub type Amount = Money where 0 <= it <= largest
pub type SignedAmount = Money where -largest <= it <= largest
pub type Percent = Decimal(4) where 0 <= it <= 100

pub data TooLarge {}

pub TooLarge is Shown {
  fn text(self) -> Text { "a total would be more than {show(largest)}" }
}

pub fn total(amounts: [Amount]) -> Amount {
  claim fails == (amounts.sum() > largest)
  claim if succeeds { result == amounts.sum() }

  var so_far: Amount = 0
  for amount in amounts { so_far = Amount.of(so_far + amount) else fail TooLarge {} }

  so_far
}

// Adds up gains and losses. Only their sum has to be in range, so their order doesn't matter.
pub fn net(amounts: [SignedAmount]) -> SignedAmount {
  claim succeeds == (-largest <= amounts.sum() <= largest)
  claim if succeeds { result == amounts.sum() }

  var cents: i128 = 0
  for amount in amounts { cents += amount.units }
  if cents.abs() > largest.units { fail TooLarge {} }
  Money.units(Int(cents))
}

// Divides `whole` in proportion to the weights, or returns none if they're all zero. Odd cents go
// to the shares that lost most by rounding, and then to the earliest.
pub fn divide(whole: Amount, weights: [Int]) -> List<Amount>? {
  claim (result is not none) == (weights.all(weight => weight >= 0) and weights.sum() > 0)
  claim if result is some(shares) { shares.size == weights.size and shares.sum() == whole }

  // Each share is within a cent of its exact proportion.
  claim if result is some(shares) {
    every at, weight in weights {
      (shares[at].units * weights.sum() - whole.units * weight).abs() < weights.sum()
    }
  }

  shares = try whole.split_by_weights(weights)
  shares.map(share => Amount(share))
}

pub fn show(amount: Money) -> Text { amount.text().with_commas() }

expect total([1.50, 2.25]) == 3.75
expect total([largest, 0.01]) fails TooLarge {}
expect net([largest, largest, -largest]) == largest
expect net([-largest, -0.01]) fails TooLarge {}
expect divide(1, [1, 1, 1]) == [0.34, 0.33, 0.33]
expect show(-1234.5) == "-1,234.50"
