// One parcel's tax for one year, and the part of it that comes from growth above its base.
import json { Json }
import ./district { Losses, PartialPayments }
import ./money { Amount, SignedAmount }
import ./names { Name }

// Dollars of tax for each $1,000 of value. The places leave room for an exact share of a levy.
pub type Mills = Decimal(12) where 0 <= it <= 1000

// How every parcel is taxed in a year. `mills` is the total of all the levies.
pub data Formula { mills: Mills, losses: Losses, partial_payments: PartialPayments }
pub Formula is Json

pub data Account {
  base: Amount,
  assessed: Amount,
  paid: Amount,
  raised_from: Amount? = none,  // The lowest value that it has had, if it's now assessed higher.
  project: Name? = none,        // The project that it was in for this tax year.
} where if raised_from is some(lowest) { lowest < assessed }

pub Account is Json

// The lowest value that the parcel has had for this tax year, which gives its lowest bill.
pub fn Account.lowest(self) -> Amount { @raised_from else @assessed }

pub fn Account.reassessed(self, assessed: Amount) -> Account {
  Account { ..self, assessed, raised_from: if @lowest() < assessed { @lowest() } else { none } }
}

pub fn Formula.tax_on(self, value: Amount) -> Amount {
  // It's the value times the mills, to the nearest cent, and half a cent goes up.
  spec whole = Mills(1000).units
  claim -whole < 2 * (result.units * whole - value.units * @mills.units) <= whole

  Amount(value.mul_div_decimal(@mills, 1000, :half_up) else panic("a tax is at most the value"))
}

// Anything that's paid above the bill is owed back to the owner, so it isn't tax.
pub fn Formula.collected(self, account: Account) -> Amount {
  claim result <= account.paid and result <= @tax_on(account.assessed)
  claim result == account.paid or result == @tax_on(account.assessed)

  min(account.paid, @tax_on(account.assessed))
}

pub fn Formula.overpaid(self, account: Account) -> Amount { account.paid - @collected(account) }

// The tax that has been collected on growth. It's negative for a loss that offsets other parcels.
pub fn Formula.growth_tax(self, account: Account) -> SignedAmount {
  spec billed = @tax_on(account.assessed)
  spec growth = billed - @tax_on(account.base)
  claim result <= account.paid
  claim result <= if @losses is :offset { growth } else { max(growth, 0) }

  // The base keeps its part of a partial payment.
  claim match @partial_payments {
    :base_first => result <= max(@collected(account) - @tax_on(account.base), 0)
    :pro_rata => result.units * billed.units <= @collected(account).units * max(growth.units, 0)
  }

  // The district gets the rest of it, to the cent, and a loss counts whether it's paid or not.
  claim if account.raised_from is none {
    if growth <= 0 {
      result == if @losses is :offset { growth } else { 0 }
    } else {
      match @partial_payments {
        :base_first => result >= max(@collected(account) - @tax_on(account.base), 0)
        :pro_rata => (result.units + 1) * billed.units > @collected(account).units * growth.units
      }
    }
  }

  // A bill that's paid in full counts in full, whatever it was before.
  claim if account.paid >= billed {
    result == if @losses is :offset { growth } else { max(growth, 0) }
  }

  // A raise counts only as far as it has been collected.
  collected = @collected(account)
  bill = max(@tax_on(account.lowest()), collected)
  base_tax = @tax_on(account.base)
  if bill <= base_tax {
    return match @losses {
      :offset => bill - base_tax
      :ignored => 0
    }
  }

  match @partial_payments {
    :base_first => max(collected - base_tax, 0)
    :pro_rata => collected.mul_div_decimal(bill - base_tax, bill, :down)
      else panic("a share is at most the whole")
  }
}

// The tax on growth has gone up by no more than the tax that's collected has.
pub spec fn gain_is_collected(formula: Formula, before: Account, after: Account) -> Bool {
  formula.growth_tax(after) - formula.growth_tax(before)
    <= max(formula.collected(after) - formula.collected(before), 0)
}

// Until more than the old bill has been paid, the tax on growth is no more than the same payments
// would have given without any appeal.
pub spec fn raise_waits_for_tax(formula: Formula, before: Account, after: Account) -> Bool {
  if after.paid <= formula.tax_on(before.assessed) {
    formula.growth_tax(after) <= formula.growth_tax(Account { ..before, paid: after.paid })
  }
}

// The account has kept its base and its project, and hasn't forgotten its lowest value.
pub spec fn continues(before: Account, after: Account) -> Bool {
  after.base == before.base
    and after.project == before.project
    and after.lowest() <= before.lowest()
}

pub proof fn gain_is_limited(formula: Formula, before: Account, after: Account) {
  require continues(before, after)
  claim gain_is_collected(formula, before, after)

  base_tax = formula.tax_on(before.base).units
  (had, has) = (formula.collected(before).units, formula.collected(after).units)
  (was, now) = (formula.tax_on(before.lowest()).units, formula.tax_on(after.lowest()).units)
  if base_tax < was {
    share_follows_payment(min(had, was), min(has, was), was, base_tax)
  }

  if base_tax < max(now, has) {
    share_follows_bill(has, max(now, has), max(was, has), base_tax)
  }
}

// The pro rata share of a payment that's tax on growth, in cents.
spec fn share(collected: Int, bill: Int, base_tax: Int) -> Int {
  if bill > 0 { collected * (bill - base_tax) / bill } else { 0 }
}

proof fn share_follows_payment(had: Int, has: Int, bill: Int, base_tax: Int) {
  require had >= 0, has >= 0, 0 <= base_tax < bill
  claim share(has, bill, base_tax) - share(had, bill, base_tax) <= max(has - had, 0)
}

proof fn share_follows_bill(collected: Int, low: Int, high: Int, base_tax: Int) {
  require collected >= 0, 0 <= base_tax < low <= high
  claim share(collected, low, base_tax) <= share(collected, high, base_tax)
}
