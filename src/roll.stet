// One tax year's parcels as they were in that year, with all that's known today about their values
// and payments. Late payments and appeals change a roll after its year has closed.
import json { Json }
import ./money { Amount, SignedAmount, TooLarge }
import ./names { Name }
import ./tax { Account, Formula, Mills, gain_is_collected, raise_waits_for_tax }

pub type Refusal = not_on_roll(Name) | assessed_twice(Name) | reverses_too_much(Name)

pub Refusal is Shown {
  fn text(self) -> Text {
    match self {
      :not_on_roll(id) => "parcel {id} isn't on the roll for that tax year"
      :assessed_twice(id) => "parcel {id} is assessed twice"
      :reverses_too_much(id) => "this takes back more than parcel {id} has paid for that tax year"
    }
  }
}

pub type Roll {
  pub readonly formula: Formula,
  pub readonly captured_mills: Mills,
  pub readonly accounts: Map<Name, Account>,
  pub readonly growth_tax: SignedAmount,
}
  claim @captured_mills <= @formula.mills
  claim @growth_tax == @accounts.values().sum(account => @formula.growth_tax(account))

  // Nothing raises a parcel's tax on growth by more than it raises the tax collected from it.
  claim every pub method {
    @formula == old @formula and every id, before in old @accounts {
      @accounts.get(id) is some(after) and gain_is_collected(@formula, before, after)
    }
  }

pub Roll is Json

pub fn Roll.new(formula: Formula, captured_mills: Mills) -> Roll {
  require captured_mills <= formula.mills

  Roll { formula, captured_mills, accounts: Map(), growth_tax: 0 }
}

// All that owners have paid for this tax year, less their refunds.
pub spec fn Roll.receipts(self) -> money.Money { @accounts.values().sum(account => account.paid) }

pub spec fn Roll.paid_by(self, id: Name) -> Amount { @accounts.get(id)?.paid else 0 }

pub spec fn Roll.billed_to(self, id: Name) -> Amount {
  if @accounts.get(id) is some(account) { @formula.tax_on(account.assessed) } else { 0 }
}

pub spec fn Roll.overpaid_by(self, id: Name) -> Amount { max(@paid_by(id) - @billed_to(id), 0) }

pub spec fn Roll.project_of(self, id: Name) -> Name? { @accounts.get(id)?.project }

// The district's share of the tax that has been collected on growth.
pub fn Roll.revenue(self) -> Amount {
  claim result <= @receipts()

  // It's the captured levies' part of the parcels' tax on growth, rounded down.
  spec growth = max(@accounts.values().sum(account => @formula.growth_tax(account)), 0)
  claim result.units
    == if @formula.mills > 0 {
      growth.units * @captured_mills.units / @formula.mills.units
    } else {
      0
    }

  @revenue_from(@growth_tax)
}

// The revenue from some parcels, given the sum of their tax on growth.
pub fn Roll.revenue_from(self, growth_tax: SignedAmount) -> Amount {
  if growth_tax <= 0 or @captured_mills == 0 { return 0 }
  share = growth_tax.mul_div_decimal(@captured_mills, @formula.mills, :down)
  Amount(share else panic("a share is at most the whole"))
}

spec fn changes_only(id: Name, before: Roll, after: Roll) -> Bool {
  every other: Name {
    other == id or after.accounts.get(other) == before.accounts.get(other)
  }
}

// Both have the same rates and parcels, and each parcel has the same base and values.
pub spec fn same_but_for_payments(before: Roll, after: Roll) -> Bool {
  after.formula == before.formula
    and after.captured_mills == before.captured_mills
    and after.accounts.size == before.accounts.size
    and every id: Name {
      after.accounts.get(id).map(account => Account { ..account, paid: 0 })
        == before.accounts.get(id).map(account => Account { ..account, paid: 0 })
    }
}

// A closed year has kept its rates and its parcels, with their bases, projects and lowest values.
pub spec fn continues(before: Roll, after: Roll) -> Bool {
  after.formula == before.formula
    and after.captured_mills == before.captured_mills
    and after.accounts.size == before.accounts.size
    and every id, was in before.accounts {
      after.accounts.get(id) is some(now) and tax.continues(was, now)
    }
}

// No parcel's tax on growth has run ahead of what was collected from it.
pub spec fn gains_are_collected(before: Roll, after: Roll) -> Bool {
  every id, was in before.accounts {
    after.accounts.get(id) is some(now)
      and gain_is_collected(before.formula, was, now)
      and raise_waits_for_tax(before.formula, was, now)
  }
}

// Limits on single steps don't add up to this, since a payment may follow a reversal or a refund.
pub proof fn gains_are_limited(before: Roll, after: Roll) {
  require continues(before, after)
  claim gains_are_collected(before, after)

  prove every id, was in before.accounts {
    gain_is_collected(before.formula, was, after.accounts[id])
      and raise_waits_for_tax(before.formula, was, after.accounts[id])
  } by {
    now = after.accounts[id]

    // Compare with the account as it was, and then as it would be with today's payments.
    tax.gain_is_limited(before.formula, was, now)
    tax.gain_is_limited(before.formula, Account { ..was, paid: now.paid }, now)
  }
}

pub fn Roll.account(self, id: Name) -> Account {
  @accounts.get(id) else fail Refusal.not_on_roll(id)
}

pub fn Roll.assess(edit self, id: Name, base: Amount, assessed: Amount, project: Name?) {
  claim @captured_mills == old @captured_mills and @receipts() == (old self).receipts()
  claim if succeeds {
    not (old @accounts).has(id) and @accounts.size == old @accounts.size + 1
  }

  claim if succeeds {
    @accounts.get(id) == Account { base, assessed, paid: 0, project }
  }

  claim changes_only(id, old self, self)

  if @accounts.has(id) { fail Refusal.assessed_twice(id) }
  @put(id, Account { base, assessed, paid: 0, project })
}

// A negative amount reverses a payment, such as a check that bounced.
pub fn Roll.collect(edit self, id: Name, amount: SignedAmount) {
  claim if succeeds { @receipts() == (old self).receipts() + amount }
  claim same_but_for_payments(old self, self) and continues(old self, self)
  claim if succeeds { @paid_by(id) == (old self).paid_by(id) + amount }
  claim changes_only(id, old self, self)

  account = @account(id)
  if account.paid + amount < 0 { fail Refusal.reverses_too_much(id) }
  paid = Amount.of(account.paid + amount) else fail TooLarge {}
  proof tax.gain_is_limited(@formula, account, Account { ..account, paid })
  @put(id, Account { ..account, paid })
}

// Sets the value that an appeal decided, and returns the tax that's refunded to the owner.
pub fn Roll.reassess(edit self, id: Name, assessed: Amount) -> Amount {
  claim if succeeds { @receipts() == (old self).receipts() - result }
  claim continues(old self, self) and changes_only(id, old self, self)

  // The refund is the tax that was paid above the new bill.
  claim if succeeds {
    (old @accounts).get(id) is some(was)
      and result == max(@formula.collected(was) - @formula.tax_on(assessed), 0)
      and @paid_by(id) == was.paid - result
      and @accounts.get(id)?.assessed == assessed
  }

  // A raise changes nothing, unless the owner had already paid more than the old bill.
  claim if (old @accounts).get(id) is some(was)
      and was.paid <= @formula.tax_on(was.assessed) <= @formula.tax_on(assessed) {
    @revenue() == (old self).revenue()
  }

  before = @account(id)
  after = before.reassessed(assessed)
  refund = max(@formula.collected(before) - @formula.collected(after), 0)
  proof tax.gain_is_limited(@formula, before, Account { ..after, paid: before.paid - refund })
  @put(id, Account { ..after, paid: before.paid - refund })

  // Revenue stays as it was because the total does. Saying so spares the prover a long search.
  prove if before.paid <= @formula.tax_on(before.assessed) <= @formula.tax_on(assessed) {
    @growth_tax == old @growth_tax
  }

  refund
}

fn Roll.put(edit self, id: Name, account: Account) {
  was = if @accounts.get(id) is some(earlier) { @formula.growth_tax(earlier) } else { 0 }
  total = @growth_tax - was + @formula.growth_tax(account)
  @growth_tax = SignedAmount.of(total) else fail TooLarge {}
  @accounts[id] = account
}
