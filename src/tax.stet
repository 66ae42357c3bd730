// One parcel's tax for one year, and the part of it that comes from growth above its base.
import json { Json }
import ./district { Losses, PartialPayments }
import ./money { Amount, SignedAmount }

// Dollars of tax for each $1,000 of value. The places leave room for an exact share of a levy.
pub type Mills = Decimal(12) where 0 <= it <= 1000

// How every parcel is taxed in a year. `mills` is the total of all the levies.
pub data Formula { mills: Mills, losses: Losses, partial_payments: PartialPayments }
pub Formula is Json

pub data Account { base: Amount, assessed: Amount, paid: Amount }
pub Account is Json

pub fn Formula.tax_on(self, value: Amount) -> Amount {
  Amount(value.mul_div_decimal(@mills, 1000, :half_up) else panic("a tax is at most the value"))
}

// Anything that's paid above the bill is owed back to the owner, so it isn't tax.
pub fn Formula.collected(self, account: Account) -> Amount {
  min(account.paid, @tax_on(account.assessed))
}

// The tax that has been collected on growth. It's negative for a loss that offsets other parcels.
pub fn Formula.growth_tax(self, account: Account) -> SignedAmount {
  claim result <= account.paid
  claim result <= max(@tax_on(account.assessed) - @tax_on(account.base), 0)

  bill = @tax_on(account.assessed)
  base_tax = @tax_on(account.base)
  if bill <= base_tax {
    return match @losses {
      :offset => bill - base_tax
      :ignored => 0
    }
  }

  collected = @collected(account)
  match @partial_payments {
    :base_first => max(collected - base_tax, 0)
    :pro_rata => collected.mul_div_decimal(bill - base_tax, bill, :down)
      else panic("a share is at most the whole")
  }
}
