// The district's fund: what has come in and gone out since the ledger was opened.
import ./agreements {
  Agreement, continues, keeps_annual_caps, keeps_earnings, keeps_priority, leaves_anyone_short,
  shares_fairly, total_paid,
}
import ./district { District }
import ./money { Amount, Money, Percent }
import ./roll { Roll }

pub data Totals { revenue: Amount, fees: Amount, paid: Amount, released: Amount }

// This is negative when an appeal has taken back revenue that was already paid out.
pub fn Totals.balance(self) -> Money { @revenue - @fees - @paid - @released }

pub spec fn receipts(rolls: [Roll]) -> Money { rolls.sum(roll => roll.receipts()) }

pub spec fn total_revenue(rolls: [Roll]) -> Money { rolls.sum(roll => roll.revenue()) }

pub spec fn total_fees(district: District, rolls: [Roll]) -> Money {
  Money.units(total_revenue(rolls).units * district.admin_fee.units / Percent(100).units)
}

// The fee is a share of all the revenue to date, so an appeal takes some of it back too.
pub fn totals(district: District, rolls: [Roll], payees: [Agreement], released: Amount) -> Totals {
  claim if succeeds { result.revenue <= receipts(rolls) }
  claim if succeeds {
    result.revenue == total_revenue(rolls) and result.fees == total_fees(district, rolls)
  }

  claim if succeeds {
    result.paid == total_paid(payees) and result.released == released
  }

  revenue = money.total(rolls.map(roll => roll.revenue()))
  fees = revenue.mul_div_decimal(district.admin_fee, 100, :down)
    else panic("a share is at most the whole")
  Totals { revenue, fees, paid: money.total(payees.map(payee => payee.paid)), released }
}

pub data Payout { payments: List<Amount>, after: Totals }

// Pays the agreements from the balance, and then deals with any surplus.
pub fn pay_out(district: District, before: Totals, edit payees: List<Agreement>) -> Payout {
  proved require before.paid == total_paid(payees)
  claim continues(old payees, payees) and payees.size == old payees.size
  claim if succeeds {
    result.payments.size == payees.size and every at, was in old payees {
      payees[at].claimed == was.claimed and payees[at].paid == was.paid + result.payments[at]
    }
  }

  claim if succeeds { result.after.paid == before.paid + result.payments.sum() }
  claim if succeeds { result.after.paid == total_paid(payees) }

  // Money goes out only if the revenue to date covers it and all that went out before.
  claim if succeeds {
    result.after.paid + result.after.released
        <= max(before.revenue - before.fees, before.paid + before.released)
      and result.after.released >= before.released
  }

  claim if succeeds {
    result.after.revenue == before.revenue and result.after.fees == before.fees
  }

  claim if succeeds {
    keeps_priority(old payees, payees) and keeps_annual_caps(old payees, payees)
  }

  claim if succeeds { keeps_earnings(old payees, payees) }
  claim if succeeds { shares_fairly(old payees, payees) }

  // Only what no agreement can take is a surplus.
  claim if succeeds and leaves_anyone_short(old payees, payees) {
    result.after.balance() <= 0 and result.after.released == before.released
  }

  claim if succeeds {
    match district.surplus {
      :kept => result.after.released == before.released
      :released => result.after.balance() <= 0
    }
  }

  available = Amount(max(before.balance(), 0))
  payments = agreements.pay(edit payees, available)
  paid = money.total(payments)
  released = match district.surplus {
    :kept => Money(0)
    :released => available - paid
  }

  after = Totals { ..before, paid: before.paid + paid, released: before.released + released }
  Payout { payments, after }
}
