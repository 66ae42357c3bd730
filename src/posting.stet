// Posts a year's collections and appeals to the rolls. The last roll is the year that's being
// closed, and whatever changes an earlier one is reported as an adjustment in this year.
import ./fund { receipts }
import ./inputs { Appeal, Collection, Row }
import ./money { Amount, SignedAmount }
import ./names { Name, Year }
import ./roll { Roll, continues, same_but_for_payments }

pub type Cause = collection(SignedAmount) | appeal(from: Amount, to: Amount, refund: Amount)

// `revenue` is how much the district's revenue from that tax year went up or down.
pub data Adjustment { tax_year: Year, parcel: Name, cause: Cause, revenue: SignedAmount }

spec fn Adjustment.refund(self) -> Amount {
  if @cause is :appeal(_, _, refund) { refund } else { 0 }
}

pub fn post_collections(
  edit rolls: List<Roll>,
  first_year: Int,
  rows: [Row<Collection>],
) -> List<Adjustment> {
  claim rolls.size == old rolls.size
  claim if succeeds {
    receipts(rolls) == receipts(old rolls) + rows.sum(row => row.value.amount)
  }

  claim every at, before in old rolls { same_but_for_payments(before, rolls[at]) }
  claim every at, before in old rolls { continues(before, rolls[at]) }

  var adjustments = List<Adjustment>()

  // Reversals go last, since one may be listed above the payment that it takes back.
  ordered = rows.sorted_by(row => row.value.amount < 0)
  for done, row in ordered {
    invariant receipts(rolls)
      == receipts(old rolls) + ordered[..done].sum(each => each.value.amount)

    Collection { parcel, tax_year, amount } = row.value
    at = tax_year - first_year
    if not (0 <= at < rolls.size) { fail row.mistake("the ledger has no roll for {tax_year}") }
    before = rolls[at].revenue()
    rolls[at].collect(parcel, amount) catch e { fail row.mistake("{e}") }
    if at < rolls.size - 1 {
      revenue = rolls[at].revenue() - before
      adjustments.push(Adjustment { tax_year, parcel, cause: :collection(amount), revenue })
    }
  }

  adjustments
}

pub fn post_appeals(
  edit rolls: List<Roll>,
  first_year: Int,
  rows: [Row<Appeal>],
) -> List<Adjustment> {
  claim rolls.size == old rolls.size
  claim if succeeds {
    receipts(rolls) == receipts(old rolls) - result.sum(each => each.refund())
  }

  claim identical(rolls.last(), (old rolls).last())
  claim every at, before in old rolls { continues(before, rolls[at]) }

  // Each appeal gets an adjustment, and together they're the whole change in revenue.
  claim if succeeds { result.size == rows.size }
  claim if succeeds {
    result.sum(each => each.revenue)
      == rolls.sum(roll => roll.revenue()) - (old rolls).sum(roll => roll.revenue())
  }

  var adjustments = List<Adjustment>()
  for row in rows {
    Appeal { parcel, tax_year, new_value } = row.value
    at = tax_year - first_year
    if not (0 <= at < rolls.size - 1) { fail row.mistake("{tax_year} isn't a closed year") }
    before = rolls[at].revenue()
    cause = {
      from = rolls[at].account(parcel).assessed
      Cause.appeal(from, new_value, rolls[at].reassess(parcel, new_value))
    } catch e {
      fail row.mistake("{e}")
    }

    adjustments.push(Adjustment { tax_year, parcel, cause, revenue: rolls[at].revenue() - before })
  }

  adjustments
}
