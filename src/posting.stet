// Posts a year's collections and appeals to the rolls. The last roll is the year that's being
// closed, and whatever changes an earlier one is reported as an adjustment in this year.
import ./fund { receipts, total_revenue }
import ./money { Amount, Money, SignedAmount }
import ./names { Name, Year }
import ./records { Appeal, Collection, Records, Row }
import ./roll { Roll, continues, gains_are_collected, same_but_for_payments }

pub type Cause = collection(SignedAmount) | appeal(from: Amount, to: Amount, refund: Amount)

// `revenue` is how much the district's revenue from that tax year went up or down.
pub data Adjustment { tax_year: Year, parcel: Name, cause: Cause, revenue: SignedAmount }

spec fn Adjustment.refund(self) -> Amount {
  if @cause is :appeal(_, _, refund) { refund } else { 0 }
}

// What the rows say that a parcel has paid for a tax year.
pub spec fn received(rows: [Row<Collection>], tax_year: Int, id: Name) -> Money {
  rows.sum(row => if row.value.tax_year == tax_year and row.value.parcel == id {
    row.value.amount
  } else {
    0
  })
}

pub spec fn has_payments(roll: Roll, rows: [Row<Collection>], year: Year) -> Bool {
  every id: Name { roll.paid_by(id) == received(rows, year, id) }
}

// The value that the last of a parcel's appeals for a tax year decided, if it has any.
spec fn decided(rows: [Row<Appeal>], tax_year: Int, id: Name) -> Amount? {
  last = try rows.last()
  if last.value.tax_year == tax_year and last.value.parcel == id { return last.value.new_value }
  decided(rows[..rows.size - 1], tax_year, id)
}

// Each parcel has the value of its last appeal, or else the one that it had. It's credited with its
// own payments, and only an appeal refunds any.
pub spec fn is_posted(before: Roll, after: Roll, records: Records, tax_year: Int) -> Bool {
  every id: Name {
    paid = before.paid_by(id) + received(records.collections, tax_year, id)
    assessed = after.accounts.get(id)?.assessed
    if decided(records.appeals, tax_year, id) is some(value) {
      assessed == value and after.paid_by(id) <= paid
    } else {
      assessed == before.accounts.get(id)?.assessed and after.paid_by(id) == paid
    }
  }
}

// Each appeal has its own adjustment, in order, even if it changes nothing.
pub spec fn lists_appeals(adjustments: [Adjustment], rows: [Row<Appeal>]) -> Bool {
  adjustments.size == rows.size and every at, each in adjustments {
    each.cause is :appeal(_, new_value, _)
      and rows[at].value == Appeal { parcel: each.parcel, tax_year: each.tax_year, new_value }
  }
}

// So has each payment or reversal for an earlier year, in any order.
pub spec fn lists_late_payments(
  adjustments: [Adjustment],
  rows: [Row<Collection>],
  year: Int,
) -> Bool {
  is_permutation(
    adjustments.map(each => (each.tax_year, each.parcel, each.cause)),
    late_payments(rows, year),
  )
}

spec fn late_payments(rows: [Row<Collection>], year: Int) -> [(Year, Name, Cause)] {
  rows
    .filter(row => row.value.tax_year < year)
    .map(row => (row.value.tax_year, row.value.parcel, Cause.collection(row.value.amount)))
}

proof fn late_payments_reordered(ordered: [Row<Collection>], rows: [Row<Collection>], year: Int) {
  require is_permutation(ordered, rows)
  claim is_permutation(late_payments(ordered, year), late_payments(rows, year))
}

spec fn closed_revenue(rolls: [Roll]) -> Money {
  total_revenue(rolls) - (rolls.last()?.revenue() else 0)
}

// Returns the adjustments for late payments, and those for appeals.
pub fn post(
  edit rolls: List<Roll>,
  first_year: Int,
  records: Records,
) -> (List<Adjustment>, List<Adjustment>) {
  claim rolls.size == old rolls.size
  claim if succeeds {
    receipts(rolls) <= receipts(old rolls) + records.collections.sum(row => row.value.amount)
  }

  claim if succeeds {
    every at, before in old rolls { is_posted(before, rolls[at], records, first_year + at) }
  }

  claim if succeeds {
    every at, before in old rolls {
      continues(before, rolls[at]) and gains_are_collected(before, rolls[at])
    }
  }

  // The adjustments leave nothing out, and are the whole change in the closed years' revenue.
  claim if succeeds {
    lists_late_payments(result.0, records.collections, first_year + rolls.size - 1)
  }

  claim if succeeds { lists_appeals(result.1, records.appeals) }
  claim if succeeds {
    result.0.sum(each => each.revenue) + result.1.sum(each => each.revenue)
      == closed_revenue(rolls) - closed_revenue(old rolls)
  }

  // The year that's being closed only gets payments.
  claim if succeeds and (old rolls).last() is some(before) {
    at = rolls.size - 1
    same_but_for_payments(before, rolls[at]) and every id: Name {
      rolls[at].paid_by(id)
        == before.paid_by(id) + received(records.collections, first_year + at, id)
    }
  }

  // Collections go first, so that an appeal refunds a payment that came in the same year.
  late = post_collections(edit rolls, first_year, records.collections)
  appeals = post_appeals(edit rolls, first_year, records.appeals)
  prove every at, before in old rolls { gains_are_collected(before, rolls[at]) } by {
    roll.gains_are_limited(before, rolls[at])
  }

  (late, appeals)
}

fn post_collections(
  edit rolls: List<Roll>,
  first_year: Int,
  rows: [Row<Collection>],
) -> List<Adjustment> {
  claim rolls.size == old rolls.size
  claim if succeeds {
    receipts(rolls) == receipts(old rolls) + rows.sum(row => row.value.amount)
  }

  claim if succeeds {
    lists_late_payments(result, rows, first_year + rolls.size - 1)
  }

  claim if succeeds {
    result.sum(each => each.revenue) == closed_revenue(rolls) - closed_revenue(old rolls)
  }

  // Each payment goes to the parcel and the tax year that it names.
  claim if succeeds {
    every at, before in old rolls {
      every id: Name {
        rolls[at].paid_by(id) == before.paid_by(id) + received(rows, first_year + at, id)
      }
    }
  }

  claim every at, before in old rolls { same_but_for_payments(before, rolls[at]) }
  claim every at, before in old rolls { continues(before, rolls[at]) }

  var adjustments = List<Adjustment>()

  // Reversals go last, since one may be listed above the payment that it takes back.
  ordered = rows.sorted_by(row => row.value.amount < 0)
  proof late_payments_reordered(ordered, rows, first_year + rolls.size - 1)
  for done, row in ordered {
    invariant receipts(rolls)
      == receipts(old rolls) + ordered[..done].sum(each => each.value.amount)
    invariant adjustments.map(each => (each.tax_year, each.parcel, each.cause))
      == late_payments(ordered[..done], first_year + rolls.size - 1)
    invariant adjustments.sum(each => each.revenue)
      == closed_revenue(rolls) - closed_revenue(old rolls)
    invariant every index, was in old rolls {
      every id: Name {
        rolls[index].paid_by(id)
          == was.paid_by(id) + received(ordered[..done], first_year + index, id)
      }
    }

    Collection { parcel, tax_year, amount } = row.value
    at = tax_year - first_year
    if not (0 <= at < rolls.size) { fail row.mistake("the ledger has no roll for {tax_year}") }
    before = rolls[at].revenue()
    rolls[at].collect(parcel, amount) catch e { fail row.mistake("{e}") }
    if at < rolls.size - 1 {
      revenue = rolls[at].revenue() - before
      adjustments.push(Adjustment { tax_year, parcel, cause: :collection(amount), revenue })
    }
  }

  adjustments
}

spec fn follows_appeals(before: Roll, after: Roll, rows: [Row<Appeal>], tax_year: Int) -> Bool {
  every id: Name {
    if decided(rows, tax_year, id) is some(value) {
      after.accounts.get(id)?.assessed == value and after.paid_by(id) <= before.paid_by(id)
    } else {
      after.accounts.get(id) == before.accounts.get(id)
    }
  }
}

fn post_appeals(edit rolls: List<Roll>, first_year: Int, rows: [Row<Appeal>]) -> List<Adjustment> {
  claim rolls.size == old rolls.size
  claim if succeeds {
    receipts(rolls) == receipts(old rolls) - result.sum(each => each.refund())
  }

  claim identical(rolls.last(), (old rolls).last())
  claim every at, before in old rolls { continues(before, rolls[at]) }

  // A parcel takes the value of its last appeal, and one that has no appeal is left alone.
  claim if succeeds {
    every at, before in old rolls { follows_appeals(before, rolls[at], rows, first_year + at) }
  }

  // Each appeal gets an adjustment, and together they're the whole change in revenue.
  claim if succeeds { lists_appeals(result, rows) }
  claim if succeeds {
    result.sum(each => each.revenue) == total_revenue(rolls) - total_revenue(old rolls)
  }

  var adjustments = List<Adjustment>()
  for done, row in rows {
    invariant every index, was in old rolls {
      follows_appeals(was, rolls[index], rows[..done], first_year + index)
    }

    Appeal { parcel, tax_year, new_value } = row.value
    at = tax_year - first_year
    if not (0 <= at < rolls.size - 1) { fail row.mistake("{tax_year} isn't a closed year") }
    before = rolls[at].revenue()
    cause = {
      from = rolls[at].account(parcel).assessed
      Cause.appeal(from, new_value, rolls[at].reassess(parcel, new_value))
    } catch e {
      fail row.mistake("{e}")
    }

    adjustments.push(Adjustment { tax_year, parcel, cause, revenue: rolls[at].revenue() - before })
  }

  adjustments
}
