// Builds the roll for the year that's being closed, from its assessments.
import ./district { District }
import ./levies { Rate }
import ./names { Name, Year }
import ./parcels { Parcels }
import ./projects { Members }
import ./records { Assessment, Mistake, Row }
import ./roll { Roll }
import ./tax { Formula }

// Makes the year's roll, on which every parcel of the district has to be assessed once.
pub fn assess(
  district: District,
  parcels: Parcels,
  members: Members,
  year: Year,
  rate: Rate,
  rows: [Row<Assessment>],
) -> Roll {
  claim if succeeds {
    result.receipts() == 0 and every id: Name { result.paid_by(id) == 0 }
  }

  claim if succeeds { has_bases_of(result, parcels) and has_values(result, rows) }
  claim if succeeds {
    every id, account in result.accounts { account.project == members.get(id) }
  }

  claim if succeeds {
    result.captured_mills == rate.captured
      and result.formula.mills == rate.mills
      and result.formula.losses == district.losses
      and result.formula.partial_payments == district.partial_payments
  }

  formula = Formula {
    mills: rate.mills,
    losses: district.losses,
    partial_payments: district.partial_payments,
  }

  var roll = Roll.new(formula, rate.captured)
  for done, row in rows {
    invariant every id, account in roll.accounts { parcels.bases.get(id) == account.base }
    invariant has_values(roll, rows[..done])

    Assessment { parcel, tax_year, value } = row.value
    if tax_year != year { fail row.mistake("the tax year has to be {year}") }
    base = parcels.bases.get(parcel) else fail row.mistake("parcel {parcel} isn't in the district")
    roll.assess(parcel, base, value, members.get(parcel)) catch e { fail row.mistake("{e}") }
  }

  for id, _ in parcels.bases {
    if not roll.accounts.has(id) {
      fail Mistake { input: :assessments, message: "parcel {id} has no assessment" }
    }
  }

  roll
}

pub spec fn has_bases_of(roll: Roll, parcels: Parcels) -> Bool {
  every id: Name { roll.accounts.get(id)?.base == parcels.bases.get(id) }
}

pub spec fn has_values(roll: Roll, rows: [Row<Assessment>]) -> Bool {
  roll.accounts.size == rows.size and every row in rows {
    roll.accounts.get(row.value.parcel) is some(account)
      and account.assessed == row.value.value
      and account.raised_from is none
  }
}
