// Brings the agreements up to date with a year's records, before anything is paid.
import ./agreements {
  Agreement, Claim, ReferenceIndex, adds_no_alike_id, adds_no_padded_name, claimed_since,
  has_counted, has_counted_alike, has_distinct_ids, new_ones_start_in, paid_since, shares_fit,
  total_paid,
}
import ./amendments { CapChange, continues_as_amended, lists_changed_caps }
import ./district { District }
import ./names { Year, are_alike }
import ./projects { Revenues }
import ./records { Records, Row }

// Applies the year's amendments, adds its agreements and claims, and brings what each has earned up
// to date. It returns the caps that changed.
pub fn update_agreements(
  edit payees: List<Agreement>,
  district: District,
  year: Year,
  revenues: [Revenues],
  records: Records,
) -> List<CapChange> {
  claim payees.size >= old payees.size and total_paid(payees) == total_paid(old payees)
  claim every at in 0..payees.size { paid_since(old payees, payees, at) == 0 }
  claim if succeeds and has_distinct_ids(old payees) {
    has_distinct_ids(payees)
      and continues_as_amended(old payees, payees, records.amendments)
      and lists_changed_caps(result, old payees, payees)
      and keeps_claims(old payees, payees, records.claims)
      and counts_once(old payees, payees, records.claims)
  }

  claim adds_no_padded_name(old payees, payees)
  claim adds_no_alike_id(old payees, payees)
  claim if succeeds { has_listed_terms(payees, records) }
  claim if succeeds { new_ones_start_in(old payees, payees, year) }
  claim if succeeds and shares_fit(old payees) { shares_fit(payees) }
  claim if succeeds {
    every payee in payees { payee.has_earned_from_revenues(district, revenues) }
  }

  cap_changes = amendments.apply(edit payees, records.amendments)
  listed_projects = projects.listed(revenues)
  for row in records.agreements {
    agreements.register(edit payees, row.value, year, listed_projects) catch e {
      fail row.mistake("{e}")
    }
  }

  spec registered = payees
  var index = ReferenceIndex.of(payees)
  for done, row in records.claims {
    invariant agreements.continues(registered, payees)
    invariant index.covers(payees)
    invariant if has_distinct_ids(old payees) {
      has_distinct_ids(payees)
        and keeps_claims(old payees, payees, records.claims[..done])
        and counts_once(old payees, payees, records.claims[..done])
    }

    agreements.add_claim(edit payees, edit index, row.value) catch e { fail row.mistake("{e}") }
  }

  agreements.update_earnings(edit payees, district, revenues)
  cap_changes
}

pub spec fn has_listed_terms(payees: [Agreement], records: Records) -> Bool {
  every row in records.agreements {
    any payee in payees { payee.terms == row.value }
  }
}

// Each agreement has its earlier claims and the new ones that name it, and no new one is left over.
pub spec fn keeps_claims(before: [Agreement], after: [Agreement], rows: [Row<Claim>]) -> Bool {
  (every at, payee in after {
    claimed_since(before, after, at)
      == rows.sum(row => if row.value.agreement == payee.terms.id { row.value.amount } else { 0 })
  })
    and every row in rows {
      any payee in after { payee.terms.id == row.value.agreement }
    }
}

pub spec fn counts_once(before: [Agreement], after: [Agreement], rows: [Row<Claim>]) -> Bool {
  every at, row in rows {
    not has_counted_alike(before, row.value)
      and has_counted(after, row.value)
      and every earlier in 0..at {
        rows[earlier].value.agreement != row.value.agreement
          or not are_alike(rows[earlier].value.reference, row.value.reference)
      }
  }
}
