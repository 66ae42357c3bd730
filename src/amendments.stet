// Applies a year's amendments to the agreements' lifetime caps.
import ./agreements {
  Agreement, Amendment, Terms, same_but_for_lifetime_caps, has_distinct_ids, keeps_history,
  shares_fit, total_paid,
}
import ./money { Amount }
import ./names { Name }
import ./records { Row }

pub data CapChange { agreement: Name, before: Amount, now: Amount }

// Returns the caps that changed, in the rows' order.
pub fn apply(edit payees: List<Agreement>, rows: [Row<Amendment>]) -> List<CapChange> {
  claim same_but_for_lifetime_caps(old payees, payees)
    and total_paid(payees) == total_paid(old payees)
  claim if succeeds and has_distinct_ids(old payees) {
    continues_as_amended(old payees, payees, rows)
  }

  claim if succeeds and has_distinct_ids(old payees) {
    lists_changed_caps(result, old payees, payees)
  }

  claim if succeeds and shares_fit(old payees) { shares_fit(payees) }

  var named = Set<Name>(), changes = List<CapChange>()
  for done, row in rows {
    invariant every earlier in rows[..done] { named.has(earlier.value.agreement) }
    invariant if has_distinct_ids(old payees) {
      continues_as_amended(old payees, payees, rows[..done])
        and lists_changed_caps(changes, old payees, payees)
    }

    Amendment { agreement, lifetime_cap } = row.value
    if named.has(agreement) { fail row.mistake("agreement {agreement} is listed twice") }
    named.add(agreement)

    before = agreements.amend(edit payees, row.value) catch e { fail row.mistake("{e}") }
    if lifetime_cap != before {
      changes.push(CapChange { agreement, before, now: lifetime_cap })
    }
  }

  proof agreements.shares_still_fit(old payees, payees)
  changes
}

// Each agreement whose cap has changed is listed, with the old amount and the new.
pub spec fn lists_changed_caps(
  listed: [CapChange],
  before: [Agreement],
  after: [Agreement],
) -> Bool {
  before.size <= after.size and every at, was in before {
    after[at].terms.lifetime_cap == was.terms.lifetime_cap or any each in listed {
      each.agreement == was.terms.id
        and each.before == was.terms.lifetime_cap
        and each.now == after[at].terms.lifetime_cap
    }
  }
}

// Every agreement is still there with its history, and with its terms as the rows leave them.
pub spec fn continues_as_amended(
  before: [Agreement],
  after: [Agreement],
  rows: [Row<Amendment>],
) -> Bool {
  before.size <= after.size and every at, was in before {
    are_amended(was.terms, after[at].terms, rows) and keeps_history(was, after[at])
  }
}

// The lifetime cap is the one in the agreement's row, if it has one, and nothing else has changed.
spec fn are_amended(before: Terms, after: Terms, rows: [Row<Amendment>]) -> Bool {
  after == Terms { ..before, lifetime_cap: after.lifetime_cap }
    and (after == before or any row in rows { row.value.agreement == before.id })
    and every row in rows {
      if row.value.agreement == before.id { after.lifetime_cap == row.value.lifetime_cap }
    }
}
