// Applies a year's amendments to the agreements' lifetime caps.
import ./agreements { Agreement, Amendment }
import ./inputs { Row }
import ./money { Amount }
import ./names { Name }

pub data CapChange { agreement: Name, before: Amount, now: Amount }

// Returns the caps that changed, in the rows' order.
pub fn apply(edit payees: List<Agreement>, rows: [Row<Amendment>]) -> List<CapChange> {
  var named = Set<Name>(), changes = List<CapChange>()
  for row in rows {
    Amendment { agreement, lifetime_cap } = row.value
    if named.has(agreement) { fail row.mistake("agreement {agreement} is listed twice") }
    named.add(agreement)

    before = agreements.amend(edit payees, row.value) catch e { fail row.mistake("{e}") }
    if lifetime_cap != before {
      changes.push(CapChange { agreement, before, now: lifetime_cap })
    }
  }

  changes
}
