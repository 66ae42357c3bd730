// Finds what a run has changed in the amounts that parcels have overpaid for closed years.
import ./money { Amount }
import ./names { Name }
import ./roll { Roll, continues }

// What a parcel had overpaid when the run began, and what it has overpaid on its bill now.
pub data Overpayment { tax_year: Int, parcel: Name, billed: Amount, before: Amount, now: Amount }

// One tax year's overpayments, by parcel. Most parcels have none, and are left out.
pub type Overpaid = Map<Name, Amount>

pub fn on_roll(roll: Roll) -> Overpaid {
  claim every id: Name { (result.get(id) else 0) == roll.overpaid_by(id) }

  var overpaid = Overpaid()
  for id, account in roll.accounts {
    amount = roll.formula.overpaid(account)
    if amount > 0 { overpaid[id] = amount }
  }

  overpaid
}

// Lists the amounts that differ from those at the start, by tax year and then by parcel.
pub fn changed_since(start: [Overpaid], rolls: [Roll], first_year: Int) -> List<Overpayment> {
  require start.size <= rolls.size
  claim every at, overpaid in start {
    lists_every_overpaid_change(result, overpaid, rolls[at], first_year + at)
  }

  var changed = List<Overpayment>()
  for at, overpaid in start {
    changed.append(changed_on(rolls[at], overpaid, first_year + at))
  }

  changed
}

// Each parcel that has overpaid a different amount than at the start is listed. This is a step
// toward rule 10, which `report.reports_overpaid_changes` states.
spec fn lists_every_overpaid_change(
  listed: [Overpayment],
  start: Overpaid,
  roll: Roll,
  tax_year: Int,
) -> Bool {
  every id, _ in roll.accounts {
    before = start.get(id) else 0
    before == roll.overpaid_by(id) or any each in listed {
      each.tax_year == tax_year
        and each.parcel == id
        and each.billed == roll.billed_to(id)
        and each.before == before
        and each.now == roll.overpaid_by(id)
    }
  }
}

// This carries that step over from the amounts that were noted at the start to the rolls that they
// came from, which rule 10 compares. Without it, the prover needs a long search.
pub proof fn start_stands_for_rolls(
  listed: [Overpayment],
  start: [Overpaid],
  before: [Roll],
  after: [Roll],
  first_year: Int,
) {
  require start.size == before.size, before.size <= after.size
  require every at, was in before {
    lists_every_overpaid_change(listed, start[at], after[at], first_year + at)
      and continues(was, after[at])
      and every id: Name { (start[at].get(id) else 0) == was.overpaid_by(id) }
  }

  claim every at, was in before {
    every id: Name {
      was.overpaid_by(id) == after[at].overpaid_by(id) or any each in listed {
        each.tax_year == first_year + at
          and each.parcel == id
          and each.billed == after[at].billed_to(id)
          and each.before == was.overpaid_by(id)
          and each.now == after[at].overpaid_by(id)
      }
    }
  }
}

fn changed_on(roll: Roll, start: Overpaid, tax_year: Int) -> List<Overpayment> {
  claim lists_every_overpaid_change(result, start, roll, tax_year)

  var changed = List<Overpayment>()
  for parcel, account in roll.accounts {
    before = start.get(parcel) else 0
    now = roll.formula.overpaid(account)
    if now == before { continue }
    billed = roll.formula.tax_on(account.assessed)
    changed.push(Overpayment { tax_year, parcel, billed, before, now })
  }

  changed.sort_by(each => each.parcel[..])
  changed
}
