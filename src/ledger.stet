// All that's remembered from one yearly run to the next, and the run itself.
import json { Json }
import ./agreement_updates { counts_once, has_listed_terms, keeps_claims, update_agreements }
import ./agreements {
  Agreement, adds_no_alike_id, adds_no_padded_name, has_distinct_ids, keeps_annual_caps,
  keeps_priority, leaves_anyone_short, new_ones_start_in, paid_since, shares_fairly, shares_fit,
  total_paid,
}
import ./amendments { continues_as_amended }
import ./assessments { assess, has_bases_of, has_values }
import ./changes { after_changes, follows_transfers, keeps_other_bases, lists_transfers }
import ./district { District }
import ./earnings {
  earnings_are_collected, has_earned_from_rolls, is_from_own_tax, revenues_stand_for_rolls,
}
import ./fund { Totals, receipts, total_fees, total_revenue }
import ./levies { Levy, Rates }
import ./membership { has_projects, next_members, payments_keep_projects }
import ./money { Amount, Money }
import ./names { Name, Year, is_padded }
import ./overpayments
import ./parcels { Parcels }
import ./posting { has_payments, is_posted }
import ./projects
import ./records { Mistake, Opening, Records, Row }
import ./report { Figures }
import ./roll { Roll, gains_are_collected }

pub type Refusal = already_closed(Year) | not_next(Int) | no_statement(Year)

pub Refusal is Shown {
  fn text(self) -> Text {
    match self {
      :already_closed(year) => "{year} is already closed"
      :not_next(next) => "the next year to close is {next}"
      :no_statement(year) => "{year} isn't a closed year, so it has no statement"
    }
  }
}

// There's a roll and a statement for each closed year, in order. A statement is kept as the text
// that was issued, so that not even a later version of this program would print it differently.
pub type Ledger {
  district: District,
  pub readonly parcels: Parcels,
  agreements: List<Agreement>,
  released: Amount,
  rolls: List<Roll>,
  statements: List<Text>,
}
  claim @rolls.size == @statements.size

  // No agreement is here twice, since each copy would be paid up to the caps.
  // allow(slow-guard): a district has hundreds of agreements at most.
  claim has_distinct_ids(@agreements)

  // An agreement's first tax year has a roll.
  claim every payee in @agreements {
    if payee.earnings is some(earnings) { 1 <= earnings.since - @district.base_year <= @rolls.size }
  }

pub Ledger is Json { is_saved = true }

pub fn Ledger.new(opening: Opening) -> Ledger {
  claim if succeeds {
    result.agreements.is_empty() and result.rolls.is_empty() and result.released == 0
  }

  // The frozen bases are the ones that were read.
  claim if succeeds {
    result.parcels.bases.size == opening.parcels.size
      and every row in opening.parcels { result.parcels.bases.get(row.value.id) == row.value.base }
  }

  claim if succeeds { identical(result.district, opening.district) }

  // No name that a year's rows will have to match has an unseen space around it.
  claim if succeeds {
    every name: Name {
      if result.district.capture.has(name) or result.parcels.bases.has(name) { not is_padded(name) }
    }
  }

  for levy, _ in opening.district.capture {
    names.check_new(levy) catch e { fail Mistake { input: :district, message: "{e}" } }
  }

  if opening.parcels.is_empty() {
    fail Mistake { input: :parcels, message: "there are no parcels" }
  }

  var frozen = Parcels.new()
  for row in opening.parcels {
    frozen.freeze(row.value) catch e { fail row.mistake("{e}") }
  }

  Ledger {
    district: opening.district,
    parcels: frozen,
    agreements: [],
    released: 0,
    rolls: [],
    statements: [],
  }
}

pub fn Ledger.statement(self, year: Year) -> Text {
  claim succeeds == (@district.base_year < year <= @district.base_year + @statements.size)
  claim if succeeds { result == @statements[year - @district.base_year - 1] }

  @statements.get(year - @district.first_year()) else fail Refusal.no_statement(year)
}

// All that has ever been paid to agreements or released.
spec fn Ledger.spent(self) -> Money { total_paid(@agreements) + @released }

// What's left of the district's share of the tax collected on growth.
spec fn Ledger.balance(self) -> Money {
  total_revenue(@rolls) - total_fees(@district, @rolls) - @spent()
}

spec fn Ledger.has_totals(self, totals: Totals) -> Bool {
  totals.revenue == total_revenue(@rolls)
    and totals.fees == total_fees(@district, @rolls)
    and totals.paid == total_paid(@agreements)
    and totals.released == @released
}

// A statement's figures start from the books as they were, and end with them as they are.
spec fn matches_books(figures: Figures, before: Ledger, after: Ledger) -> Bool {
  before.has_totals(figures.opening)
    and after.has_totals(figures.payout.after)
    and follows_transfers(before.parcels, after.parcels, figures.transfers)
    and after.rolls.last() is some(roll)
    and identical(figures.roll, roll)
    and identical(figures.agreements, after.agreements[..])
    and every at, payment in figures.payout.payments {
      payment == paid_since(before.agreements, after.agreements, at)
    }
}

spec fn matches_records(figures: Figures, year: Year, records: Records) -> Bool {
  figures.year == year
    and posting.lists_late_payments(figures.late, records.collections, year)
    and posting.lists_appeals(figures.appeals, records.appeals)
    and lists_transfers(figures.transfers, records.changes)
    and figures.claims == records.claims.map(row => row.value)
}

// Closes the next year. This takes the ledger, so a failure leaves none that's half changed.
// The claims are in the order of the rules in NOTES.md, and the year's steps follow them. Rule 9 is
// claimed of each parcel, by `Formula.growth_tax`.
pub fn Ledger.after_year(take self, year: Year, records: Records) -> Ledger {
  // Rule 1, bases. Changes keep the total base, and the bases that they don't name.
  claim if succeeds { result.parcels.total == old @parcels.total }
  claim if succeeds {
    keeps_other_bases(old @parcels, result.parcels, records.changes)
  }

  // The new roll taxes just the district's parcels, each from its base, at the value that was read.
  claim if succeeds { has_bases_of(result.rolls[old @rolls.size], result.parcels) }
  claim if succeeds {
    has_values(result.rolls[old @rolls.size], records.assessments)
  }

  // Rule 2, caps. Each agreement has the caps that were listed for it. The type Agreement keeps its
  // payments within its lifetime cap and what it has claimed.
  claim if succeeds { has_listed_terms(result.agreements, records) }

  // An annual cap holds for the whole year, in which payments are made only once.
  claim if succeeds { keeps_annual_caps(old @agreements, result.agreements) }
  claim agreements.pay.calls.size <= 1

  // No claim counts twice, in this year or a later one, whatever its capitals.
  claim if succeeds {
    counts_once(old @agreements, result.agreements, records.claims)
  }

  // Writing a name another way doesn't make a second one of it.
  claim if succeeds { adds_no_alike_id(old @agreements, result.agreements) }
  claim if succeeds { adds_no_padded_name(old @agreements, result.agreements) }

  // Rule 3, collected tax. Money goes out only if the tax collected on growth covers it, the fee,
  // and all that went out before. Nothing that was released is forgotten.
  claim if succeeds {
    result.spent() == (old self).spent() or result.balance() >= 0
  }

  claim if succeeds { result.released >= old @released }

  // In a year when anyone is paid, owners' payments less refunds cover all that has ever gone out.
  claim if succeeds and total_paid(result.agreements) > total_paid(old @agreements) {
    total_paid(result.agreements) + result.released <= receipts(result.rolls)
  }

  // The books count no payment that wasn't in the collections.
  claim if succeeds {
    receipts(result.rolls)
      <= receipts(old @rolls) + records.collections.sum(row => row.value.amount)
  }

  // Each payment and appeal goes to the parcel and the tax year that it names, and to no other.
  claim if succeeds {
    has_payments(result.rolls[old @rolls.size], records.collections, year)
  }

  claim if succeeds {
    every at, before in old @rolls {
      is_posted(before, result.rolls[at], records, result.district.first_year() + at)
    }
  }

  // The new roll follows the district's rules, which never change, and the levies that were read.
  claim if succeeds { identical(result.district, old @district) }
  claim if succeeds {
    roll = result.rolls[old @rolls.size]
    roll.formula.losses == result.district.losses
      and roll.formula.partial_payments == result.district.partial_payments
      and roll.formula.mills == records.levies.sum(row => row.value.mills)
      and roll.captured_mills
        == records.levies.sum(row => levies.captured_mills(result.district, year, row.value))
  }

  // A levy that the rules name never counts as an uncaptured one, whatever its capitals.
  claim if succeeds {
    every row in records.levies { levies.is_named_if_alike(result.district, row.value.name) }
  }

  // Rule 4, priority. Nobody is paid while an agreement ahead of them is short, and equals share in
  // proportion to what each could take.
  claim if succeeds { keeps_priority(old @agreements, result.agreements) }
  claim if succeeds { shares_fairly(old @agreements, result.agreements) }

  // No money is held back or released while an agreement could take it.
  claim if succeeds and leaves_anyone_short(old @agreements, result.agreements) {
    result.balance() <= 0 and result.released == old @released
  }

  // What's left after that is kept or released, as the district's rules say.
  claim if succeeds {
    match result.district.surplus {
      :kept => result.released == old @released
      :released => result.balance() <= 0
    }
  }

  // No claim is forgotten.
  claim if succeeds {
    keeps_claims(old @agreements, result.agreements, records.claims)
  }

  // Rules 5 and 6, closed years. Years close in turn, and earlier statements are untouched.
  claim if succeeds { year == old @district.base_year + old @statements.size + 1 }
  claim if succeeds { result.statements.size == old @statements.size + 1 }
  claim if succeeds {
    every at, issued in old @statements { result.statements[at] == issued }
  }

  // Rules 5 and 7, the statement. It has every adjustment, and matches the books.
  claim if succeeds {
    any report.statement(figures) returned text {
      result.statements.last() == text
        and matches_books(figures, old self, result)
        and matches_records(figures, year, records)
    }
  }

  // Rule 8, raised bills. A closed year keeps its rates and bases, and gains only what's collected.
  claim if succeeds {
    every at, before in old @rolls {
      roll.continues(before, result.rolls[at]) and gains_are_collected(before, result.rolls[at])
    }
  }

  // Rule 10, overpayments. None changes for a closed year without the statement showing it.
  claim if succeeds {
    text = result.statements[old @statements.size]
    every at, before in old @rolls {
      report.reports_overpaid_changes(
        text,
        before,
        result.rolls[at],
        result.district.first_year() + at,
      )
    }
  }

  // Rule 11, project agreements. Each has earned its share of what the rolls now show for its
  // project, and no payment takes it past that.
  claim if succeeds {
    every payee in result.agreements { has_earned_from_rolls(payee, result.district, result.rolls) }
  }

  claim if succeeds {
    every at, payee in result.agreements {
      if payee.earnings is some(earnings)
          and paid_since(old @agreements, result.agreements, at) > 0 {
        payee.paid <= earnings.to_date
      }
    }
  }

  // So no developer is paid out of the neighbors' tax, or out of tax that hasn't come in.
  claim if succeeds {
    every at, payee in result.agreements {
      if paid_since(old @agreements, result.agreements, at) > 0 {
        is_from_own_tax(payee.paid, payee.terms, result.rolls)
      }
    }
  }

  // A new agreement earns from this tax year on, and only a share that's free.
  claim if succeeds { new_ones_start_in(old @agreements, result.agreements, year) }
  claim if succeeds and shares_fit(old @agreements) { shares_fit(result.agreements) }

  // Rule 12, projects' parcels. A closed year's parcels stay in the projects that they were in.
  claim if succeeds {
    every at, before in old @rolls {
      every id, was in before.accounts { result.rolls[at].project_of(id) == was.project }
    }
  }

  // The new year has its listings, and a parcel that nothing names is where it was last year.
  claim if succeeds {
    has_projects(result.rolls[old @rolls.size], old @rolls, records)
  }

  // Rule 13, amendments. Agreements keep their payments, and their terms but for the amended caps.
  claim if succeeds {
    continues_as_amended(old @agreements, result.agreements, records.amendments)
  }

  // No cap changes without the statement showing the old amount and the new.
  claim if succeeds {
    text = result.statements[old @statements.size]
    report.has_changed_caps(text, old @agreements, result.agreements)
  }

  @check_is_next(year)

  // Note how the books stand, so that the statement can show what changed.
  opening = fund.totals(@district, @rolls, @agreements, @released)
  opening_overpaid = @rolls.map(overpayments.on_roll)
  opening_revenues = @rolls.map(projects.revenues_on)

  // Make this year's roll, from its levies, parcel changes, projects and assessments.
  rates = rates_from(@district, year, records.levies)
  (changed, transfers) = after_changes(@parcels, records.changes)
  @parcels = changed
  members = next_members(@rolls, @parcels, records)
  @rolls.push(assess(@district, @parcels, members, year, rates.total, records.assessments))
  spec unposted = @rolls[old @rolls.size]

  // Post the collections and appeals, which may reach back into closed years.
  (late, appeals) = posting.post(edit @rolls, @district.first_year(), records)
  proof payments_keep_projects(unposted, @rolls[old @rolls.size], old @rolls, records)

  // Bring the agreements up to date, including what each has earned from its project.
  revenues = @rolls.map(projects.revenues_on)
  cap_changes = update_agreements(edit @agreements, @district, year, revenues, records)
  proof revenues_stand_for_rolls(@agreements, @district, revenues, @rolls)

  // Pay them, and deal with any surplus.
  before_payout = fund.totals(@district, @rolls, @agreements, @released)
  spec unpaid = @agreements
  payout = fund.pay_out(@district, before_payout, edit @agreements)
  @released = payout.after.released
  proof agreements.shares_still_fit(unpaid, @agreements)
  proof earnings_are_collected(@agreements, @district, @rolls)

  // Issue the statement.
  overpaid_changes = overpayments.changed_since(opening_overpaid, @rolls, @district.first_year())
  proof overpayments.start_stands_for_rolls(
    overpaid_changes,
    opening_overpaid,
    old @rolls,
    @rolls,
    @district.first_year(),
  )
  statement = report.statement(Figures {
    district: @district.name,
    year,
    opening,
    payout,
    agreements: @agreements,
    projects: projects.summaries(opening_revenues, revenues),
    cap_changes,
    claims: records.claims.map(row => row.value),
    late,
    appeals,
    overpayments: overpaid_changes,
    transfers,
    rates,
    roll: @rolls[@rolls.size - 1],
  })

  @statements.push(statement)
  self
}

fn Ledger.check_is_next(self, year: Year) {
  next = @district.first_year() + @statements.size
  if @district.first_year() <= year < next { fail Refusal.already_closed(year) }
  if year != next { fail Refusal.not_next(next) }
}

fn rates_from(district: District, year: Year, rows: [Row<Levy>]) -> Rates {
  claim if succeeds { result.total.mills == rows.sum(row => row.value.mills) }
  claim if succeeds {
    result.total.captured == rows.sum(row => levies.captured_mills(district, year, row.value))
  }

  claim if succeeds {
    every row in rows { levies.is_named_if_alike(district, row.value.name) }
  }

  levies.rates(district, year, rows.map(row => row.value)) catch e {
    fail Mistake { input: :levies, message: "{e}" }
  }
}
