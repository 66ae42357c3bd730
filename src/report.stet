// Lays out what the program prints. Below a section are the spec functions that say what it shows.
import unicode
import ./agreements { Agreement, Claim, total_paid }
import ./amendments { CapChange }
import ./fund { Payout, Totals }
import ./levies { Rate, Rates }
import ./money { Amount, Money, show }
import ./names { Name, Year }
import ./overpayments { Overpayment }
import ./parcels { Parcels, Transfer }
import ./posting { Adjustment }
import ./projects { Summary }
import ./roll { Roll }
import ./tax { Account }

// All that a year's statement shows.
pub data Figures {
  district: Name,
  year: Year,
  opening: Totals,
  payout: Payout,
  agreements: [Agreement],
  projects: List<Summary>,
  cap_changes: List<CapChange>,
  claims: List<Claim>,
  late: List<Adjustment>,
  appeals: List<Adjustment>,
  overpayments: List<Overpayment>,
  transfers: List<Transfer>,
  rates: Rates,
  roll: read Roll,
}

spec fn Figures.came_in(self) -> Money {
  @roll.revenue() + @late.sum(each => each.revenue) + @appeals.sum(each => each.revenue)
}

// The year's tax and the adjustments are all that came in, and the payments all that was paid.
spec fn Figures.add_up(self) -> Bool {
  @payout.after.revenue == @opening.revenue + @came_in()
    and @payout.after.paid == @opening.paid + @payout.payments.sum()
    and @payout.after.paid == total_paid(@agreements)
    and @payout.payments.size == @agreements.size
}

pub fn statement(figures: Figures) -> Text {
  proved require figures.add_up()
  claim if succeeds { has_fund(result, figures) }
  claim if succeeds {
    has_agreements(result, figures.agreements, figures.payout.payments)
  }

  claim if succeeds {
    every each in figures.cap_changes {
      has_cap_change(result, each.agreement, each.before, each.now)
    }
  }

  claim if succeeds { has_claims(result, figures.claims) }
  claim if succeeds { has_adjustments(result, figures.late + figures.appeals) }
  claim if succeeds { has_overpayments_table(result, figures.overpayments) }

  "{figures.district}\nStatement for {figures.year}\n"
    + fund_section(figures)
    + agreements_section(figures.agreements, figures.payout.payments)
    + project_agreements_section(figures.agreements)
    + projects_section(figures.projects)
    + cap_changes_section(figures.cap_changes)
    + claims_section(figures.claims)
    + adjustments_section(figures.late + figures.appeals)
    + overpayments_section(figures.overpayments)
    + changes_section(figures.transfers)
    + levies_section(figures.rates)
    + roll_section(figures.roll)
    + project_parcels_section(figures.roll)
}

pub fn parcel_list(parcels: Parcels) -> Text {
  var rows: List<List<Text>> = [["Parcel", "Base"]]
  for id in parcels.bases.keys().sorted() { rows.push([id, show(parcels.bases[id])]) }
  rows.push(["Total", show(parcels.total)])
  columns(rows, words: 1)
}

fn fund_section(figures: Figures) -> Text {
  proved require figures.add_up()
  claim if succeeds { has_fund(result, figures) }

  before = figures.opening
  after = figures.payout.after
  rows: List<List<Text>> = [
    ["", "This year", "To date"],
    ["Brought forward", show(before.balance())],
    ["  Tax growth in {figures.year}", show(figures.roll.revenue())],
    ["  Collections for closed years", show(net_revenue(figures.late))],
    ["  Appeals of closed years", show(net_revenue(figures.appeals))],
    fund_row("Revenue", after.revenue - before.revenue, after.revenue),
    fund_row("Administration fee", before.fees - after.fees, -after.fees),
    fund_row("Paid to agreements", before.paid - after.paid, -after.paid),
    fund_row("Released to taxing bodies", before.released - after.released, -after.released),
    fund_row("Carried forward", after.balance(), after.balance()),
  ]

  section("Fund", rows, words: 1)
}

fn net_revenue(adjustments: [Adjustment]) -> Money {
  claim if succeeds { result == adjustments.sum(each => each.revenue) }

  money.net(adjustments.map(each => each.revenue))
}

fn fund_row(label: Str, this_year: Money, to_date: Money) -> List<Text> {
  [label, show(this_year), show(to_date)]
}

spec fn has_fund(text: Str, figures: Figures) -> Bool {
  any unicode.format_table(rows, _) returned laid_out {
    text.contains(laid_out) and shows_fund(rows, figures)
  }
}

// The lines add up from what's brought forward to what's carried forward.
spec fn shows_fund(rows: [List<Text>], figures: Figures) -> Bool {
  brought = figures.opening.balance()
  fee = figures.payout.after.fees - figures.opening.fees
  paid = figures.payout.payments.sum()
  released = figures.payout.after.released - figures.opening.released
  rows.size == 10
    and shows(rows[1], "Brought forward", brought)
    and shows(rows[2], "  Tax growth in {figures.year}", figures.roll.revenue())
    and shows(rows[3], "  Collections for closed years", figures.late.sum(each => each.revenue))
    and shows(rows[4], "  Appeals of closed years", figures.appeals.sum(each => each.revenue))
    and shows(rows[5], "Revenue", figures.came_in())
    and shows(rows[6], "Administration fee", -fee)
    and shows(rows[7], "Paid to agreements", -paid)
    and shows(rows[8], "Released to taxing bodies", -released)
    and shows(rows[9], "Carried forward", brought + figures.came_in() - fee - paid - released)
}

// The row has this label, and this amount in its first column.
spec fn shows(row: [Text], label: Str, amount: Money) -> Bool {
  row.size >= 2
    and row[0] == label
    and Int.min_value() <= amount.units <= Int.max_value()
    and row[1] == show(amount)
}

fn agreements_section(agreements: [Agreement], payments: [Amount]) -> Text {
  claim has_agreements(result, agreements, payments)

  var rows: List<List<Text>> = [
    ["Agreement", "Developer", "Priority", "Cap", "Paid now", "Paid to date", "Unpaid", "Over cap"],
  ]

  order = positions_by_priority(agreements)
  for done, at in order {
    invariant rows.size == done + 1 and every line in 0..done {
      shows_agreement(rows[line + 1], agreements[order[line]], payments.get(order[line]) else 0)
    }

    agreement = agreements[at]
    terms = agreement.terms
    rows.push([
      terms.id,
      terms.developer,
      "{terms.priority}",
      show(terms.lifetime_cap),
      show(payments[at]),
      show(agreement.paid),
      show(agreement.owed()),
      show(agreement.over_cap()),
    ])
  }

  section("Agreements", rows, words: 2)
}

fn positions_by_priority(agreements: [Agreement]) -> List<Int> {
  claim is_by_priority(result, agreements)

  positions: List<Int> = List.filled_by(agreements.size, at => at)
  positions.sorted_by(at => agreements[at].terms.priority)
}

// Each agreement has a row with what it's paid now and to date, and all its unpaid claims.
spec fn has_agreements(text: Str, agreements: [Agreement], payments: [Amount]) -> Bool {
  agreements.is_empty() or any unicode.format_table(rows, _) returned laid_out {
    text.contains(laid_out) and any positions_by_priority(_) returned order {
      is_by_priority(order, agreements)
        and rows.size == order.size + 1
        and every line, at in order {
          shows_agreement(rows[line + 1], agreements[at], payments.get(at) else 0)
        }
    }
  }
}

// It has each agreement's position once, by priority. Equals stay in the ledger's order, which is
// the one in which they were first listed.
spec fn is_by_priority(order: [Int], agreements: [Agreement]) -> Bool {
  order.size == agreements.size
    and (every at in order { 0 <= at < agreements.size })
    and (every at in 0..agreements.size { order.has(at) })
    and every line in 1..order.size {
      (above, below) = (order[line - 1], order[line])
      (agreements[above].terms.priority, above) < (agreements[below].terms.priority, below)
    }
}

spec fn shows_agreement(row: [Text], agreement: Agreement, payment: Amount) -> Bool {
  row.size == 8
    and row[0] == agreement.terms.id
    and row[4] == show(payment)
    and row[5] == show(agreement.paid)
    and row[6] == show(agreement.owed())
    and row[7] == show(agreement.over_cap())
}

fn project_agreements_section(agreements: [Agreement]) -> Text {
  var rows: List<List<Text>> = [
    ["Agreement", "Project", "Share", "Since", "Earned to date", "Paid to date", "Room"],
  ]

  for at in positions_by_priority(agreements) {
    if project_agreement_row(agreements[at]) is some(row) { rows.push(row) }
  }

  section("Project agreements", rows, words: 2)
}

// An agreement that has no project has no row.
fn project_agreement_row(agreement: Agreement) -> List<Text>? {
  earnings = try agreement.earnings
  [
    agreement.terms.id,
    try agreement.terms.project,
    (try agreement.terms.share).text().without_trailing_zeros(),
    "{earnings.since}",
    show(earnings.to_date),
    show(agreement.paid),
    show(try agreement.room()),
  ]
}

fn projects_section(summaries: [Summary]) -> Text {
  var rows: List<List<Text>> = [["Project", "Tax growth", "Closed years", "To date"]]
  for each in summaries {
    rows.push([each.project, show(each.tax_growth), show(each.closed_years), show(each.to_date)])
  }

  section("Projects", rows, words: 1)
}

fn cap_changes_section(changes: [CapChange]) -> Text {
  claim every each in changes {
    has_cap_change(result, each.agreement, each.before, each.now)
  }

  var rows: List<List<Text>> = [["Agreement", "Cap before", "Cap now"]]
  for each in changes {
    rows.push([each.agreement, show(each.before), show(each.now)])
  }

  section("Cap amendments", rows, words: 1)
}

// Each agreement whose lifetime cap has changed has a row, with the old amount and the new.
pub spec fn has_changed_caps(text: Str, before: [Agreement], after: [Agreement]) -> Bool {
  before.size <= after.size and every at, was in before {
    now = after[at].terms.lifetime_cap
    now == was.terms.lifetime_cap or has_cap_change(text, was.terms.id, was.terms.lifetime_cap, now)
  }
}

spec fn has_cap_change(text: Str, id: Name, before: Amount, now: Amount) -> Bool {
  any unicode.format_table(rows, _) returned laid_out {
    text.contains(laid_out) and any row in rows { shows_cap_change(row, id, before, now) }
  }
}

spec fn shows_cap_change(row: [Text], id: Name, before: Amount, now: Amount) -> Bool {
  row.size == 3 and row[0] == id and row[1] == show(before) and row[2] == show(now)
}

fn claims_section(claims: [Claim]) -> Text {
  claim has_claims(result, claims)

  var rows: List<List<Text>> = [["Agreement", "Reference", "Amount"]]
  for each in claims {
    rows.push([each.agreement, each.reference, show(each.amount)])
  }

  section("New claims", rows, words: 2)
}

spec fn has_claims(text: Str, claims: [Claim]) -> Bool {
  claims.is_empty() or any unicode.format_table(rows, _) returned laid_out {
    text.contains(laid_out) and shows_claims(rows, claims)
  }
}

// Below the header, each claim has a row as it was read, so a withdrawal is negative.
spec fn shows_claims(rows: [List<Text>], claims: [Claim]) -> Bool {
  rows.size == claims.size + 1 and every at, each in claims {
    row = rows[at + 1]
    row.size == 3
      and row[0] == each.agreement
      and row[1] == each.reference
      and row[2] == show(each.amount)
  }
}

fn adjustments_section(adjustments: [Adjustment]) -> Text {
  claim has_adjustments(result, adjustments)

  var rows: List<List<Text>> = [["Tax year", "Parcel", "Cause", "Revenue"]]
  for done, adjustment in adjustments {
    invariant shows_adjustments(rows, adjustments[..done])

    cause = match adjustment.cause {
      :collection(amount) if amount < 0 => "payment of {show(-amount)} reversed"
      :collection(amount) => "late payment of {show(amount)}"
      :appeal(from, to, refund) => "appeal from {show(from)} to {show(to)}, {show(refund)} refunded"
    }

    rows.push(["{adjustment.tax_year}", adjustment.parcel, cause, show(adjustment.revenue)])
  }

  section("Adjustments for closed years", rows, words: 3)
}

spec fn has_adjustments(text: Str, adjustments: [Adjustment]) -> Bool {
  adjustments.is_empty() or any unicode.format_table(rows, _) returned laid_out {
    text.contains(laid_out) and shows_adjustments(rows, adjustments)
  }
}

// Below the header, each adjustment has a row with its tax year, its parcel and its amount.
spec fn shows_adjustments(rows: [List<Text>], adjustments: [Adjustment]) -> Bool {
  rows.size == adjustments.size + 1 and every at, each in adjustments {
    row = rows[at + 1]
    row.size == 4
      and row[0] == "{each.tax_year}"
      and row[1] == each.parcel
      and row[3] == show(each.revenue)
  }
}

fn overpayments_section(overpayments: [Overpayment]) -> Text {
  claim has_overpayments_table(result, overpayments)

  var rows: List<List<Text>> = [["Tax year", "Parcel", "Billed", "Overpaid before", "Overpaid now"]]
  for each in overpayments {
    rows.push([
      "{each.tax_year}",
      each.parcel,
      show(each.billed),
      show(each.before),
      show(each.now),
    ])
  }

  section("Overpaid for closed years", rows, words: 2)
}

// This is rule 10 in NOTES.md: each parcel whose overpayment has changed has a row, with its bill,
// the old amount and the new. It follows from two steps. `overpayments.lists_every_overpaid_change`
// says that a list has all those parcels, and `has_overpayments_table` that the list is printed.
pub spec fn reports_overpaid_changes(text: Str, before: Roll, after: Roll, tax_year: Int) -> Bool {
  every parcel: Name {
    change = Overpayment {
      tax_year,
      parcel,
      billed: after.billed_to(parcel),
      before: before.overpaid_by(parcel),
      now: after.overpaid_by(parcel),
    }

    change.before == change.now or any unicode.format_table(rows, _) returned laid_out {
      text.contains(laid_out) and any row in rows { shows_overpayment(row, change) }
    }
  }
}

spec fn has_overpayments_table(text: Str, overpayments: [Overpayment]) -> Bool {
  overpayments.is_empty() or any unicode.format_table(rows, _) returned laid_out {
    text.contains(laid_out) and shows_overpayments(rows, overpayments)
  }
}

spec fn shows_overpayments(rows: [List<Text>], overpayments: [Overpayment]) -> Bool {
  rows.size == overpayments.size + 1
    and every at, each in overpayments { shows_overpayment(rows[at + 1], each) }
}

spec fn shows_overpayment(row: [Text], overpayment: Overpayment) -> Bool {
  row.size == 5
    and row[0] == "{overpayment.tax_year}"
    and row[1] == overpayment.parcel
    and row[2] == show(overpayment.billed)
    and row[3] == show(overpayment.before)
    and row[4] == show(overpayment.now)
}

fn changes_section(transfers: [Transfer]) -> Text {
  var rows: List<List<Text>> = [["Change", "Action", "Parcel", "Base"]]
  for transfer in transfers {
    for parcel in transfer.from {
      rows.push([transfer.change, "retired", parcel.id, show(-parcel.base)])
    }

    for parcel in transfer.to {
      rows.push([transfer.change, "created", parcel.id, show(parcel.base)])
    }
  }

  section("Parcel changes", rows, words: 3)
}

fn levies_section(rates: Rates) -> Text {
  var rows: List<List<Text>> = [["Levy", "Mills", "Captured"]]
  for name, rate in rates.by_levy { rows.push(levy_row(name, rate)) }
  rows.push(levy_row("Total", rates.total))
  section("Levies", rows, words: 1)
}

fn levy_row(label: Str, rate: Rate) -> List<Text> {
  [label, rate.mills.text().without_trailing_zeros(), rate.captured.text().without_trailing_zeros()]
}

fn roll_section(roll: Roll) -> Text {
  var rows: List<List<Text>> = [
    ["Parcel", "Base", "Assessed", "Billed", "Collected", "Overpaid", "On growth"],
  ]
  var totals: [Amount; 5] = [0; 5]
  for id in roll.accounts.keys().sorted() {
    account = roll.accounts[id]
    amounts = account_amounts(roll, account)
    for at, amount in amounts { totals[at] = money.total([totals[at], amount]) }
    rows.push(roll_row(id, amounts, roll.formula.growth_tax(account)))
  }

  rows.push(roll_row("Total", totals, roll.growth_tax))
  section("Tax by parcel", rows, words: 1)
}

fn account_amounts(roll: Roll, account: Account) -> [Amount; 5] {
  collected = roll.formula.collected(account)
  billed = roll.formula.tax_on(account.assessed)
  [account.base, account.assessed, billed, collected, roll.formula.overpaid(account)]
}

fn roll_row(label: Str, amounts: [Amount], growth_tax: Money) -> List<Text> {
  var row: List<Text> = [label]
  for amount in amounts { row.push(show(amount)) }
  row + [show(growth_tax)]
}

fn project_parcels_section(roll: Roll) -> Text {
  var rows: List<List<Text>> = [["Project", "Parcel", "On growth"]]
  for (project, id) in projects.members_on(roll).map((id, project) => (project, id)).sorted() {
    rows.push([project, id, show(roll.formula.growth_tax(roll.accounts[id]))])
  }

  section("Project parcels", rows, words: 2)
}

// The first row is the header. A section that has nothing below it is left out.
fn section(title: Str, rows: [List<Text>], words: Int) -> Text {
  if rows.size == 1 { "" } else { "\n{title.upper_ascii()}\n{columns(rows, words)}" }
}

// The first columns hold words, and the rest hold numbers.
fn columns(rows: [List<Text>], words: Int) -> Text {
  alignments =
    List.filled_by(rows[0].size, at => if at < words { unicode.Align.left } else { :right })
  unicode.format_table(rows, alignments)
}
