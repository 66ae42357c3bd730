// Runs generated histories through the ledger and through the model, and compares the statements.
import random
import ./agreements { Amendment, Claim, Terms }
import ./model { Deal, Lot, Model, Rules, Stake, TaxYear, apportion }
import ./money { Money }
import ./parcels { Change, NewLot, Parcel }
import ./projects { Listing }
import ./records { Appeal, Assessment, Collection }
import ./statements { Line, amounts_of, parsed_rows_of }
import ./tax { Mills }

fn row<T>(take value: T) -> Row<T> { Row { input: :parcels, line: 1, value } }

fn dollars(cents: Int) -> Money { Money.units(cents) }

// Makes up a district's history. Each event is applied to the model and returned as input rows.
type History {
  model: Model,
  rng: random.Rng,
  names_used: Int = 0,
  adjustments: List<Line> = [],  // What this year's statement should list.
}

fn History.new(rules: Rules, seed: u64) -> History {
  var history = History { model: Model { rules, lots: [], deals: [] }, rng: random.new(seed) }
  for _ in 0..4 {
    lot = Lot { id: history.new_name(), base: history.below(1_000_000) }
    history.model.lots.push(lot)
    history.add_deal(50_000, none)
  }

  history
}

fn History.below(edit self, limit: Int) -> Int { @rng.below(limit) }

fn History.new_name(edit self) -> Text {
  @names_used += 1
  "n{@names_used}"
}

fn History.add_deal(edit self, cap_limit: Int, stake: Stake?) {
  annual_cap: Int? = if @below(2) == 0 { @below(10_000) } else { none }
  deal = Deal { priority: 1 + @below(3), cap: @below(cap_limit), annual_cap, stake }
  @model.deals.push(deal)
}

// It takes some or all of the share that's free. A small cap is soon paid, and frees it again.
fn History.add_project_deal(edit self) {
  if @model.projects.is_empty() { return }
  at = @below(@model.projects.size)
  project = @model.projects[at]
  var free = 100
  for deal in @model.deals {
    stake = deal.stake else continue
    if stake.project == project and deal.paid != deal.cap { free -= stake.percent }
  }

  if free == 0 { return }
  percent = if @below(3) == 0 { free } else { 1 + @below(free) }
  cap_limit = if @below(3) == 0 { 1000 } else { 50_000 }
  @add_deal(cap_limit, Stake { project, percent, since: @model.years.size - 1 })
}

fn History.opening(self) -> Opening {
  rules = @model.rules
  district = District {
    name: "Downtown",
    base_year: 1999,
    last_year: none,
    capture: Map.of_pairs([("City", money.Percent(rules.city_percent))]),
    losses: if rules.offsets_losses { :offset } else { :ignored },
    partial_payments: if rules.base_first { :base_first } else { :pro_rata },
    admin_fee: money.Percent(rules.fee_percent),
    surplus: if rules.releases { :released } else { :kept },
  }

  Opening {
    district,
    parcels: @model.lots.map(lot => row(Parcel { id: lot.id, base: dollars(lot.base) })),
  }
}

fn History.replat(edit self) -> Change {
  var change = Change { name: @new_name(), retired: [], created: [] }, pool = 0
  var retired_projects = List<Text>()
  for _ in 0..=@below(min(@model.lots.size, 2)) {
    at = @below(@model.lots.size)
    lot = @model.lots.remove(at)
    pool += lot.base
    change.retired.push(lot.id)
    if lot.project is some(project) { retired_projects.push(project) }
  }

  weights = List.filled_by(1 + @below(3), _ => 1 + @below(5))
  for at, base in apportion(pool, weights) {
    id = @new_name()
    @model.lots.push(Lot { id, base, project: retired_projects.first() })
    change.created.push(NewLot { id, weight: parcels.Weight(weights[at]) })
  }

  change
}

// A lot that already has a project is listed in it again.
fn History.listing(edit self) -> Listing {
  at = @below(@model.lots.size)
  project = @model.lots[at].project else "site{@below(3)}"
  @model.lots[at].project = project
  @model.projects.push_unique(project)
  Listing { project, parcel: @model.lots[at].id }
}

// Returns all of the next year's records but its collections and appeals.
fn History.begin_year(edit self) -> Records {
  tax_year = 2000 + @model.years.size
  @adjustments.clear()
  changes = List.filled_by(@below(3), _ => row(@replat()))
  listings = List.filled_by(@below(3), _ => row(@listing()))
  var year = TaxYear { city_mills: @below(30), school_mills: @below(30), lots: @model.lots }
  for edit lot in year.lots { lot.assessed = @below(3_000_000) }
  @model.years.push(year)
  amended = @amendments()
  for _ in 0..@below(3) { @add_project_deal() }

  Records {
    levies: [
      row(Levy { name: "City", mills: Mills(year.city_mills) }),
      row(Levy { name: "Schools", mills: Mills(year.school_mills) }),
    ],
    assessments: year.lots.map(lot => row(Assessment {
      parcel: lot.id,
      tax_year,
      value: dollars(lot.assessed),
    })),
    collections: [],
    changes,
    projects: listings,
    appeals: [],
    amendments: amended,
    agreements: List.filled_by(@model.deals.size, at => row(@terms(at))),
    claims: List.filled_by(@below(2 * @model.deals.size), _ => row(@new_claim())),
  }
}

// Some of the earlier years' deals, in any order, get the same cap, the lowest one or any other.
fn History.amendments(edit self) -> List<Row<Amendment>> {
  if @model.years.size == 1 { return [] }
  var unamended = List.filled_by(@model.deals.size, at => at)
  List.filled_by(@below(4), _ => {
    drawn = @below(unamended.size)
    at = unamended.remove(drawn)
    deal = @model.deals[at]
    cap = match @below(6) {
      _ if deal.stake is not none and deal.paid == deal.cap => deal.cap
      0 => deal.cap
      1 => deal.paid
      else => deal.paid + @below(50_000)
    }

    @model.deals[at].cap = cap
    row(Amendment { agreement: "deal{at}", lifetime_cap: dollars(cap) })
  })
}

fn History.terms(self, at: Int) -> Terms {
  deal = @model.deals[at]
  Terms {
    id: "deal{at}",
    developer: "Ada",
    priority: deal.priority,
    lifetime_cap: dollars(deal.cap),
    annual_cap: deal.annual_cap.map(cap => Amount(dollars(cap))),
    project: deal.stake.map(stake => Name(stake.project)),
    share: deal.stake.map(stake => agreements.Share(stake.percent)),
  }
}

// One in four withdraws unpaid claims.
fn History.new_claim(edit self) -> Claim {
  at = @below(@model.deals.size)
  unpaid = @model.deals[at].claimed - @model.deals[at].paid
  cents = if @below(4) == 0 { -@below(unpaid + 1) } else { @below(20_000) }
  @model.deals[at].claimed += cents
  Claim { agreement: "deal{at}", reference: @new_name(), amount: dollars(cents) }
}

// Each owner in each year may pay up, pay any amount at all, have a check bounce or do nothing.
fn History.collections(edit self) -> List<Row<Collection>> {
  var rows = List<Row<Collection>>(), reversals = List<(Int, Int, Int)>()
  for index, year in copy @model.years {
    for at, lot in year.lots {
      cents = match @below(6) {
        0..=2 => max(year.tax(lot.assessed) - lot.paid, 0)
        3 => @below(50_000)
        4 => -@below(lot.paid + 1)
        else => continue
      }

      if cents < 0 { reversals.push((index, at, cents)) } else { @collect(index, at, cents) }
      rows.push(row(Collection { parcel: lot.id, tax_year: 2000 + index, amount: dollars(cents) }))
    }
  }

  for (index, at, cents) in reversals { @collect(index, at, cents) }

  rows
}

fn History.collect(edit self, index: Int, at: Int, cents: Int) {
  before = @model.closed_revenue()
  @model.years[index].lots[at].paid += cents
  if index == @model.years.size - 1 { return }
  cause = if cents < 0 { "payment of reversed" } else { "late payment of" }
  @adjustments.push(Line {
    words: "{2000 + index} {@model.years[index].lots[at].id} {cause}",
    amounts: [cents.abs(), @model.closed_revenue() - before],
  })
}

fn History.appeals(edit self) -> List<Row<Appeal>> {
  closed_years = @model.years.size - 1
  List.filled_by(if closed_years == 0 { 0 } else { @below(4) }, _ => {
    index = @below(closed_years)
    (at, value) = (@below(@model.years[index].lots.size), @below(2_000_000))
    (lot, before) = (@model.years[index].lots[at], @model.closed_revenue())
    @model.years[index].appeal(at, value)
    refund = lot.paid - @model.years[index].lots[at].paid
    @adjustments.push(Line {
      words: "{2000 + index} {lot.id} appeal from to refunded",
      amounts: [lot.assessed, value, refund, @model.closed_revenue() - before],
    })

    row(Appeal { parcel: lot.id, tax_year: 2000 + index, new_value: dollars(value) })
  })
}

fn expect_roll(statement: Str, model: Model) {
  year = model.years[model.years.size - 1]
  var lines = year.lots.sorted_by(lot => lot.id[..]).map(lot => {
    bill = year.tax(lot.assessed)
    overpaid = year.overpaid(lot)
    growth = model.growth_of(year, lot)
    Line {
      words: lot.id,
      amounts: [lot.base, lot.assessed, bill, lot.paid - overpaid, overpaid, growth],
    }
  })

  totals = List.filled_by(6, column => lines.sum(line => line.amounts[column]))
  lines.push(Line { words: "Total", amounts: totals })
  expect parsed_rows_of(statement, "TAX BY PARCEL") == lines
}

fn expect_project_agreements(statement: Str, model: Model) {
  var lines = List<Line>()
  for priority in 1..=3 {
    for at, deal in model.deals {
      if deal.priority != priority { continue }
      stake = deal.stake else continue
      lines.push(Line {
        words: "deal{at} {stake.project} {stake.percent} {2000 + stake.since}",
        amounts: [model.earned(stake), deal.paid, model.earned(stake) - deal.paid],
      })
    }
  }

  expect parsed_rows_of(statement, "PROJECT AGREEMENTS") == lines
}

fn expect_projects(statement: Str, before: Model, after: Model) {
  lines = after.projects.sorted().map(project => {
    this_year = after.project_revenue(project, after.years.last_items(1))
    to_date = after.project_revenue(project, after.years)
    earlier = before.project_revenue(project, before.years)
    Line { words: project, amounts: [this_year, to_date - this_year - earlier, to_date] }
  })

  expect parsed_rows_of(statement, "PROJECTS") == lines
}

fn expect_project_parcels(statement: Str, model: Model) {
  year = model.years[model.years.size - 1]
  lines = year.lots.filter_map(lot => Line {
    words: "{try lot.project} {lot.id}",
    amounts: [model.growth_of(year, lot)],
  })

  expect parsed_rows_of(statement, "PROJECT PARCELS") == lines.sorted_by(line => line.words[..])
}

fn expect_agreement_order(statement: Str, model: Model) {
  var expected = List<Text>()
  for priority in 1..=3 {
    for at, deal in model.deals {
      if deal.priority == priority { expected.push("deal{at} Ada {priority}") }
    }
  }

  expect parsed_rows_of(statement, "AGREEMENTS").map(line => line.words) == expected
}

fn expect_cap_changes(statement: Str, before: Model, rows: [Row<Amendment>]) {
  var lines = List<Line>()
  for each in rows {
    for at, deal in before.deals {
      now = each.value.lifetime_cap.units
      if each.value.agreement == "deal{at}" and now != deal.cap {
        lines.push(Line { words: "deal{at}", amounts: [deal.cap, now] })
      }
    }
  }

  expect parsed_rows_of(statement, "CAP AMENDMENTS") == lines
}

fn expect_claims(statement: Str, rows: [Row<Claim>]) {
  lines = rows.map(each => Line {
    words: "{each.value.agreement} {each.value.reference}",
    amounts: [each.value.amount.units],
  })

  expect parsed_rows_of(statement, "NEW CLAIMS") == lines
}

fn expect_overpayments(statement: Str, before: Model, after: Model) {
  var lines = List<Line>()
  for index, year_before in before.years {
    year = after.years[index]
    for at, lot in year.lots {
      (was, now) = (year_before.overpaid(year_before.lots[at]), year.overpaid(lot))
      if now == was { continue }
      bill = year.tax(lot.assessed)
      lines.push(Line { words: "{2000 + index} {lot.id}", amounts: [bill, was, now] })
    }
  }

  lines.sort_by(line => line.words[..])
  expect parsed_rows_of(statement, "OVERPAID FOR CLOSED YEARS") == lines
}

fn expect_payout(statement: Str, before: Model, after: Model) {
  paid_before = before.deals.sum(deal => deal.paid)
  paid = after.deals.sum(deal => deal.paid)
  revenue = after.revenue_booked
  expect amounts_of(statement, "Brought forward") == [before.cash]
  expect amounts_of(statement, "Revenue") == [revenue - before.revenue_booked, revenue]
  expect amounts_of(statement, "Administration fee") == [before.fees - after.fees, -after.fees]
  expect amounts_of(statement, "Paid to agreements") == [paid_before - paid, -paid]
  expect amounts_of(statement, "Released") == [before.released - after.released, -after.released]
  expect amounts_of(statement, "Carried forward") == [after.cash, after.cash]
  for at, deal in after.deals {
    paid_now = deal.paid - (before.deals.get(at)?.paid else 0)
    over_cap = max(deal.claimed - deal.cap, 0)
    unpaid = deal.claimed - over_cap - deal.paid
    expect amounts_of(statement, "deal{at} ") == [deal.cap, paid_now, deal.paid, unpaid, over_cap]
  }
}

test "six years of statements match a simple model" (rules: Rules, seed: u64) {
  var history = History.new(rules, seed), issued = List<Text>()
  var saved = json.encode(Ledger.new(history.opening()))
  for year in 2000..2006 {
    before = history.model
    var records = history.begin_year()
    records.collections = history.collections()
    before_appeals = history.model.closed_revenue()
    records.appeals = history.appeals()
    history.model.settle()
    after = history.model

    closed = json.decode_saved<Ledger>(saved).after_year(year, records)
    saved = json.encode(closed)
    statement = closed.statement(year)
    expect amounts_of(statement, "Tax growth") == [after.revenue_booked - after.closed_revenue()]
    expect amounts_of(statement, "Collections for") == [before_appeals - before.revenue_booked]
    expect amounts_of(statement, "Appeals of") == [after.closed_revenue() - before_appeals]
    expect parsed_rows_of(statement, "ADJUSTMENTS FOR CLOSED YEARS") == history.adjustments
    expect_agreement_order(statement, after)
    expect_cap_changes(statement, before, records.amendments)
    expect_claims(statement, records.claims)
    expect_overpayments(statement, before, after)
    expect_payout(statement, before, after)
    expect_roll(statement, after)
    expect_project_agreements(statement, after)
    expect_projects(statement, before, after)
    expect_project_parcels(statement, after)
    expect closed.parcels.bases.size == after.lots.size
    for lot in after.lots { expect closed.parcels.bases[lot.id] == dollars(lot.base) }
    issued.push(statement)
    expect closed.statements == issued
  }
}

// The appeals undo the payments, so only the statement's subtotals are large. Those of 94 years
// wouldn't even fit in 64 bits.
test "late payments may come to the largest total, and no more" {
  closed_years = each(1, 2, 94)
  rules = Rules {
    offsets_losses: true,
    base_first: true,
    releases: false,
    fee_percent: 0,
    city_percent: 100,
  }

  model = Model { rules, lots: [Lot { id: "A", base: 0 }], deals: [] }
  var ledger = Ledger.new(History { model, rng: random.new(0) }.opening())
  year = 2000 + closed_years
  var records = largest_bill(year)
  for tax_year in 2000..year {
    ledger = ledger.after_year(tax_year, largest_bill(tax_year))
    records.collections.push(row(Collection { parcel: "A", tax_year, amount: money.largest }))
    records.appeals.push(row(Appeal { parcel: "A", tax_year, new_value: 0 }))
  }

  if closed_years == 1 {
    statement = ledger.after_year(year, records).statement(year)
    expect amounts_of(statement, "Collections for") == [money.largest.units]
    expect amounts_of(statement, "Appeals of") == [-money.largest.units]
  } else {
    expect ledger.after_year(year, records) fails money.TooLarge {}
  }
}

fn largest_bill(tax_year: Year) -> Records {
  Records {
    levies: [row(Levy { name: "City", mills: 1000 })],
    assessments: [row(Assessment { parcel: "A", tax_year, value: money.largest })],
    collections: [],
    changes: [],
    projects: [],
    appeals: [],
    amendments: [],
    agreements: [],
    claims: [],
  }
}
