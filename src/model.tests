// A slow and obvious ledger in whole cents, for ledger.tests. It calls none of the program's code.

pub data Rules {
  offsets_losses: Bool,
  base_first: Bool,
  releases: Bool,
  fee_percent: Percent,
  city_percent: Percent,
}

pub type Percent = Int where 0 <= it <= 100

pub data Lot {
  id: Text,
  base: Int,
  assessed: Int = 0,
  paid: Int = 0,
  earlier_bills: List<Int> = [],
  project: Text? = none,
}

// The city's levy is captured in part, and the schools' isn't at all.
pub data TaxYear { city_mills: Int, school_mills: Int, lots: List<Lot> }

// `since` is a position in the model's years.
pub data Stake { project: Text, percent: Int, since: Int }

pub data Deal {
  priority: Int,
  cap: Int,
  annual_cap: Int?,
  stake: Stake?,
  claimed: Int = 0,
  paid: Int = 0,
}

pub data Model {
  rules: Rules,
  lots: List<Lot>,
  deals: List<Deal>,
  years: List<TaxYear> = [],
  projects: List<Text> = [],
  cash: Int = 0,
  revenue_booked: Int = 0,
  fees: Int = 0,
  released: Int = 0,
}

pub fn TaxYear.tax(self, value: Int) -> Int { (value * (@city_mills + @school_mills) + 500) / 1000 }

pub fn TaxYear.overpaid(self, lot: Lot) -> Int { max(lot.paid - @tax(lot.assessed), 0) }

pub fn TaxYear.appeal(edit self, at: Int, value: Int) {
  tax_paid = min(@lots[at].paid, @tax(@lots[at].assessed))
  if tax_paid > @tax(value) { @lots[at].paid -= tax_paid - @tax(value) }
  @lots[at].earlier_bills.push(@tax(@lots[at].assessed))
  @lots[at].assessed = value
}

pub fn Model.growth_of(self, year: TaxYear, lot: Lot) -> Int {
  present_bill = year.tax(lot.assessed)
  var lowest_bill = present_bill
  for earlier in lot.earlier_bills { lowest_bill = min(lowest_bill, earlier) }
  bill = max(lowest_bill, min(lot.paid, present_bill))
  on_base = year.tax(lot.base)
  unpaid = max(bill - lot.paid, 0)
  if bill <= on_base {
    if @rules.offsets_losses { bill - on_base } else { 0 }
  } else if @rules.base_first {
    max(bill - on_base - unpaid, 0)
  } else {
    (bill - on_base) * (bill - unpaid) / bill
  }
}

pub fn Model.revenue_of(self, year: TaxYear) -> Int {
  growth = year.lots.sum(lot => @growth_of(year, lot))
  if growth <= 0 { return 0 }
  growth * year.city_mills * @rules.city_percent / (100 * (year.city_mills + year.school_mills))
}

pub fn Model.project_revenue(self, project: Str, years: [TaxYear]) -> Int {
  years.sum(year => {
    @revenue_of(TaxYear { ..year, lots: year.lots.filter(lot => lot.project == project) })
  })
}

pub fn Model.closed_revenue(self) -> Int {
  @years[..@years.size - 1].sum(year => @revenue_of(year))
}

pub fn Model.settle(edit self) {
  revenue = @years.sum(year => @revenue_of(year))
  fees = revenue * @rules.fee_percent / 100
  @cash += revenue - @revenue_booked - (fees - @fees)
  @revenue_booked = revenue
  @fees = fees
  for priority in 1..=3 {
    if @cash > 0 { @pay_priority(priority) }
  }

  if @rules.releases and @cash > 0 {
    @released += @cash
    @cash = 0
  }
}

pub fn Model.earned(self, stake: Stake) -> Int {
  revenue = @project_revenue(stake.project, @years[stake.since..])
  revenue * (100 - @rules.fee_percent) * stake.percent / 10_000
}

fn Model.wants(self, deal: Deal) -> Int {
  wants = min(min(deal.claimed - deal.paid, deal.cap - deal.paid), deal.annual_cap else deal.cap)
  stake = deal.stake else return wants
  room = @earned(stake) - deal.paid
  if room < 0 { 0 } else { min(wants, room) }
}

fn Model.pay_priority(edit self, priority: Int) {
  wants = @deals.map(deal => if deal.priority == priority { @wants(deal) } else { 0 })
  if wants.sum() == 0 { return }
  for at, share in apportion(min(@cash, wants.sum()), wants) {
    @deals[at].paid += share
    @cash -= share
  }
}

// Rounds each share down, and hands out the odd cents one at a time.
pub fn apportion(cents: Int, weights: [Int]) -> List<Int> {
  var shares = weights.map(weight => cents * weight / weights.sum())
  var lost = weights.map(weight => cents * weight % weights.sum())
  while shares.sum() < cents {
    var most = 0
    for at in 0..lost.size {
      if lost[at] > lost[most] { most = at }
    }

    shares[most] += 1
    lost[most] = -1
  }

  shares
}
