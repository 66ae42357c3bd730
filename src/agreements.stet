// Reimbursement agreements, with all that each has ever claimed, earned and been paid.
part claims

import csv
import json { Json }
import ./district { District }
import ./money { Amount, Money, Percent, SignedAmount, TooLarge, show }
import ./names { Name, Year, are_alike, is_padded }
import ./projects { Revenues }
import ./waterfall { Priority, Request, is_in_proportion }

pub type Share = Percent where it > 0

pub data Terms {
  id: Name,
  developer: Name,
  priority: Priority,
  lifetime_cap: Amount,
  annual_cap: Amount?,
  project: Name? = none,
  share: Share? = none,  // The percentage that it earns of the project's revenue, after the fee.
} where (project is none) == (share is none), "give both a project and a share, or neither"

pub Terms is csv.Csv { id as "agreement" }

// A cost that the authority has approved. A negative amount withdraws one.
pub data Claim { agreement: Name, reference: Name, amount: SignedAmount }
pub Claim is csv.Csv

pub data Amendment { agreement: Name, lifetime_cap: Amount }
pub Amendment is csv.Csv

pub type Refusal =
  | unknown(Name)
  | terms_differ(Name)
  | respelled(Name, Name)
  | unknown_project(Name)
  | overpromised(Name)
  | repeated(Name)
  | respelled_claim(Name, Name)
  | withdraws_paid(Name)
  | cuts_below_paid(Name, Amount)
  | share_given_up(Name)

pub Refusal is Shown {
  fn text(self) -> Text {
    match self {
      :unknown(id) => "there's no agreement {id}"
      :terms_differ(id) => "agreement {id} is already in the ledger with other terms"
      :respelled(id, known) => "agreement {id} differs only in capitals from {known}"
      :unknown_project(project) => "there's no project {project}"
      :overpromised(project) => "the shares of project {project} would come to more than 100"
      :repeated(reference) => "this agreement already has a claim {reference}"
      :respelled_claim(reference, earlier) =>
        "claim {reference} differs only in capitals from this agreement's {earlier}"
      :withdraws_paid(id) => "this withdraws more than agreement {id} has in unpaid claims"
      :cuts_below_paid(id, paid) =>
        "agreement {id} has been paid {show(paid)}, so its cap can't be less"
      :share_given_up(id) =>
        "project agreement {id} has been paid all of its cap, so that can't be raised"
    }
  }
}

// What an agreement has earned from its project's tax years, starting with the one in which it was
// first listed. Each run works `to_date` out afresh before it pays.
pub data Earnings { since: Year, to_date: Amount }

pub type Agreement {
  pub readonly terms: Terms,
  pub readonly claimed: Amount,
  pub readonly paid: Amount,
  pub readonly references: Set<Name>,
  pub readonly earnings: Earnings? = none,
}
  claim @paid <= @terms.lifetime_cap
  claim @paid <= @claimed
  claim (@earnings is none) == (@terms.project is none)

pub Agreement is Json

// The unpaid claims that fit under the lifetime cap.
pub fn Agreement.owed(self) -> Amount {
  claim @paid + result + @over_cap() == @claimed
  claim @paid + result <= @terms.lifetime_cap
  claim @over_cap() == 0 or @paid + result == @terms.lifetime_cap

  min(@claimed, @terms.lifetime_cap) - @paid
}

// The claims that can't be paid unless the cap is raised.
pub fn Agreement.over_cap(self) -> Amount { max(@claimed - @terms.lifetime_cap, 0) }

// This is negative if the project's revenue has fallen since the agreement was paid from it.
pub fn Agreement.room(self) -> SignedAmount? { (try @earnings).to_date - @paid }

// The most that the agreement can take this year.
pub fn Agreement.due(self) -> Amount {
  capped = if @terms.annual_cap is some(cap) { min(@owed(), cap) } else { @owed() }
  if @room() is some(room) { min(capped, max(room, 0)) } else { capped }
}

// Listing an agreement again with the same terms does nothing, so one file can serve every year.
pub fn register(
  edit agreements: List<Agreement>,
  terms: Terms,
  year: Year,
  listed_projects: Set<Name>,
) {
  claim continues(old agreements, agreements)
  claim adds_no_padded_name(old agreements, agreements)
  claim adds_no_alike_id(old agreements, agreements)
  claim if has_distinct_ids(old agreements) { has_distinct_ids(agreements) }
  claim if shares_fit(old agreements) { shares_fit(agreements) }
  claim new_ones_start_in(old agreements, agreements, year)
  claim total_paid(agreements) == total_paid(old agreements)
  claim if succeeds {
    any each in agreements { each.terms == terms }
  }

  claim every at in 0..agreements.size {
    paid_since(old agreements, agreements, at) == 0
      and claimed_since(old agreements, agreements, at) == 0
  }

  if agreements.first_where(agreement => agreement.terms.id == terms.id) is some(known) {
    if known.terms != terms { fail Refusal.terms_differ(terms.id) }
    return
  }

  names.check_new(terms.id)
  if agreements.first_where(agreement => are_alike(agreement.terms.id, terms.id)) is some(known) {
    fail Refusal.respelled(terms.id, known.terms.id)
  }

  if terms.project is some(project) and terms.share is some(share) {
    if not listed_projects.has(project) { fail Refusal.unknown_project(project) }
    if not is_free(share, project, agreements) { fail Refusal.overpromised(project) }
  }

  earnings = terms.project.map(_ => Earnings { since: year, to_date: 0 })
  agreements.push(Agreement { terms, claimed: 0, paid: 0, references: Set(), earnings })
}

// An agreement holds its share of a project until it has been paid its lifetime cap.
fn is_free(wanted: Share, project: Name, agreements: [Agreement]) -> Bool {
  claim result == (agreements.sum(each => each.share_held_in(project)) + wanted <= 100)

  held = agreements.sum(each => {
    is_running = each.terms.project == project and each.paid < each.terms.lifetime_cap
    if is_running and each.terms.share is some(share) { share } else { 0 }
  })

  held + wanted <= 100
}

// Gives an agreement a new lifetime cap, and returns the one that it had.
pub fn amend(edit agreements: List<Agreement>, amendment: Amendment) -> Amount {
  claim same_but_for_lifetime_caps(old agreements, agreements)
  claim if succeeds and has_distinct_ids(old agreements) {
    every at, before in old agreements {
      if before.terms.id == amendment.agreement {
        agreements[at].terms.lifetime_cap == amendment.lifetime_cap
          and result == before.terms.lifetime_cap
      } else {
        agreements[at].terms.lifetime_cap == before.terms.lifetime_cap
      }
    }
  }

  claim if succeeds {
    any each in old agreements { each.terms.id == amendment.agreement }
  }

  claim takes_no_share_back(old agreements, agreements)

  (id, cap) = (amendment.agreement, amendment.lifetime_cap)
  edit agreement = agreements.first_where(each => each.terms.id == id) else fail Refusal.unknown(id)
  cap_before = agreement.terms.lifetime_cap
  if cap < agreement.paid { fail Refusal.cuts_below_paid(id, agreement.paid) }

  // Its share may have gone to another agreement.
  if agreement.terms.project is not none and agreement.paid == cap_before and cap > cap_before {
    fail Refusal.share_given_up(id)
  }

  agreement.terms.lifetime_cap = cap
  cap_before
}

// `years` has the projects' present revenue for each of the district's tax years.
pub fn update_earnings(edit agreements: List<Agreement>, district: District, years: [Revenues]) {
  claim continues(old agreements, agreements) and agreements.size == old agreements.size
  claim total_paid(agreements) == total_paid(old agreements)
  claim every at, before in old agreements { same_but_for_earnings(before, agreements[at]) }
  claim if succeeds {
    every each in agreements { each.has_earned_from_revenues(district, years) }
  }

  for edit each in agreements {
    project = each.terms.project else continue
    share = each.terms.share else panic("a project comes with a share")
    since = each.earnings?.since else panic("a project comes with earnings")
    revenue = projects.revenue(years[since - district.first_year()..], project)
    each.earnings = Earnings { since, to_date: share_of(revenue, district.admin_fee, share) }
  }
}

// It has earned its share of these revenues, whatever they came from. This is a step toward
// has_earned_from_rolls in earnings.stet, which is the rule.
pub spec fn Agreement.has_earned_from_revenues(
  self,
  district: District,
  years: [Revenues],
) -> Bool {
  project = @terms.project else return true
  (some(share), some(earnings)) = (@terms.share, @earnings) else return false
  first = earnings.since - district.first_year()
  0 <= first <= years.size
    and is_share_of(
      earnings.to_date,
      years[first..].sum(revenues => revenues.get(project) else 0),
      district.admin_fee,
      share,
    )
}

// It's the revenue, times what the fee leaves, times the share, rounded down to a cent.
pub spec fn is_share_of(earned: Money, revenue: Money, fee: Percent, share: Share) -> Bool {
  earned.units == revenue.units * ((1_000_000 - fee.units) * share.units) / 1_000_000_000_000
}

spec fn same_but_for_earnings(before: Agreement, after: Agreement) -> Bool {
  after.terms == before.terms
    and after.claimed == before.claimed
    and after.paid == before.paid
    and identical(after.references, before.references)
    and after.earnings?.since == before.earnings?.since
}

// The percentages are multiplied first, so that the amount is rounded only once.
fn share_of(revenue: Amount, fee: Percent, share: Share) -> Amount {
  claim is_share_of(result, revenue, fee, share) and result <= revenue

  whole = Percent(100).units
  revenue.mul_div((whole - fee.units) * share.units, whole * whole, :down)
    else panic("a share is at most the whole")
}

// Makes one year's payments, and returns what each agreement got.
pub fn pay(edit agreements: List<Agreement>, available: Amount) -> List<Amount> {
  claim continues(old agreements, agreements) and agreements.size == old agreements.size
  claim every at, before in old agreements { agreements[at].references == before.references }
  claim if succeeds { result.size == agreements.size and result.sum() <= available }
  claim if succeeds {
    total_paid(agreements) == total_paid(old agreements) + result.sum()
  }

  claim if succeeds {
    every at, before in old agreements {
      agreements[at].paid == before.paid + result[at]
        and agreements[at].claimed == before.claimed
        and if before.terms.annual_cap is some(cap) { result[at] <= cap } else { true }
    }
  }

  claim if succeeds { keeps_earnings(old agreements, agreements) }
  claim if succeeds { keeps_priority(old agreements, agreements) }
  claim if succeeds { shares_fairly(old agreements, agreements) }
  claim if succeeds and leaves_anyone_short(old agreements, agreements) {
    result.sum() == available
  }

  requests = agreements.map(each => Request { priority: each.terms.priority, amount: each.due() })
  payments = waterfall.allocate(available, requests)
  for at, payment in payments { agreements[at].paid += payment }

  payments
}

pub spec fn total_paid(agreements: [Agreement]) -> Money { agreements.sum(each => each.paid) }

// No agreement has been dropped, had its terms or its first tax year changed, or had a payment or a
// reference forgotten.
pub spec fn continues(before: [Agreement], after: [Agreement]) -> Bool {
  before.size <= after.size and every at in 0..before.size {
    after[at].terms == before[at].terms and keeps_history(before[at], after[at])
  }
}

pub spec fn keeps_history(before: Agreement, after: Agreement) -> Bool {
  after.earnings?.since == before.earnings?.since
    and after.paid >= before.paid
    and every reference: Name {
      if before.references.has(reference) { after.references.has(reference) }
    }
}

pub spec fn same_but_for_lifetime_caps(before: [Agreement], after: [Agreement]) -> Bool {
  before.size == after.size and every at, was in before {
    after[at].terms == Terms { ..was.terms, lifetime_cap: after[at].terms.lifetime_cap }
      and after[at].claimed == was.claimed
      and after[at].paid == was.paid
      and identical(after[at].references, was.references)
      and after[at].earnings == was.earnings
  }
}

pub spec fn new_ones_start_in(before: [Agreement], after: [Agreement], year: Year) -> Bool {
  every at, payee in after {
    if at >= before.size and payee.earnings is some(earnings) { earnings.since == year }
  }
}

spec fn Agreement.share_held_in(self, project: Name) -> Percent {
  if @terms.project != project or @paid == @terms.lifetime_cap { return 0 }
  if @terms.share is some(share) { share } else { 0 }
}

// No project has promised more than all of its revenue to agreements that can still be paid.
pub spec fn shares_fit(agreements: [Agreement]) -> Bool {
  every project: Name { agreements.sum(each => each.share_held_in(project)) <= 100 }
}

// No agreement holds a share that it had given up.
pub spec fn takes_no_share_back(before: [Agreement], after: [Agreement]) -> Bool {
  before.size == after.size and every at, was in before {
    every project: Name {
      after[at].share_held_in(project) <= was.share_held_in(project)
    }
  }
}

pub proof fn shares_still_fit(before: [Agreement], after: [Agreement]) {
  require takes_no_share_back(before, after)
  claim if shares_fit(before) { shares_fit(after) }

  prove every project: Name {
    after.sum(each => each.share_held_in(project))
      <= before.sum(each => each.share_held_in(project))
  }
}

// Spaces around an id or a reference can't make a second one of it.
pub spec fn adds_no_padded_name(before: [Agreement], after: [Agreement]) -> Bool {
  every at, payee in after {
    (at < before.size or not is_padded(payee.terms.id)) and every reference: Name {
      if payee.references.has(reference) and is_padded(reference) {
        at < before.size and before[at].references.has(reference)
      }
    }
  }
}

// Nor can capitals make a second agreement. A saved ledger may already have such a pair.
pub spec fn adds_no_alike_id(before: [Agreement], after: [Agreement]) -> Bool {
  every at in before.size..after.size {
    every earlier in 0..at { not are_alike(after[earlier].terms.id, after[at].terms.id) }
  }
}

pub spec fn has_distinct_ids(agreements: [Agreement]) -> Bool {
  every at in 0..agreements.size {
    every earlier in 0..at { agreements[earlier].terms.id != agreements[at].terms.id }
  }
}

// In these two, an agreement that wasn't there before starts from nothing.
pub spec fn paid_since(before: [Agreement], after: [Agreement], at: Int) -> Money {
  (after.get(at)?.paid else 0) - (before.get(at)?.paid else 0)
}

pub spec fn claimed_since(before: [Agreement], after: [Agreement], at: Int) -> Money {
  (after.get(at)?.claimed else 0) - (before.get(at)?.claimed else 0)
}

// After a year's payments, the agreement has unpaid claims and room, and has reached neither cap.
spec fn could_take_more(before: [Agreement], after: [Agreement], at: Int) -> Bool {
  after.get(at) is some(payee)
    and payee.paid < payee.claimed
    and payee.paid < payee.terms.lifetime_cap
    and (if payee.earnings is some(earnings) { payee.paid < earnings.to_date } else { true })
    and if payee.terms.annual_cap is some(cap) { paid_since(before, after, at) < cap } else { true }
}

pub spec fn leaves_anyone_short(before: [Agreement], after: [Agreement]) -> Bool {
  any at in 0..after.size { could_take_more(before, after, at) }
}

// Nobody has been paid while an agreement ahead of them could still take the money.
pub spec fn keeps_priority(before: [Agreement], after: [Agreement]) -> Bool {
  every first, ahead in after {
    every second, behind in after {
      if ahead.terms.priority < behind.terms.priority and could_take_more(before, after, first) {
        paid_since(before, after, second) == 0
      }
    }
  }
}

// The most that the agreement could have been paid in the year.
spec fn could_take(before: [Agreement], after: [Agreement], at: Int) -> Money {
  payee = after.get(at) else return 0
  had = before.get(at)?.paid else 0
  unpaid = min(payee.claimed, payee.terms.lifetime_cap) - had
  capped = if payee.terms.annual_cap is some(cap) { min(unpaid, cap) } else { unpaid }
  if payee.earnings is some(earnings) {
    min(capped, max(earnings.to_date - had, 0))
  } else {
    capped
  }
}

// Agreements of equal priority have shared in proportion to what each could take.
pub spec fn shares_fairly(before: [Agreement], after: [Agreement]) -> Bool {
  every first, one in after {
    every second, other in after {
      if one.terms.priority == other.terms.priority {
        is_in_proportion(
          paid_since(before, after, first),
          could_take(before, after, first),
          paid_since(before, after, second),
          could_take(before, after, second),
        )
      }
    }
  }
}

pub spec fn keeps_annual_caps(before: [Agreement], after: [Agreement]) -> Bool {
  every at, payee in after {
    if payee.terms.annual_cap is some(cap) { paid_since(before, after, at) <= cap }
  }
}

// Payments have changed nobody's earnings, and taken nobody past them.
pub spec fn keeps_earnings(before: [Agreement], after: [Agreement]) -> Bool {
  before.size == after.size and every at, payee in after {
    payee.earnings == before[at].earnings
      and if payee.earnings is some(earnings) {
        payee.paid <= max(earnings.to_date, before[at].paid)
      } else {
        true
      }
  }
}
