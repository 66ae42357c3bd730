// What rule 11 in NOTES.md means for an agreement and the rolls, and the lemmas that prove it.
import ./agreements { Agreement, Terms }
import ./district { District }
import ./money { Money }
import ./projects { Revenues }
import ./roll { Roll }

// It has earned its share of what the rolls show for its project, from its first tax year on.
pub spec fn has_earned_from_rolls(payee: Agreement, district: District, rolls: [Roll]) -> Bool {
  project = payee.terms.project else return true
  (some(share), some(earnings)) = (payee.terms.share, payee.earnings) else return false
  first = earnings.since - district.first_year()
  if not (0 <= first <= rolls.size) { return false }
  revenue = rolls[first..].sum(roll => projects.revenue_of(roll, project))
  agreements.is_share_of(earnings.to_date, revenue, district.admin_fee, share)
}

pub proof fn revenues_stand_for_rolls(
  payees: [Agreement],
  district: District,
  years: [Revenues],
  rolls: [Roll],
) {
  require projects.are_revenues_on(years, rolls)
  require every payee in payees { payee.has_earned_from_revenues(district, years) }
  claim every payee in payees { has_earned_from_rolls(payee, district, rolls) }
}

// It's no more than the agreement's share of all the tax collected from its project's parcels.
pub spec fn is_from_own_tax(amount: Money, terms: Terms, rolls: [Roll]) -> Bool {
  (some(project), some(share)) = (terms.project, terms.share) else return true
  collected = rolls.sum(roll => projects.collected_from(roll, project))
  amount.units * 1_000_000 <= collected.units * share.units
}

pub proof fn earnings_are_collected(payees: [Agreement], district: District, rolls: [Roll]) {
  require every payee in payees { has_earned_from_rolls(payee, district, rolls) }
  claim every payee in payees {
    (payee.room() else 0) < 0 or is_from_own_tax(payee.paid, payee.terms, rolls)
  } by {
    own_earnings_are_collected(payee, district, rolls)
  }
}

proof fn own_earnings_are_collected(payee: Agreement, district: District, rolls: [Roll]) {
  require has_earned_from_rolls(payee, district, rolls)
  claim (payee.room() else 0) < 0 or is_from_own_tax(payee.paid, payee.terms, rolls)

  if payee.terms.project is some(project) and payee.earnings is some(earnings) {
    prove every roll in rolls {
      0 <= projects.revenue_of(roll, project) <= projects.collected_from(roll, project)
    } by {
      projects.revenue_is_collected(roll, project)
    }

    counted = rolls[earnings.since - district.first_year()..]
    prove 0
      <= counted.sum(roll => projects.revenue_of(roll, project))
      <= counted.sum(roll => projects.collected_from(roll, project))
      <= rolls.sum(roll => projects.collected_from(roll, project))
  }
}
