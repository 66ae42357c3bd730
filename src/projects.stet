// Projects: groups of parcels whose tax on growth an agreement may be promised a share of.
import csv
import ./money { Amount, Money, SignedAmount }
import ./names { Name }
import ./parcels { Change, Parcels }
import ./roll { Roll }
import ./tax { Account, Formula }

pub data Listing { project: Name, parcel: Name }
pub Listing is csv.Csv

pub data Taken { parcel: Name, project: Name }

pub Taken is Shown {
  fn text(self) -> Text { "parcel {@parcel} is already in project {@project}" }
}

// The project of each parcel that has one.
pub type Members = Map<Name, Name>

pub fn members_on(roll: Roll) -> Members {
  claim every id: Name { result.get(id) == roll.project_of(id) }

  var members = Members()
  for id, account in roll.accounts {
    if account.project is some(project) { members[id] = project }
  }

  members
}

// The new lots all join the project of the first retired parcel that has one.
pub fn follow(edit members: Members, change: Change) {
  spec donor = change.retired.find_where(id => (old members).has(id))
  claim every id: Name {
    members.get(id)
      == if donor is some(at) and change.created.any(lot => lot.id == id) {
        (old members).get(change.retired[at])
      } else if change.retired.has(id) {
        none
      } else {
        (old members).get(id)
      }
  }

  inherited = change.retired.first_where(id => members.has(id)).map(id => members[id])
  for id in change.retired { _ = members.swap_remove(id) }

  project = inherited else return
  for lot in change.created { members[lot.id] = project }
}

// Listing a parcel again in its own project does nothing.
pub fn enroll(edit members: Members, district: Parcels, listing: Listing) {
  claim if succeeds {
    district.bases.has(listing.parcel) and members.get(listing.parcel) == listing.project
  }

  // It moves no parcel out of a project, and adds no other.
  claim every id: Name {
    if (old members).has(id) or id != listing.parcel { members.get(id) == (old members).get(id) }
  }

  Listing { project, parcel } = listing
  if not district.bases.has(parcel) { fail parcels.Refusal.unknown(parcel) }
  names.check_new(project)
  if members.get(parcel) is some(current) and current != project {
    fail Taken { parcel, project: current }
  }

  members[parcel] = project
}

// One tax year's revenue, for each project that had parcels in it.
pub type Revenues = Map<Name, Amount>

spec fn growth_tax_of(project: Name, formula: Formula, accounts: [Account]) -> Money {
  accounts.sum(each => if each.project == project { formula.growth_tax(each) } else { 0 })
}

// The captured levies' part of its own parcels' tax on growth, rounded down and never below zero.
pub spec fn revenue_of(roll: Roll, project: Name) -> Money {
  if roll.formula.mills == 0 { return 0 }
  growth = max(growth_tax_of(project, roll.formula, roll.accounts.values()), 0)
  Money.units(growth.units * roll.captured_mills.units / roll.formula.mills.units)
}

pub spec fn collected_from(roll: Roll, project: Name) -> Money {
  roll.accounts.values()
    .sum(each => if each.project == project { roll.formula.collected(each) } else { 0 })
}

pub proof fn revenue_is_collected(roll: Roll, project: Name) {
  claim 0 <= revenue_of(roll, project) <= collected_from(roll, project)

  prove growth_tax_of(project, roll.formula, roll.accounts.values())
    <= collected_from(roll, project)
}

pub spec fn are_revenues_on(years: [Revenues], rolls: [Roll]) -> Bool {
  years.size == rolls.size and every at, roll in rolls {
    every project: Name { (years[at].get(project) else 0) == revenue_of(roll, project) }
  }
}

pub fn revenues_on(roll: Roll) -> Revenues {
  claim if succeeds {
    every project: Name { (result.get(project) else 0) == revenue_of(roll, project) }
  }

  var growth_taxes = Map<Name, List<SignedAmount>>()
  for _, account in roll.accounts {
    invariant every name: Name {
      (growth_taxes.get(name)?.sum() else 0)
          + growth_tax_of(name, roll.formula, _rest.entry_list().map(entry => entry.value))
        == growth_tax_of(name, roll.formula, roll.accounts.values())
    }

    project = account.project else continue
    growth_taxes.get_or_insert(project, []).push(roll.formula.growth_tax(account))
  }

  var revenues = Revenues()
  for project, taxes in growth_taxes { revenues[project] = roll.revenue_from(money.net(taxes)) }

  revenues
}

pub fn revenue(years: [Revenues], project: Name) -> Amount {
  claim if succeeds {
    result == years.sum(revenues => revenues.get(project) else 0)
  }

  money.total(years.map(revenues => revenues.get(project) else 0))
}

// Every project that was ever listed, since each has a parcel in the year of its listing.
pub fn listed(years: [Revenues]) -> Set<Name> {
  Set.of(years.flat_map(revenues => revenues.keys()))
}

// A project's revenue. `closed_years` is this run's change in that of its earlier tax years.
pub data Summary { project: Name, tax_growth: Amount, closed_years: SignedAmount, to_date: Amount }

// Compares the closed years as the run found them with all the years as they are now.
pub fn summaries(opening: [Revenues], years: [Revenues]) -> List<Summary> {
  require years.size == opening.size + 1

  listed(years).keys().sorted().map(project => Summary {
    project,
    tax_growth: revenue(years[opening.size..], project),
    closed_years: revenue(years[..opening.size], project) - revenue(opening, project),
    to_date: revenue(years, project),
  })
}
