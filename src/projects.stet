// Projects: groups of parcels whose tax on growth an agreement may be promised a share of.
import csv
import ./money { Amount, SignedAmount }
import ./names { Name }
import ./parcels { Change, Parcels }
import ./roll { Roll }

pub data Listing { project: Name, parcel: Name }
pub Listing is csv.Csv

pub data Taken { parcel: Name, project: Name }

pub Taken is Shown {
  fn text(self) -> Text { "parcel {@parcel} is already in project {@project}" }
}

// The project of each parcel that has one.
pub type Members = Map<Name, Name>

pub fn members_on(roll: Roll) -> Members {
  var members = Members()
  for id, account in roll.accounts {
    if account.project is some(project) { members[id] = project }
  }

  members
}

// The new lots all join the project of the first retired parcel that has one.
pub fn follow(edit members: Members, change: Change) {
  var inherited: Name? = none
  for id in change.retired {
    left = members.swap_remove(id)
    if inherited is none { inherited = left }
  }

  project = inherited else return
  for lot in change.created { members[lot.id] = project }
}

// Listing a parcel again in its own project does nothing.
pub fn enroll(edit members: Members, district: Parcels, listing: Listing) {
  Listing { project, parcel } = listing
  if not district.bases.has(parcel) { fail parcels.Refusal.unknown(parcel) }
  names.check_new(project)
  if members.get(parcel) is some(current) and current != project {
    fail Taken { parcel, project: current }
  }

  members[parcel] = project
}

// One tax year's revenue, for each project that had parcels in it.
pub type Revenues = Map<Name, Amount>

pub fn revenues_on(roll: Roll) -> Revenues {
  var growth_taxes = Map<Name, List<SignedAmount>>()
  for _, account in roll.accounts {
    project = account.project else continue
    growth_taxes.get_or_insert(project, []).push(roll.formula.growth_tax(account))
  }

  var revenues = Revenues()
  for project, taxes in growth_taxes { revenues[project] = roll.revenue_from(money.net(taxes)) }

  revenues
}

pub fn revenue(years: [Revenues], project: Name) -> Amount {
  money.total(years.map(revenues => revenues.get(project) else 0))
}

// Every project that was ever listed, since each has a parcel in the year of its listing.
pub fn listed(years: [Revenues]) -> Set<Name> {
  Set.of(years.flat_map(revenues => revenues.keys()))
}

// A project's revenue for the new tax year, this run's change in its earlier revenue, and all of
// it.
pub data Summary { project: Name, tax_growth: Amount, closed_years: SignedAmount, to_date: Amount }

// Compares the closed years as the run found them with all the years as they are now.
pub fn summaries(opening: [Revenues], years: [Revenues]) -> List<Summary> {
  require years.size == opening.size + 1

  listed(years).keys().sorted().map(project => Summary {
    project,
    tax_growth: revenue(years[opening.size..], project),
    closed_years: revenue(years[..opening.size], project) - revenue(opening, project),
    to_date: revenue(years, project),
  })
}
