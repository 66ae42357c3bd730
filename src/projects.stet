// Projects: groups of parcels whose tax on growth an agreement may be promised a share of.
import csv
import ./names { Name }
import ./parcels { Change, Parcels }
import ./roll { Roll }

pub data Listing { project: Name, parcel: Name }
pub Listing is csv.Csv

pub data Taken { parcel: Name, project: Name }

pub Taken is Shown {
  fn text(self) -> Text { "parcel {@parcel} is already in project {@project}" }
}

// The project of each parcel that has one.
pub type Members = Map<Name, Name>

pub fn members_on(roll: Roll) -> Members {
  var members = Members()
  for id, account in roll.accounts {
    if account.project is some(project) { members[id] = project }
  }

  members
}

// The new lots all join the project of the first retired parcel that has one.
pub fn follow(edit members: Members, change: Change) {
  var inherited: Name? = none
  for id in change.retired {
    left = members.swap_remove(id)
    if inherited is none { inherited = left }
  }

  project = inherited else return
  for lot in change.created { members[lot.id] = project }
}

// Listing a parcel again in its own project does nothing.
pub fn enroll(edit members: Members, district: Parcels, listing: Listing) {
  Listing { project, parcel } = listing
  if not district.bases.has(parcel) { fail parcels.Refusal.unknown(parcel) }
  names.check_new(project)
  if members.get(parcel) is some(current) and current != project {
    fail Taken { parcel, project: current }
  }

  members[parcel] = project
}
