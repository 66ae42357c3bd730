// Works out which project each parcel is in for the year that's being closed.
import ./names { Name }
import ./parcels { Parcels }
import ./projects { Members }
import ./records { Records }
import ./roll { Roll, same_but_for_payments }

// Carries the last closed year's projects through this year's changes, and then adds its listings.
pub fn next_members(closed: [Roll], parcels: Parcels, records: Records) -> Members {
  claim if succeeds {
    every row in records.projects {
      parcels.bases.has(row.value.parcel) and result.get(row.value.parcel) == row.value.project
    }
  }

  claim if succeeds {
    every id: Name {
      if is_untouched(id, records) { result.get(id) == closed.last()?.project_of(id) }
    }
  }

  var members = if closed.last() is some(roll) { projects.members_on(roll) } else { Members() }
  for row in records.changes { projects.follow(edit members, row.value) }
  for row in records.projects {
    projects.enroll(edit members, parcels, row.value) catch e { fail row.mistake("{e}") }
  }

  members
}

// The roll has the year's listings, and a parcel that nothing names is where it was last year.
pub spec fn has_projects(roll: Roll, closed: [Roll], records: Records) -> Bool {
  (every row in records.projects { roll.project_of(row.value.parcel) == row.value.project })
    and every id, account in roll.accounts {
      if is_untouched(id, records) { account.project == closed.last()?.project_of(id) }
    }
}

spec fn is_untouched(id: Name, records: Records) -> Bool {
  not records.changes.any(row => row.value.names(id))
    and not records.projects.any(row => row.value.parcel == id)
}

// The roll gets its projects before its payments, and posting those changes none of them.
pub proof fn payments_keep_projects(before: Roll, after: Roll, closed: [Roll], records: Records) {
  require has_projects(before, closed, records), same_but_for_payments(before, after)
  claim has_projects(after, closed, records)
}
