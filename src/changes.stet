// Applies a year's splits and mergers to the district's parcels.
import ./names { Name }
import ./parcels { Change, Parcels, Transfer, base_after }
import ./records { Row }

pub fn after_changes(take parcels: Parcels, rows: [Row<Change>]) -> (Parcels, List<Transfer>) {
  claim if succeeds {
    result.0.total == old parcels.total and lists_transfers(result.1, rows)
  }

  claim if succeeds { follows_transfers(old parcels, result.0, result.1) }
  claim if succeeds { keeps_other_bases(old parcels, result.0, rows) }

  var transfers = List<Transfer>()
  for row in rows {
    (changed, transfer) = parcels.after(row.value) catch e { fail row.mistake("{e}") }
    parcels = changed
    transfers.push(transfer)
  }

  (parcels, transfers)
}

// Each change has its own transfer, in order.
pub spec fn lists_transfers(transfers: [Transfer], rows: [Row<Change>]) -> Bool {
  transfers.size == rows.size and every at, row in rows { transfers[at].carries_out(row.value) }
}

// Each transfer takes the bases that its parcels had by then, and the district has what they leave.
pub spec fn follows_transfers(before: Parcels, after: Parcels, transfers: [Transfer]) -> Bool {
  (every id: Name { after.bases.get(id) == base_after(before, transfers, id) })
    and every at, transfer in transfers {
      every parcel in transfer.from {
        base_after(before, transfers[..at], parcel.id) == parcel.base
      }
    }
}

pub spec fn keeps_other_bases(before: Parcels, after: Parcels, rows: [Row<Change>]) -> Bool {
  every id: Name {
    rows.any(row => row.value.names(id)) or after.bases.get(id) == before.bases.get(id)
  }
}
