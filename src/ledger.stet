// All that's remembered from one yearly run to the next.
import json { Json }
import ./district { District }
import ./inputs { Mistake, Opening }
import ./parcels { Parcels }

pub type Ledger { pub readonly district: District, pub readonly parcels: Parcels }

pub Ledger is Json { is_saved = true }

pub fn Ledger.new(opening: Opening) -> Ledger {
  if opening.parcels.is_empty() {
    fail Mistake { input: :parcels, message: "there are no parcels" }
  }

  var frozen = Parcels.new()
  for row in opening.parcels {
    frozen.freeze(row.value) catch e { fail row.mistake("{e}") }
  }

  Ledger { district: opening.district, parcels: frozen }
}
