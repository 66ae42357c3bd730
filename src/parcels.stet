// The district's parcels as they are today, each with its frozen starting value: its base.
import csv
import json { Json }
import ./money { Amount }
import ./names { Name }

// Any measure that a base can be divided by, such as acres.
pub type Weight = Decimal(6) where it >= 0

pub data Parcel { id: Name, base: Amount }
pub Parcel is csv.Csv { id as "parcel" }

pub data NewLot { id: Name, weight: Weight }

// A split, a merger or a replat: the retired parcels' bases are pooled and divided among the lots.
pub data Change { name: Name, retired: List<Name>, created: List<NewLot> }

// Where a change took base value from, and where it went.
pub data Transfer { change: Name, from: List<Parcel>, to: List<Parcel> }

pub spec fn Change.names(self, id: Name) -> Bool {
  @retired.has(id) or @created.any(lot => lot.id == id)
}

// It lists the change's parcels, and the new lots have just what the retired ones had.
pub spec fn Transfer.carries_out(self, change: Change) -> Bool {
  @change == change.name
    and @from.map(parcel => parcel.id) == change.retired
    and @to.map(parcel => parcel.id) == change.created.map(lot => lot.id)
    and @to.sum(parcel => parcel.base) == @from.sum(parcel => parcel.base)
    and follows_weights(@to, change.created)
}

// A parcel's base after these transfers in turn, or none if it isn't in the district then.
pub spec fn base_after(start: Parcels, transfers: [Transfer], id: Name) -> Amount? {
  last = transfers.last() else return start.bases.get(id)
  last.leaves(id, base_after(start, transfers[..transfers.size - 1], id))
}

spec fn Transfer.leaves(self, id: Name, base: Amount?) -> Amount? {
  if @to.find_where(lot => lot.id == id) is some(at) { return @to[at].base }
  if @from.any(parcel => parcel.id == id) { none } else { base }
}

// Each lot's base is within a cent of its exact proportion.
spec fn follows_weights(created: [Parcel], lots: [NewLot]) -> Bool {
  pool = created.sum(parcel => parcel.base).units
  whole = lots.sum(lot => lot.weight.units)
  created.size == lots.size and every at, lot in lots {
    (created[at].base.units * whole - pool * lot.weight.units).abs() < whole
  }
}

pub type Refusal = unknown(Name) | exists(Name) | retires_nothing | creates_nothing

pub Refusal is Shown {
  fn text(self) -> Text {
    match self {
      :unknown(id) => "parcel {id} isn't in the district"
      :exists(id) => "parcel {id} is already in the district"
      :retires_nothing => "a change has to retire a parcel"
      :creates_nothing => "a change has to create a parcel whose weight is above 0"
    }
  }
}

pub type Parcels { pub readonly bases: Map<Name, Amount>, pub readonly total: Amount }
  claim @total == @bases.values().sum()

pub Parcels is Json

pub fn Parcels.new() -> Parcels { Parcels { bases: Map(), total: 0 } }

// Adds one of the parcels that the district starts with.
pub fn Parcels.freeze(edit self, parcel: Parcel) {
  if @bases.has(parcel.id) { fail Refusal.exists(parcel.id) }
  names.check_new(parcel.id)
  @total = money.total([@total, parcel.base])
  @bases[parcel.id] = parcel.base
}

// Returns the parcels after the change. A new lot may keep the id of a parcel that it replaces.
pub fn Parcels.after(take self, change: Change) -> (Parcels, Transfer) {
  claim if succeeds { result.0.total == old @total }
  claim every id: Name {
    if succeeds and not change.names(id) { result.0.bases.get(id) == (old @bases).get(id) }
  }

  claim if succeeds { result.1.carries_out(change) }
  claim if succeeds {
    has_all(old @bases, result.1.from) and has_all(result.0.bases, result.1.to)
  }

  claim if succeeds {
    every id: Name {
      result.0.bases.get(id) == result.1.leaves(id, (old @bases).get(id))
    }
  }

  for lot in change.created {
    if not @bases.has(lot.id) { names.check_new(lot.id) }
  }

  total = @total
  var bases = take @bases
  from = retire(edit bases, change.retired)
  to = create(edit bases, change.created, money.total(from.map(parcel => parcel.base)))
  (Parcels { bases, total }, Transfer { change: change.name, from, to })
}

spec fn has_all(bases: Map<Name, Amount>, parcels: [Parcel]) -> Bool {
  every parcel in parcels { bases.get(parcel.id) == parcel.base }
}

fn retire(edit bases: Map<Name, Amount>, ids: [Name]) -> List<Parcel> {
  claim if succeeds {
    result.map(parcel => parcel.id) == ids and has_all(old bases, result)
  }

  claim if succeeds {
    bases.values().sum() + result.sum(parcel => parcel.base) == (old bases).values().sum()
  }

  claim if succeeds {
    every id in ids { not bases.has(id) }
  }

  claim every id: Name { ids.has(id) or bases.get(id) == (old bases).get(id) }

  if ids.is_empty() { fail Refusal.retires_nothing }
  var retired = List<Parcel>()
  for id in ids {
    base = bases.swap_remove(id) else fail Refusal.unknown(id)
    retired.push(Parcel { id, base })
  }

  retired
}

fn create(edit bases: Map<Name, Amount>, lots: [NewLot], pool: Amount) -> List<Parcel> {
  claim if succeeds { bases.values().sum() == (old bases).values().sum() + pool }
  claim if succeeds { follows_weights(result, lots) }
  claim if succeeds {
    result.sum(parcel => parcel.base) == pool and has_all(bases, result)
  }

  claim if succeeds { result.map(parcel => parcel.id) == lots.map(lot => lot.id) }
  claim every id: Name {
    lots.any(lot => lot.id == id) or bases.get(id) == (old bases).get(id)
  }

  shares = money.divide(pool, lots.map(lot => lot.weight.units)) else fail Refusal.creates_nothing
  var created = List<Parcel>()
  for at, lot in lots {
    invariant bases.values().sum() == (old bases).values().sum() + shares[..at].sum()

    if bases.has(lot.id) { fail Refusal.exists(lot.id) }
    bases[lot.id] = shares[at]
    created.push(Parcel { id: lot.id, base: shares[at] })
  }

  created
}
