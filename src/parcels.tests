fn district() -> Parcels {
  var parcels = Parcels.new()
  parcels.freeze(Parcel { id: "A", base: 100 })
  parcels.freeze(Parcel { id: "B", base: 50.01 })
  parcels
}

fn change(retired: List<Name>, lots: [(Name, Weight)]) -> Change {
  Change { name: "plat", retired, created: lots.map(((id, weight)) => NewLot { id, weight }) }
}

fn after(change: Change) -> Text {
  (parcels, _) = district().after(change)
  parcels.bases.map((id, base) => "{id}={base}").sorted().join(" ")
}

test "a split gives its odd cent to the first of equal lots" {
  expect after(change(["A"], [("X", 1), ("Y", 1), ("Z", 1)])) == "B=50.01 X=33.34 Y=33.33 Z=33.33"
}

test "a merger adds the bases, and a replat divides their sum" {
  expect after(change(["A", "B"], [("X", 1)])) == "X=150.01"
  expect after(change(["A", "B"], [("X", 0.25), ("Y", 0.75)])) == "X=37.50 Y=112.51"
}

test "a lot may keep its parent's id, or have no weight" {
  expect after(change(["A"], [("A", 9), ("X", 1), ("Y", 0)])) == "A=90.00 B=50.01 X=10.00 Y=0.00"
}

test "a change that would lose or overwrite a base is refused" {
  expect after(change(["Q"], [("X", 1)])) fails Refusal.unknown("Q")
  expect after(change(["A", "A"], [("X", 1)])) fails Refusal.unknown("A")
  expect after(change(["A"], [("B", 1)])) fails Refusal.exists("B")
  expect after(change(["A"], [("X", 1), ("X", 1)])) fails Refusal.exists("X")
  expect after(change([], [("X", 1)])) fails Refusal.retires_nothing
  expect after(change(["A"], [])) fails Refusal.creates_nothing
  expect after(change(["A"], [("X", 0)])) fails Refusal.creates_nothing
}

test "any weights divide any base" (base: Amount, first: Weight, second: Weight) {
  var parcels = Parcels.new()
  parcels.freeze(Parcel { id: "A", base })
  (_, transfer) = parcels.after(change(["A"], [("X", first), ("Y", second), ("Z", 1)]))
  expect transfer.to.sum(parcel => parcel.base) == base
}
