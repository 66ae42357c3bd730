import ./parcels { NewLot }

// A is in the project inn, B is in mill, and no other parcel is in any.
fn after(changes: [Change]) -> Text {
  var members: Members = Map.of_pairs([("A", "inn"), ("B", "mill")])
  for change in changes { follow(edit members, change) }
  members.map((id, project) => "{id}={project}").sorted().join(" ")
}

fn replat(retired: List<Name>, lots: [Name]) -> Change {
  Change { name: "plat", retired, created: lots.map(id => NewLot { id, weight: 1 }) }
}

test "new lots join the project of the first retired parcel that has one" {
  expect after([replat(["A"], ["X", "Y"])]) == "B=mill X=inn Y=inn"
  expect after([replat(["C", "B", "A"], ["X", "Y"])]) == "X=mill Y=mill"
  expect after([replat(["C"], ["X"])]) == "A=inn B=mill"
}

test "a project follows the land, and not an id that's used again" {
  expect after([replat(["B", "A"], ["A"])]) == "A=mill"
  expect after([replat(["A"], ["X"]), replat(["C"], ["A"]), replat(["X"], ["C"])]) == "B=mill C=inn"
}
