import ./district { Losses }
import ./parcels { NewLot }
import ./tax { Formula }

// A is in the project inn, B is in mill, and no other parcel is in any.
fn after(changes: [Change]) -> Text {
  var members: Members = Map.of_pairs([("A", "inn"), ("B", "mill")])
  for change in changes { follow(edit members, change) }
  members.map((id, project) => "{id}={project}").sorted().join(" ")
}

fn replat(retired: List<Name>, lots: [Name]) -> Change {
  Change { name: "plat", retired, created: lots.map(id => NewLot { id, weight: 1 }) }
}

test "new lots join the project of the first retired parcel that has one" {
  expect after([replat(["A"], ["X", "Y"])]) == "B=mill X=inn Y=inn"
  expect after([replat(["C", "B", "A"], ["X", "Y"])]) == "X=mill Y=mill"
  expect after([replat(["C"], ["X"])]) == "A=inn B=mill"
}

test "a project follows the land, and not an id that's used again" {
  expect after([replat(["B", "A"], ["A"])]) == "A=mill"
  expect after([replat(["A"], ["X"]), replat(["C"], ["A"]), replat(["X"], ["C"])]) == "B=mill C=inn"
}

// A third of 30 mills is captured. A's tax on growth is 1,200.02, and the others have each lost 90.
fn revenues(losses: Losses) -> Revenues {
  var roll = Roll.new(Formula { mills: 30, losses, partial_payments: :pro_rata }, 10)
  roll.assess("A", 10_000, 50_000.67, "mill")
  roll.assess("B", 10_000, 7000, "mill")
  roll.assess("C", 10_000, 7000, "inn")
  roll.assess("D", 10_000, 7000, none)
  roll.collect("A", 2000)
  revenues_on(roll)
}

test "a project bears only its own losses, and its revenue is rounded down and never negative" {
  expect revenues(:offset) == Map.of_pairs([("mill", 370), ("inn", 0)])
  expect revenues(:ignored) == Map.of_pairs([("mill", 400), ("inn", 0)])
}
