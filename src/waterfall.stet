// Divides money among requests in order of priority.
import ./money { Amount, Money }

// 1 is paid first.
pub type Priority = Int where it >= 1

pub data Request { priority: Priority, amount: Amount }

// Returns what each request gets. Those at the priority where the money runs out share what's left
// in proportion to their amounts.
pub fn allocate(available: Amount, requests: [Request]) -> List<Amount> {
  claim fails == (requests.sum(request => request.amount) > money.largest)
  claim if succeeds { result.size == requests.size }
  claim if succeeds {
    result.sum() == min(available, requests.sum(request => request.amount))
  }

  claim if succeeds {
    every at, request in requests { result[at] <= request.amount }
  }

  claim if succeeds {
    every first in 0..requests.size {
      every second in 0..requests.size {
        if requests[first].priority < requests[second].priority and result[second] > 0 {
          result[first] == requests[first].amount
        }
      }
    }
  }

  claim if succeeds {
    every first, one in requests {
      every second, other in requests {
        if one.priority == other.priority {
          is_in_proportion(result[first], one.amount, result[second], other.amount)
        }
      }
    }
  }

  amounts = requests.map(request => request.amount)
  if money.total(amounts) <= available { return amounts }

  covered = last_covered(available, requests)
  left = Amount(available - total_through(covered, requests))
  shares = prorate(left, requests.map(request => if request.priority == covered + 1 {
    request.amount
  } else {
    0
  }))

  var payments = List<Amount>()
  for at, request in requests {
    invariant payments.sum() == asked_through(covered, requests[..at]) + shares[..at].sum()

    payments.push(if request.priority <= covered { request.amount } else { shares[at] })
  }

  payments
}

// But for a cent each way, one has no greater part of its request than the other has.
pub spec fn is_in_proportion(
  got: Money,
  asked: Money,
  other_got: Money,
  other_asked: Money,
) -> Bool {
  (got.units - 1) * other_asked.units <= (other_got.units + 1) * asked.units
}

fn prorate(left: Amount, amounts: [Amount]) -> List<Amount> {
  proved require left < amounts.sum()
  claim result.size == amounts.size and result.sum() == left
  claim every at, amount in amounts { result[at] <= amount }
  claim every first, one in amounts {
    every second, other in amounts { is_in_proportion(result[first], one, result[second], other) }
  }

  money.divide(left, amounts.map(amount => amount.units)) else panic("some amount is above 0")
}

// Bisects for the last priority that can be paid in full, which is 0 if none can.
fn last_covered(available: Amount, requests: [Request]) -> Int {
  proved require available < requests.sum(request => request.amount) <= money.largest
  claim succeeds and 0 <= result < Int.max_value()
  claim succeeds
    and asked_through(result, requests) <= available < asked_through(result + 1, requests)

  var covered = 0, short = Int.max_value()
  while short - covered > 1 {
    invariant asked_through(covered, requests) <= available < asked_through(short, requests)

    middle = covered + (short - covered) / 2
    if total_through(middle, requests) <= available { covered = middle } else { short = middle }
  }

  covered
}

fn total_through(priority: Int, requests: [Request]) -> Amount {
  money.total(requests.map(request => if request.priority <= priority {
    request.amount
  } else {
    0
  }))
}

spec fn asked_through(priority: Int, requests: [Request]) -> Money {
  requests.sum(request => if request.priority <= priority { request.amount } else { 0 })
}
