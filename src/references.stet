// Finds a claim that its agreement already has in other capitals, without searching all the others.
import ./agreements { Agreement, Claim }
import ./names { Name }

// The agreement's id, and the reference in lower case.
type Lookup = (Name, Text)

pub type References { as_written: Map<Lookup, Name> }

pub data Respelled { reference: Name, earlier: Name }

pub Respelled is Shown {
  fn text(self) -> Text {
    "claim {@reference} differs only in capitals from this agreement's {@earlier}"
  }
}

fn key_of(agreement: Name, reference: Name) -> Lookup { (agreement, reference.lower_ascii()) }

pub spec fn References.has(self, agreement: Name, reference: Name) -> Bool {
  @as_written.has((agreement, reference.lower_ascii()))
}

pub spec fn References.covers(self, payees: [Agreement]) -> Bool {
  every payee in payees {
    every reference: Name {
      if payee.references.has(reference) { @has(payee.terms.id, reference) }
    }
  }
}

pub fn References.of(payees: [Agreement]) -> References {
  claim result.covers(payees)

  var counted = References { as_written: Map() }
  for done, payee in payees {
    invariant counted.covers(payees[..done])

    for reference in payee.references {
      counted.as_written[key_of(payee.terms.id, reference)] = reference
    }
  }

  counted
}

pub fn References.add(edit self, approved: Claim) {
  Claim { agreement, reference, .. } = approved
  key = key_of(agreement, reference)
  if @as_written.get(key) is some(earlier) { fail Respelled { reference, earlier } }
  @as_written[key] = reference
}
