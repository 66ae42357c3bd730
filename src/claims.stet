// Books a claim, unless its agreement has already counted it (rule 2 in NOTES.md).
part of agreements

pub fn add_claim(edit agreements: List<Agreement>, edit index: ReferenceIndex, approved: Claim) {
  proved require index.covers(agreements)
  claim index.covers(agreements)
  claim continues(old agreements, agreements) and agreements.size == old agreements.size
  claim total_paid(agreements) == total_paid(old agreements)
  claim if succeeds {
    any each in agreements { each.terms.id == approved.agreement }
  }

  claim adds_no_padded_name(old agreements, agreements)

  // It adds to what that agreement has claimed, and changes no other figure.
  claim every at, before in old agreements { agreements[at].paid == before.paid }
  claim if succeeds and has_distinct_ids(old agreements) {
    every at, before in old agreements {
      added = if before.terms.id == approved.agreement { approved.amount } else { 0 }
      agreements[at].claimed == before.claimed + added
    }
  }

  // It wasn't counted before, in any capitals, and now it is.
  claim if succeeds {
    not has_counted_alike(old agreements, approved) and has_counted(agreements, approved)
  }

  Claim { agreement: id, reference, amount } = approved
  edit agreement = agreements.first_where(each => each.terms.id == id) else fail Refusal.unknown(id)

  // A row with several mistakes is refused for the first of these, so its capitals come last.
  if agreement.references.has(reference) { fail Refusal.repeated(reference) }
  names.check_new(reference)
  if agreement.claimed + amount < agreement.paid { fail Refusal.withdraws_paid(id) }
  claimed = Amount.of(agreement.claimed + amount) else fail TooLarge {}
  key = key_of(id, reference)
  if index.as_written.get(key) is some(earlier) { fail Refusal.respelled_claim(reference, earlier) }

  agreement.claimed = claimed
  agreement.references.add(reference)
  index.as_written[key] = reference
}

pub spec fn has_counted(agreements: [Agreement], approved: Claim) -> Bool {
  any each in agreements {
    each.terms.id == approved.agreement and each.references.has(approved.reference)
  }
}

pub spec fn has_counted_alike(agreements: [Agreement], approved: Claim) -> Bool {
  any each in agreements {
    each.terms.id == approved.agreement and any reference: Name {
      each.references.has(reference) and are_alike(reference, approved.reference)
    }
  }
}

// Finds a reference whatever its capitals, without searching all of an agreement's others. It isn't
// saved. Each run builds it from `Agreement.references`, which has them as they were written.
pub type ReferenceIndex { as_written: Map<ReferenceKey, Name> }

// The agreement's id, and the reference in lower case.
type ReferenceKey = (Name, Text)

fn key_of(agreement: Name, reference: Name) -> ReferenceKey { (agreement, reference.lower_ascii()) }

pub spec fn ReferenceIndex.covers(self, agreements: [Agreement]) -> Bool {
  every each in agreements {
    every reference: Name {
      if each.references.has(reference) {
        @as_written.has((each.terms.id, reference.lower_ascii()))
      }
    }
  }
}

pub fn ReferenceIndex.of(agreements: [Agreement]) -> ReferenceIndex {
  claim result.covers(agreements)

  var index = ReferenceIndex { as_written: Map() }
  for done, each in agreements {
    invariant index.covers(agreements[..done])

    for reference in each.references {
      index.as_written[key_of(each.terms.id, reference)] = reference
    }
  }

  index
}
