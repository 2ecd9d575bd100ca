// Decides which findings the accept list sets aside.
import ./dead_ends
import ./findings { Change, Finding }
import ./names { Name }
import ./zones { RecordKey, Zone }

pub data Outcome {
  remaining: List<Finding>,  // those that still count
  accepted: List<Finding> = [],
  blocking_dead_ends: Set<Name> = Set(),  // those that alone keep a finding from being accepted
}

pub spec fn meets_dead_end(finding: Finding, after: Zone) -> Bool {
  any change in finding.changes {
    change.kind is :a | :aaaa and dead_ends.is_dead_end(after, change.name)
  }
}

spec fn is_acceptable(finding: Finding, to_accept: Set<RecordKey>, after: Zone) -> Bool {
  to_accept.has(finding.cause())
    and finding.severity() is not :lost_mail
    and not meets_dead_end(finding, after)
}

// The findings keep their order, whether or not they're accepted.
pub fn set_aside(take found: List<Finding>, to_accept: Set<RecordKey>, after: Zone) -> Outcome {
  claim if to_accept.is_empty() {
    identical(result.remaining, old found) and result.accepted.is_empty()
  }

  claim identical(
    result.remaining,
    (old found).filter(finding => not is_acceptable(finding, to_accept, after)),
  )
  claim identical(
    result.accepted,
    (old found).filter(finding => is_acceptable(finding, to_accept, after)),
  )
  claim if findings.is_worst_first(old found) {
    findings.is_worst_first(result.remaining) and findings.is_worst_first(result.accepted)
  }

  // The search for dead ends looks up every host in the zone, and with no list it isn't needed.
  if to_accept.is_empty() { return Outcome { remaining: found } }

  all_dead_ends = dead_ends.find(after)
  proof filter_same(
    found,
    finding => accepts(to_accept, all_dead_ends, finding),
    finding => is_acceptable(finding, to_accept, after),
  )
  proof filter_same(
    found,
    finding => not accepts(to_accept, all_dead_ends, finding),
    finding => not is_acceptable(finding, to_accept, after),
  )
  accepted = found.filter(finding => accepts(to_accept, all_dead_ends, finding))
  found.retain(finding => not accepts(to_accept, all_dead_ends, finding))
  blocking_dead_ends = find_blocking(to_accept, all_dead_ends, found)
  Outcome { remaining: found, accepted, blocking_dead_ends }
}

// One list serves many domains, so a record that's safe to drop from most may carry one's mail.
fn covers(to_accept: Set<RecordKey>, finding: Finding) -> Bool {
  to_accept.has(finding.cause()) and finding.severity() is not :lost_mail
}

fn looks_up_dead_end(change: Change, all_dead_ends: Set<Name>) -> Bool {
  change.kind.is_address() and all_dead_ends.has(change.name)
}

fn accepts(to_accept: Set<RecordKey>, all_dead_ends: Set<Name>, finding: Finding) -> Bool {
  covers(to_accept, finding)
    and not finding.changes.any(change => looks_up_dead_end(change, all_dead_ends))
}

fn find_blocking(
  to_accept: Set<RecordKey>,
  all_dead_ends: Set<Name>,
  found: [Finding],
) -> Set<Name> {
  var blocking = Set<Name>()
  for finding in found {
    if not covers(to_accept, finding) { continue }

    for change in finding.changes {
      if looks_up_dead_end(change, all_dead_ends) { blocking.add(change.name) }
    }
  }

  blocking
}
