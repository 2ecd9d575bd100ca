// The whole check, from two zones to all that the report says.
import ./accepting { meets_dead_end }
import ./dead_ends
import ./findings { Finding }
import ./lookups { is_reachable, look_up }
import ./loops { Loop }
import ./moves { Moves }
import ./names { Name }
import ./records { Kind, address_kinds }
import ./senders { Refusal }
import ./trials
import ./warnings
import ./zones { RecordKey, Zone }

pub data Check {
  before: Zone,
  after: Zone,
  trial_count: Int,
  intended_count: Int,
  findings: List<Finding>,  // those that weren't accepted
  accepted: List<Finding>,
  refusals: List<Refusal>,
  old_loops: List<Loop>,
  new_loops: List<Loop>,
  warnings: List<Text>,
}

pub fn run(
  take before: Zone,
  take after: Zone,
  planned: Moves,
  to_accept: Set<RecordKey>,
) -> Check {
  claim terminates

  spec reported = result.findings + result.accepted
  claim every finding in reported {
    every change in finding.changes { findings.is_real(change, old before, old after) }
  }

  claim findings.is_worst_first(result.findings), findings.is_worst_first(result.accepted)

  // Just the listed findings are accepted, apart from those that lose mail or meet a dead end.
  claim every finding in result.accepted {
    to_accept.has(finding.cause())
      and every change in finding.changes { change.severity is not :lost_mail }
      and not meets_dead_end(finding, old after)
  }

  claim every finding in result.findings {
    not to_accept.has(finding.cause())
      or finding.severity() is :lost_mail
      or meets_dead_end(finding, old after)
  }

  // The claims on `trials.choose` say what's among the trials.
  spec trial = trials.choose(old before, old after)
  claim findings.is_complete(reported, old before, old after, planned, trial)
  claim every name in trial.names {
    findings.reports_any_loss(result.findings, old before, old after, planned, name)
      and findings.reports_any_bounce(result.findings, old before, old after, name)
  }

  claim loops.are_all(result.old_loops, old before)
  claim loops.are_all(result.new_loops, old after)

  tried = trials.choose(before, after)
  outcome = findings.find(before, after, planned, tried)
  judged = accepting.set_aside(take outcome.findings, to_accept, after)
  old_loops = loops.find(before, tried.names)
  new_loops = loops.find(after, tried.names)
  proof loops.members_are_listed(before)
  proof loops.members_are_listed(after)
  refusals = senders.find(before, after, planned)
  warned = warnings.find(before, after, planned, judged.blocking_dead_ends)
  Check {
    before,
    after,
    trial_count: tried.count(),
    intended_count: outcome.intended_count,
    findings: take judged.remaining,
    accepted: take judged.accepted,
    refusals,
    old_loops,
    new_loops,
    warnings: warned,
  }
}

pub fn Check.passed(self) -> Bool {
  @findings.is_empty() and @refusals.is_empty() and @new_loops.is_empty()
}

// No list and no table passes an alias, MX, SRV or NS record whose host has lost its address.
pub proof fn passes_no_lost_host(
  before: Zone,
  after: Zone,
  planned: Moves,
  to_accept: Set<RecordKey>,
  host: Name,
) {
  require run(before, after, planned, to_accept) returns _, trials.choose(before, after) returns _
  require every kind in address_kinds {
    look_up(before, host, kind) returns _ and look_up(after, host, kind) returns _
  }

  require dead_ends.is_relied_on(after, host)
  require is_reachable(before, host), not is_reachable(after, host)

  claim not run(before, after, planned, to_accept).passed()

  check = run(before, after, planned, to_accept)
  if look_up(after, host, :a).answer is :alias_loop {
    loops.is_not_empty(check.new_loops, after, host, :a)
  } else if look_up(after, host, :aaaa).answer is :alias_loop {
    loops.is_not_empty(check.new_loops, after, host, :aaaa)
  } else {
    kind: Kind = if look_up(before, host, :a).answer is :nothing { :aaaa } else { :a }
    tried = trials.choose(before, after)
    reported = check.findings + check.accepted
    prove dead_ends.is_dead_end(after, host)
    findings.shows_lost_answer(reported, before, after, planned, tried, host, kind)
  }
}
