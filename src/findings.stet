// Runs the trial lookups on both sides, and groups the changed answers by their cause.
part proofs/findings

import ./causes { Side }
import ./lookups { Answer, Ending, look_up }
import ./mail
import ./moves { Moves, Plan }
import ./names { Name }
import ./records { Kind }
import ./trials { Trials }
import ./zones { RecordKey, Zone }

// The worst comes first.
pub table Severity | heading: Str {
  lost_mail        | "Lost mail delivery"
  changed_mail     | "Other changes to mail"
  lost_answer      | "Lost answers"
  changed_answer   | "Changed answers"
  new_answer       | "New answers"
}

// A lookup whose answers differ.
pub data Change {
  name: Name,
  kind: Kind,
  before: Ending,
  after: Ending,
  severity: Severity,
  cause: RecordKey,
  lost_mail: List<Name>,  // the names whose mail this change stops
}

// The changes that one record caused, with the worst first.
pub data Finding { changes: List<Change> } where changes.size > 0

pub fn Finding.cause(self) -> read RecordKey { @changes[0].cause }
pub fn Finding.severity(self) -> Severity { @changes[0].severity }

// `intended_count` is how many lookups changed just as the table of moves says.
pub data Outcome { findings: List<Finding>, intended_count: Int }

// The change shows what each side answers to its lookup, and the two answers differ.
pub spec fn is_real(change: Change, before: Zone, after: Zone) -> Bool {
  opaque
  change.before.answer == look_up(before, change.name, change.kind).answer
    and change.after.answer == look_up(after, change.name, change.kind).answer
    and change.before.answer != change.after.answer
}

// No finding holds a change that's worse than what it, or one before it, is listed under.
pub spec fn is_worst_first(found: [Finding]) -> Bool {
  every at, finding in found {
    every earlier in found[..at + 1] {
      every change in finding.changes { Int(earlier.severity()) <= Int(change.severity) }
    }
  }
}

spec fn is_unexplained(before: Zone, after: Zone, planned: Moves, name: Name, kind: Kind) -> Bool {
  was = look_up(before, name, kind)
  now = look_up(after, name, kind)
  was.answer != now.answer and not planned.rule_for_explain(before, after, kind, was, now)
}

pub spec fn shows(changes: [Change], name: Name, kind: Kind) -> Bool {
  any change in changes { change.name == name and change.kind == kind }
}

// No trial whose answers differ is left out, unless a move explains it.
pub spec fn is_complete(
  found: [Finding],
  before: Zone,
  after: Zone,
  planned: Moves,
  tried: Trials,
) -> Bool {
  opaque
  every name in tried.names {
    every kind in tried.kinds {
      if is_unexplained(before, after, planned, name, kind) {
        any finding in found { shows(finding.changes, name, kind) }
      }
    }
  }
}

spec fn shows_loss(changes: [Change], recipient: Name) -> Bool {
  any change in changes {
    change.severity is :lost_mail and change.lost_mail.has(recipient)
  }
}

// A finding that's listed under lost mail says that this name's mail is lost.
spec fn reports_loss(found: [Finding], recipient: Name) -> Bool {
  opaque
  any finding in found {
    finding.severity() is :lost_mail and shows_loss(finding.changes, recipient)
  }
}

// If this name's mail is lost, that's reported.
pub spec fn reports_any_loss(
  found: [Finding],
  before: Zone,
  after: Zone,
  planned: Moves,
  name: Name,
) -> Bool {
  opaque
  not mail.loses_mail(before, after, planned, name) or reports_loss(found, name)
}

// If its mail had a server and now bounces, that's reported. No table of moves has a say in it.
pub spec fn reports_any_bounce(found: [Finding], before: Zone, after: Zone, name: Name) -> Bool {
  opaque
  not (mail.has_mail_server(before, name) and mail.bounces(after, name))
    or reports_loss(found, name)
}

pub fn find(before: Zone, after: Zone, planned: Moves, tried: Trials) -> Outcome {
  proved require every name: Name {
    if after.lists(name) { tried.names.has(name) }
  }

  proved require tried.kinds.has(:a), tried.kinds.has(:aaaa), tried.kinds.has(:mx)

  claim every finding in result.findings {
    every change in finding.changes { is_real(change, before, after) }
  }

  claim is_worst_first(result.findings)
  claim is_complete(result.findings, before, after, planned, tried)
  claim every name in tried.names {
    reports_any_loss(result.findings, before, after, planned, name)
      and reports_any_bounce(result.findings, before, after, name)
  }

  plan = Plan(planned, before, after)
  survey = mail.survey(plan, tried.names)
  judge = Judge { before: Side(before), after: Side(after), plan, survey }
  (changes, intended_count) = judge.try_all(tried)
  spec ungrouped = changes
  found = group(changes)
  prove every name in tried.names {
    reports_any_loss(found, before, after, planned, name)
      and reports_any_bounce(found, before, after, name)
  } by {
    loss_is_reported(judge, tried, ungrouped, found, name)
  }

  Outcome { findings: found, intended_count }
}

type Judge { before: Side, after: Side, plan: Plan, survey: mail.Survey }
  claim identical(@plan.before, @before.zone) and identical(@plan.after, @after.zone)

type Verdict = same | intended | changed(Change)

// The changes have this lookup if they should, with all the mail that it loses.
spec fn Judge.has_dealt_with(self, changes: [Change], name: Name, kind: Kind) -> Bool {
  differs = look_up(@before.zone, name, kind).answer != look_up(@after.zone, name, kind).answer
  (shows(changes, name, kind)
      or not is_unexplained(@before.zone, @after.zone, @plan.moves, name, kind))
    and every recipient: Name {
      if differs and @survey.blames((name, kind), recipient) { shows_loss(changes, recipient) }
    }
}

// Returns the changes, and how many more were intended.
fn Judge.try_all(self, tried: Trials) -> (List<Change>, Int) {
  claim every change in result.0 { is_real(change, @before.zone, @after.zone) }
  claim every name in tried.names {
    every kind in tried.kinds { @has_dealt_with(result.0, name, kind) }
  }

  var changes = List<Change>(), intended_count = 0
  for names_done, name in tried.names {
    invariant every done in tried.names[..names_done] {
      every kind in tried.kinds { @has_dealt_with(changes, done, kind) }
    }

    for kinds_done, kind in tried.kinds {
      // Changes are only added, so a lookup that has been dealt with stays so.
      invariant every done in tried.kinds[..kinds_done] { @has_dealt_with(changes, name, done) }

      match take @try_lookup(name, kind) {
        :same => {}
        :intended => intended_count += 1
        :changed(change) => changes.push(change)
      }
    }
  }

  (changes, intended_count)
}

fn Judge.try_lookup(self, name: Name, kind: Kind) -> Verdict {
  claim if result is :changed(change) {
    change.name == name and change.kind == kind and is_real(change, @before.zone, @after.zone)
  }

  // A lookup whose answers differ is left out only if a move explains it, and it loses no mail.
  spec old_lookup = look_up(@before.zone, name, kind)
  spec new_lookup = look_up(@after.zone, name, kind)
  claim (result is :same) == (old_lookup.answer == new_lookup.answer)
  claim if result is :intended {
    @plan.moves.rule_for_explain(@before.zone, @after.zone, kind, old_lookup, new_lookup)
  }

  claim every recipient: Name {
    if @survey.blames((name, kind), recipient) and result is not :same {
      result is :changed(change)
        and change.severity is :lost_mail
        and change.lost_mail.has(recipient)
    }
  }

  was = look_up(@before.zone, name, kind)
  now = look_up(@after.zone, name, kind)
  if was.answer == now.answer { return :same }

  lost_mail: List<Name> = @survey.losses.get((name, kind)) else []
  if lost_mail.is_empty() and @plan.explain(kind, was, now) { return :intended }

  severity: Severity = if not lost_mail.is_empty() {
    :lost_mail
  } else if @survey.concerns_mail(name, kind, was.answer, now.answer) {
    :changed_mail
  } else {
    rate(was.answer, now.answer)
  }

  cause = causes.blame(@before, @after, causes.parting_name(was, now), kind)
  :changed(Change {
    name,
    kind,
    before: was.ending(),
    after: now.ending(),
    severity,
    cause,
    lost_mail,
  })
}

fn rate(before: Answer, after: Answer) -> Severity {
  match (before.is_failure(), after.is_failure()) {
    (false, true) => :lost_answer
    (true, false) => :new_answer
    else => :changed_answer
  }
}

// The worst finding comes first, since each is placed where its worst change is met.
fn group(take changes: List<Change>) -> List<Finding> {
  claim every finding in result {
    every change in finding.changes {
      any given in old changes { identical(given, change) }
    }
  }

  claim every change in old changes {
    any finding in result { finding.changes.has(change) }
  }

  claim is_worst_first(result)

  changes.sort_by(change => Int(change.severity))
  var findings = List<Finding>(), positions = Map<RecordKey, Int>()
  for done, change in changes {
    invariant every _, at in positions { 0 <= at < findings.size }
    invariant every earlier in changes[..done] {
      positions.get(earlier.cause) is some(at) and findings[at].changes.has(earlier)
    }

    invariant every finding in findings {
      every later in changes[done..] { Int(finding.severity()) <= Int(later.severity) }
    }

    if positions.get(change.cause) is some(at) {
      findings[at].changes.push(change)
    } else {
      positions[change.cause] = findings.size
      findings.push(Finding { changes: [change] })
    }
  }

  findings
}
