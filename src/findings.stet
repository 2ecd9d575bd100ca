// Runs the trial lookups on both sides, and groups the changed answers by their cause.
import ./causes { Side }
import ./lookups { Answer, Ending, look_up }
import ./mail
import ./moves { Moves }
import ./names { Name }
import ./records { Kind }
import ./trials { Trials }
import ./zones { RecordKey, Zone }

// The worst comes first.
pub table Severity | heading: Str {
  lost_mail        | "Lost mail delivery"
  changed_mail     | "Other changes to mail"
  lost_answer      | "Lost answers"
  changed_answer   | "Changed answers"
  new_answer       | "New answers"
}

// A lookup whose answers differ.
pub data Change {
  name: Name,
  kind: Kind,
  before: Ending,
  after: Ending,
  severity: Severity,
  cause: RecordKey,
  lost_mail: List<Name>,  // the names whose mail this change stops
}

// The changes that one record caused, with the worst first.
pub data Finding { changes: List<Change> } where changes.size > 0

pub fn Finding.cause(self) -> read RecordKey { @changes[0].cause }
pub fn Finding.severity(self) -> Severity { @changes[0].severity }

// `intended_count` is how many lookups changed just as the table of moves says.
pub data Outcome { findings: List<Finding>, intended_count: Int }

// The change shows what each side answers to its lookup, and the two answers differ.
pub spec fn is_real(change: Change, before: Zone, after: Zone) -> Bool {
  opaque
  change.before.answer == look_up(before, change.name, change.kind).answer
    and change.after.answer == look_up(after, change.name, change.kind).answer
    and change.before.answer != change.after.answer
}

// No finding holds a change that's worse than what it, or one before it, is listed under.
pub spec fn is_worst_first(found: [Finding]) -> Bool {
  every at, finding in found {
    every earlier in found[..at + 1] {
      every change in finding.changes { Int(earlier.severity()) <= Int(change.severity) }
    }
  }
}

spec fn is_unexplained(before: Zone, after: Zone, planned: Moves, name: Name, kind: Kind) -> Bool {
  was = look_up(before, name, kind)
  now = look_up(after, name, kind)
  was.answer != now.answer and not planned.account_for(was, now)
}

spec fn shows(changes: [Change], name: Name, kind: Kind) -> Bool {
  any change in changes { change.name == name and change.kind == kind }
}

pub fn find(before: Zone, after: Zone, planned: Moves, tried: Trials) -> Outcome {
  claim every finding in result.findings {
    every change in finding.changes { is_real(change, before, after) }
  }

  claim is_worst_first(result.findings)

  // No trial whose answers differ is left out, unless a move explains it.
  claim every name in tried.names {
    every kind in tried.kinds {
      if is_unexplained(before, after, planned, name, kind) {
        any finding in result.findings { shows(finding.changes, name, kind) }
      }
    }
  }

  survey = mail.survey(before, after, planned, tried.names)
  judge = Judge { before: Side(before), after: Side(after), planned, survey }
  var changes = List<Change>(), intended_count = 0
  for names_done, name in tried.names {
    invariant every change in changes { is_real(change, before, after) }
    invariant every done in tried.names[..names_done] {
      every kind in tried.kinds {
        if is_unexplained(before, after, planned, done, kind) { shows(changes, done, kind) }
      }
    }

    spec earlier = changes
    for kinds_done, kind in tried.kinds {
      invariant every change in earlier { changes.has(change) }
      invariant every done in tried.kinds[..kinds_done] {
        if is_unexplained(before, after, planned, name, done) { shows(changes, name, done) }
      }

      match take judge.try_lookup(name, kind) {
        :same => {}
        :intended => intended_count += 1
        :changed(change) => changes.push(change)
      }
    }
  }

  Outcome { findings: group(changes), intended_count }
}

type Judge { before: Side, after: Side, planned: read Moves, survey: mail.Survey }
type Verdict = same | intended | changed(Change)

fn Judge.try_lookup(self, name: Name, kind: Kind) -> Verdict {
  claim if result is :changed(change) {
    change.name == name and change.kind == kind and is_real(change, @before.zone, @after.zone)
  }

  // A lookup whose answers differ is left out only if a move explains it, and it loses no mail.
  spec old_lookup = look_up(@before.zone, name, kind)
  spec new_lookup = look_up(@after.zone, name, kind)
  claim (result is :same) == (old_lookup.answer == new_lookup.answer)
  claim if result is :intended { @planned.account_for(old_lookup, new_lookup) }
  claim if @survey.losses.get((name, kind)) is some(lost) and not lost.is_empty() {
    result is :same or (result is :changed(change) and change.severity is :lost_mail)
  }

  was = look_up(@before.zone, name, kind)
  now = look_up(@after.zone, name, kind)
  if was.answer == now.answer { return :same }

  lost_mail: List<Name> = @survey.losses.get((name, kind)) else []
  if lost_mail.is_empty() and @planned.explain(was, now) { return :intended }

  severity: Severity = if not lost_mail.is_empty() {
    :lost_mail
  } else if @survey.concerns_mail(name, kind, was.answer, now.answer) {
    :changed_mail
  } else {
    rate(was.answer, now.answer)
  }

  cause = causes.blame(@before, @after, causes.parting_name(was, now), kind)
  :changed(Change {
    name,
    kind,
    before: was.ending(),
    after: now.ending(),
    severity,
    cause,
    lost_mail,
  })
}

fn rate(before: Answer, after: Answer) -> Severity {
  match (before.is_failure(), after.is_failure()) {
    (false, true) => :lost_answer
    (true, false) => :new_answer
    else => :changed_answer
  }
}

// The worst finding comes first, since each is placed where its worst change is met.
fn group(take changes: List<Change>) -> List<Finding> {
  claim every finding in result {
    every change in finding.changes {
      any given in old changes { identical(given, change) }
    }
  }

  claim every change in old changes {
    any finding in result { finding.changes.has(change) }
  }

  claim is_worst_first(result)

  changes.sort_by(change => Int(change.severity))
  var findings = List<Finding>(), positions = Map<RecordKey, Int>()
  for done, change in changes {
    invariant every _, at in positions { 0 <= at < findings.size }
    invariant every earlier in changes[..done] {
      positions.get(earlier.cause) is some(at) and findings[at].changes.has(earlier)
    }

    invariant every finding in findings {
      every later in changes[done..] { Int(finding.severity()) <= Int(later.severity) }
    }

    if positions.get(change.cause) is some(at) {
      findings[at].changes.push(change)
    } else {
      positions[change.cause] = findings.size
      findings.push(Finding { changes: [change] })
    }
  }

  findings
}
