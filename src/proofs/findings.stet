// Lemmas that carry a loss of mail from the survey to the findings.
part of findings

proof fn loss_is_reported(
  judge: Judge,
  tried: Trials,
  changes: [Change],
  found: [Finding],
  name: Name,
) {
  spec before = judge.before.zone
  spec after = judge.after.zone

  require tried.names.has(name), judge.survey.covers(before, after, judge.plan.moves, name)
  require every host: Name {
    if after.lists(host) { tried.names.has(host) }
  }

  require tried.kinds.has(:a), tried.kinds.has(:aaaa), tried.kinds.has(:mx)
  require every asked in tried.names {
    every kind in tried.kinds { judge.has_dealt_with(changes, asked, kind) }
  }

  require every change in changes {
    any finding in found { finding.changes.has(change) }
  }

  require is_worst_first(found)

  claim reports_any_loss(found, before, after, judge.plan.moves, name)
  claim reports_any_bounce(found, before, after, name)

  if mail.loses_mail(before, after, judge.plan.moves, name) {
    prove every lookup: (Name, Kind) {
      if judge.survey.blames(lookup, name) and mail.can_show(before, after, name, lookup) {
        shows_loss(changes, name)
      }
    } by {
      prove tried.names.has(lookup.0) and tried.kinds.has(lookup.1)
      prove judge.has_dealt_with(changes, lookup.0, lookup.1)
    }
  }
}

// No move explains a lookup that now fails.
pub proof fn shows_lost_answer(
  found: [Finding],
  before: Zone,
  after: Zone,
  planned: Moves,
  tried: Trials,
  name: Name,
  kind: Kind,
) {
  require is_complete(found, before, after, planned, tried)
  require tried.names.has(name), tried.kinds.has(kind)
  require look_up(before, name, kind).answer is not :nothing
  require look_up(after, name, kind).answer is :nothing

  claim any finding in found { shows(finding.changes, name, kind) }
}
