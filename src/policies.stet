// Judges an address by one file's SPF policies, as RFC 7208 does.
part policy_rules

import addr { Addr, Net }
import ./address_sets { AddressSet, Rank, is_in_run, is_ipv4, past_every_address, rank, stranger }
import ./lookups { look_up }
import ./names { Name }
import ./records { Kind, Value, address_kinds }
import ./terms { Lengths, Target, Term, Verdict }
import ./texts
import ./zones { Zone }

const max_lookups = 10  // This limit comes from section 4.6.4.

type Budget = Int where 0 <= it <= max_lookups

// A term whose lookups have been made. `unchecked` has the families of address for which the file
// couldn't settle them.
data Rule {
  word: List<u8> = [],
  verdict: Verdict,
  test: Test,
  needs_lookup: Bool = false,
  unchecked: List<Kind> = [],
} where needs_lookup or test is :all | :listed(_)

type Test = all | listed(AddressSet) | include(Name) | redirect(Name)

// Each policy is read once, since it may have to judge many addresses.
pub type Policies { rules: Map<Name, List<Rule>> }

// Reads the policies of these names, and all that they lead to.
pub fn Policies.new(zone: Zone, checked: [Name]) -> Policies {
  var needed = Set.of(checked)
  for owner in zone.owners(:txt) {
    for mention in terms.mentions(zone.values(owner, :txt)) {
      if mention.need is :one_policy and mention.server is :host(name) { needed.add(name) }
    }
  }

  Policies { rules: Map.of(needed.keys(), name => (name, read_rules(zone, name))) }
}

// `unchecked` has the terms that were passed over. Every address from the one that was judged up to
// `until` gets the same verdict.
pub data Judgment { verdict: Verdict, unchecked: List<Text>, until: Rank }

data Progress {
  lookups_left: Budget = max_lookups,
  unchecked: List<Text> = [],
  until: Rank = past_every_address,
}

pub fn Policies.judge(self, name: Name, address: Addr) -> Judgment {
  claim every other: Rank {
    if is_in_run(other, rank(address), result.until) { @verdict(name, other) == result.verdict }
  }

  var progress = Progress {}
  verdict = @evaluate(name, rank(address), edit progress)
  Judgment { verdict, unchecked: progress.unchecked, until: progress.until }
}

// Judges an address that no term but `all` matches.
pub fn Policies.judge_stranger(self, name: Name) -> Verdict {
  claim result == @verdict(name, stranger)

  var progress = Progress {}
  @evaluate(name, stranger, edit progress)
}

fn Policies.evaluate(self, name: Name, address: Rank, edit progress: Progress) -> Verdict {
  claim progress.lookups_left <= old progress.lookups_left
  claim progress.until <= old progress.until
  claim every other: Rank {
    if is_in_run(other, address, progress.until) {
      @outcome(@rules_of(name), other, old progress.lookups_left) == (result, progress.lookups_left)
    }
  }

  decreases progress.lookups_left

  rules = @rules.get(name) else panic("each name that's judged has been read")
  for at, rule in rules {
    invariant progress.until <= old progress.until
    invariant every other: Rank {
      if is_in_run(other, address, progress.until) {
        @outcome(rules, other, old progress.lookups_left)
          == @outcome(rules[at..], other, progress.lookups_left)
      }
    }

    if rule.needs_lookup {
      if progress.lookups_left == 0 { return :permerror }
      progress.lookups_left -= 1
    }

    match rule.test {
      :all => return rule.verdict
      :listed(addresses) => {
        (is_listed, until) = addresses.locate(address)
        progress.until = min(progress.until, until)
        if is_listed { return rule.verdict }
      }
      :include(target) => {
        verdict = @evaluate(target, address, edit progress)
        if verdict is :no_policy | :permerror { return :permerror }
        if verdict is :pass { return rule.verdict }
      }
      :redirect(target) => {
        verdict = @evaluate(target, address, edit progress)
        return if verdict is :no_policy { :permerror } else { verdict }
      }
    }

    if rule.unchecked.has(if is_ipv4(address) { :a } else { :aaaa }) {
      progress.unchecked.push_unique(rule.word.utf8_lossy())
    }
  }

  :neutral
}

// A name that hasn't one sound policy gives every address the same verdict.
fn read_rules(zone: Zone, name: Name) -> List<Rule> {
  found = look_up(zone, name, :txt).answer.values().filter(texts.is_policy)
  if found.is_empty() { return [Rule { verdict: :no_policy, test: :all }] }

  written = terms.parse(found[0])
  if found.size > 1 or not is_well_formed(written) {
    return [Rule { verdict: :permerror, test: :all }]
  }

  // A redirect is tried last, wherever it's written.
  ordered = written.sorted_by(term => term.meaning is :redirect(_))
  var rules = List<Rule>(), lookup_count = 0
  for alike in ordered.chunks_by(term => (term.verdict, term.meaning is :network(_))) {
    // A policy may list thousands of networks in a row, so they make one rule.
    networks = alike.filter_map(term => if term.meaning is :network(net) { net } else { none })
    if not networks.is_empty() {
      rules.push(Rule { verdict: alike[0].verdict, test: :listed(AddressSet(networks)) })
    }

    for term in alike {
      rule = read_rule(zone, name, term) else continue
      if rule.needs_lookup { lookup_count += 1 }
      rules.push(rule)

      // No address gets further, so the other terms' lookups would be wasted.
      if lookup_count > max_lookups { return rules }
    }
  }

  rules
}

fn is_well_formed(policy: [Term]) -> Bool {
  not policy.any(term => term.meaning is :malformed)
    and policy.count(term => term.meaning is :redirect(_)) <= 1
    and policy.count(term => term.meaning is :explanation) <= 1
}

// Returns none if the term has no rule to itself.
fn read_rule(zone: Zone, owner: Name, term: Term) -> Rule? {
  unmatched = Rule {
    word: term.word,
    verdict: term.verdict,
    test: :listed(AddressSet([])),
    needs_lookup: true,
  }

  match term.meaning {
    :network(_) | :explanation | :ignored | :malformed => none
    :all => Rule { verdict: term.verdict, test: :all }
    :exists_or_ptr | :a(:macro, _) | :mx(:macro, _) | :include(:macro) | :redirect(:macro) => Rule {
      ..unmatched,
      unchecked: address_kinds,
    }
    :a(target, lengths) => {
      host = name_of(target, owner) else return unmatched
      unmatched.with_hosts(zone, [host], lengths)
    }
    :mx(target, lengths) => {
      answer = look_up(zone, name_of(target, owner) else return unmatched, :mx).answer
      if answer.is_elsewhere() { return Rule { ..unmatched, unchecked: address_kinds } }

      // The host "." says that the name has no mail server (RFC 7505).
      hosts = answer.servers(:mx).filter(host => host.depth() > 0)
      unmatched.with_hosts(zone, hosts, lengths)
    }
    :include(target) | :redirect(target) => {
      name = name_of(target, owner) else return Rule { verdict: :permerror, test: :all }
      if look_up(zone, name, :txt).answer.is_elsewhere() {
        return Rule { ..unmatched, unchecked: address_kinds }
      }

      Rule {
        ..unmatched,
        test: if term.meaning is :include(_) { :include(name) } else { :redirect(name) },
      }
    }
  }
}

fn name_of(target: Target, owner: Name) -> Name? {
  match target {
    :own_name => owner
    :host(name) => name
    :macro | :impossible => none
  }
}

// Makes the rule match the networks around these hosts' addresses.
fn Rule.with_hosts(take self, zone: Zone, hosts: [Name], lengths: Lengths) -> Rule {
  var networks = List<Net>(), unchecked = List<Kind>()
  for host in hosts {
    for (kind, length) in [(Kind.a, lengths.ipv4), (Kind.aaaa, lengths.ipv6)] {
      answer = look_up(zone, host, kind).answer
      if answer.is_elsewhere() { unchecked.push_unique(kind) }
      for address in answer.values().flat_map(value => value.addresses()) {
        networks.push(Net.new(address, length) else panic("a prefix length fits its family"))
      }
    }
  }

  Rule { ..self, test: :listed(AddressSet(networks)), unchecked }
}
