// Works out which addresses could send a name's mail before, and can't after the moves.
import addr { Addr }
import ./address_sets { rank, stranger }
import ./lookups { look_up }
import ./moves { Moves }
import ./names { Name }
import ./policies { Policies }
import ./records
import ./terms { Verdict }
import ./texts
import ./zones { Zone }

pub type Sender =
  | known(old_address: Addr, new_address: Addr)  // before the moves, and after them
  | stranger                                     // an address that no term but `all` matches

// A line of the section "Senders no longer allowed". `verdict` is what the sender gets in the new
// file.
pub data Refusal { name: Name, sender: Sender, verdict: Verdict, unchecked: List<Text> = [] }

pub fn find(before: Zone, after: Zone, planned: Moves) -> List<Refusal> {
  checked = before.owners(:txt).filter(name => is_checked(before, after, name))
  if checked.is_empty() { return [] }

  old_policies = Policies(before, checked)
  new_policies = Policies(after, checked)
  compare(old_policies, new_policies, planned, checked, candidates(before, planned))
}

spec fn is_refused(before: Policies, after: Policies, name: Name, from: Addr, to: Addr) -> Bool {
  before.verdict(name, rank(from)) is :pass and after.verdict(name, rank(to)) is not :pass
}

spec fn is_stranger_refused(before: Policies, after: Policies, name: Name) -> Bool {
  after.verdict(name, stranger) is :permerror and before.verdict(name, stranger) is not :permerror
}

spec fn reports(found: [Refusal], name: Name, sender: Sender) -> Bool {
  any each in found { each.name == name and each.sender == sender }
}

spec fn has_true_verdict(refusal: Refusal, after: Policies) -> Bool {
  match refusal.sender {
    :known(_, to) => refusal.verdict == after.verdict(refusal.name, rank(to))
    :stranger => refusal.verdict == after.verdict(refusal.name, stranger)
  }
}

fn compare(
  before: Policies,
  after: Policies,
  planned: Moves,
  checked: [Name],
  senders: Set<Addr>,
) -> List<Refusal> {
  // Every sender that no longer passes after the moves is reported, and no other.
  claim every name: Name, from: Addr, to: Addr {
    reports(result, name, :known(from, to))
      == (checked.has(name)
        and senders.has(from)
        and planned.rule_becomes(:address(from), :address(to))
        and is_refused(before, after, name, from, to))
  }

  // So is a stranger that newly gets permerror, just if the name has no other line.
  claim every name: Name {
    reports(result, name, :stranger)
      == (checked.has(name)
        and is_stranger_refused(before, after, name)
        and every from: Addr, to: Addr { not reports(result, name, :known(from, to)) })
  }

  claim every each in result { has_true_verdict(each, after) }

  roster = Roster(planned.apply_to_addresses(senders.keys()))
  checked.flat_map(name => roster.refusals(before, after, name))
}

fn is_checked(before: Zone, after: Zone, name: Name) -> Bool {
  before.values(name, :txt).any(texts.is_policy)
    and before.locate(name) is :explicit
    and not (name.labels.last() is some(label) and label.starts_with("_"))
    and not look_up(after, name, :txt).answer.is_elsewhere()
}

// The addresses that may be senders.
fn candidates(before: Zone, planned: Moves) -> Set<Addr> {
  in_records = records.address_kinds.flat_map(kind => {
    before.owners(kind).flat_map(owner => before.values(owner, kind).keys())
  })

  in_policies = before.owners(:txt).flat_map(owner => {
    terms.mentions(before.values(owner, :txt)).map(mention => mention.server)
  })

  servers = in_records.flat_map(value => value.fields) + in_policies + planned.destinations.keys()
  Set.of(servers.filter_map(server => server.as_address()))
}

// `addresses` is sorted. Each pair has the position there of a possible sender, and that of one of
// its addresses after the moves.
type Roster { addresses: List<Addr>, pairs: List<(Size, Size)> }
  claim every at, later in @addresses {
    every earlier in @addresses[..at] { rank(earlier) <= rank(later) }
  }

spec fn Roster.has(self, from: Addr, to: Addr) -> Bool {
  any pair in @pairs {
    @addresses.get(pair.0) == from and @addresses.get(pair.1) == to
  }
}

fn Roster.new(moved: [(Addr, Addr)]) -> Roster {
  claim every from: Addr, to: Addr { result.has(from, to) == moved.has((from, to)) }

  addresses = Set.of(moved.flat_map(((from, to)) => [from, to])).into_list().sorted_by(rank)
  var positions = Map<Addr, Size>()
  for at, address in addresses {
    invariant every known, position in positions { addresses.get(position) == known }

    positions[address] = at
  }

  roster = Roster { addresses, pairs: moved.map(((from, to)) => (positions[from], positions[to])) }
  prove every at in 0..moved.size { roster.has(moved[at].0, moved[at].1) }

  roster
}

fn Roster.refusals(self, before: Policies, after: Policies, name: Name) -> List<Refusal> {
  claim every from: Addr, to: Addr {
    reports(result, name, :known(from, to))
      == (@has(from, to) and is_refused(before, after, name, from, to))
  }

  claim reports(result, name, :stranger)
    == (is_stranger_refused(before, after, name)
      and every from: Addr, to: Addr { not reports(result, name, :known(from, to)) })
  claim every each in result { each.name == name and has_true_verdict(each, after) }

  known = @known_refusals(before, after, name)
  if known.is_empty()
      and after.judge_stranger(name) is :permerror
      and before.judge_stranger(name) is not :permerror {
    return [Refusal { name, sender: :stranger, verdict: :permerror }]
  }

  known
}

fn Roster.known_refusals(self, before: Policies, after: Policies, name: Name) -> List<Refusal> {
  claim every from: Addr, to: Addr {
    reports(result, name, :known(from, to))
      == (@has(from, to) and is_refused(before, after, name, from, to))
  }

  claim every each in result {
    each.name == name and each.sender is :known(_, _) and has_true_verdict(each, after)
  }

  old_passes = @passes(before, name)
  new_passes = @passes(after, name)
  @pairs.filter(((from, to)) => old_passes[from] and not new_passes[to]).map(((from, to)) => {
    judgment = after.judge(name, @addresses[to])
    Refusal {
      name,
      sender: :known(@addresses[from], @addresses[to]),
      verdict: judgment.verdict,
      unchecked: judgment.unchecked,
    }
  })
}

// Whether each address passes at a name. A large zone has billions of pairs of a name and an
// address, so only the first address of each run is judged.
fn Roster.passes(self, policies: Policies, name: Name) -> List<Bool> {
  claim result.size == @addresses.size
  claim every at, address in @addresses {
    result[at] == (policies.verdict(name, rank(address)) is :pass)
  }

  var passes = List<Bool>()
  while passes.size < @addresses.size {
    judgment = policies.judge(name, @addresses[passes.size])
    alike = @addresses[passes.size + 1..].partition_point(next => rank(next) < judgment.until)
    passes.grow_by(1 + alike, judgment.verdict is :pass)
  }

  passes
}
