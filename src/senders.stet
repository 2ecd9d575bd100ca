// Works out which addresses could send a name's mail before, and can't after the moves.
import addr { Addr }
import ./address_sets { rank }
import ./lookups { look_up }
import ./moves { Moves }
import ./names { Name }
import ./policies { Policies }
import ./terms { Verdict }
import ./zones { Zone }
import ./records

// `sender` passed the name's old policy. It's now at `address`, which gets `verdict`.
pub data Refusal {
  name: Name,
  sender: Addr,
  address: Addr,
  verdict: Verdict,
  unchecked: List<Text>,
}

pub fn find(before: Zone, after: Zone, planned: Moves) -> List<Refusal> {
  checked = before.owners(:txt).filter(name => is_checked(before, after, name))
  if checked.is_empty() { return [] }

  roster = Roster(candidates(before, planned), planned)
  old_policies = Policies(before, checked)
  new_policies = Policies(after, checked)
  checked.flat_map(name => roster.refusals(old_policies, new_policies, name))
}

fn is_checked(before: Zone, after: Zone, name: Name) -> Bool {
  before.values(name, :txt).any(terms.is_policy)
    and before.locate(name) is :explicit
    and not (name.labels.last() is some(label) and label.starts_with("_"))
    and not look_up(after, name, :txt).answer.is_elsewhere()
}

// The addresses that may be senders.
fn candidates(before: Zone, planned: Moves) -> Set<Addr> {
  in_records = records.address_kinds.flat_map(kind => {
    before.owners(kind).flat_map(owner => before.values(owner, kind).keys())
  })

  in_policies = before.owners(:txt).flat_map(owner => {
    terms.mentions(before.values(owner, :txt)).map(mention => mention.server)
  })

  servers = in_records.flat_map(value => value.fields) + in_policies + planned.destinations.keys()
  Set.of(servers.filter_map(server => server.as_address()))
}

// `addresses` is sorted. Each pair has the position there of a possible sender, and that of one of
// its addresses after the moves.
type Roster { addresses: List<Addr>, pairs: List<(Size, Size)> }

fn Roster.new(senders: Set<Addr>, planned: Moves) -> Roster {
  moved = senders.keys().flat_map(from => planned.addresses_after(from).map(to => (from, to)))
  addresses = Set.of(moved.flat_map(((from, to)) => [from, to])).into_list().sorted_by(rank)
  var positions = Map<Addr, Size>()
  for at, address in addresses { positions[address] = at }

  Roster { addresses, pairs: moved.map(((from, to)) => (positions[from], positions[to])) }
}

fn Roster.refusals(self, before: Policies, after: Policies, name: Name) -> List<Refusal> {
  passed = @passes(before, name)
  passes = @passes(after, name)
  @pairs.filter(((from, to)) => passed[from] and not passes[to]).map(((from, to)) => {
    judgment = after.judge(name, @addresses[to])
    Refusal {
      name,
      sender: @addresses[from],
      address: @addresses[to],
      verdict: judgment.verdict,
      unchecked: judgment.unchecked,
    }
  })
}

// Whether each address passes at a name. A large zone has billions of pairs of a name and an
// address, so only the first address of each run is judged.
fn Roster.passes(self, policies: Policies, name: Name) -> List<Bool> {
  var passes = List<Bool>()
  while passes.size < @addresses.size {
    judgment = policies.judge(name, @addresses[passes.size])
    alike = @addresses[passes.size + 1..].partition_point(next => rank(next) < judgment.until)
    passes.grow_by(1 + alike, judgment.verdict is :pass)
  }

  passes
}
