// One side's records, arranged by name, and the rules for which of them a name falls under.
import ./names { Label, Name }
import ./records { Kind, Record, Value }
import ./signing
import ./syntax { Invalid, InvalidLine }

// The records of one type at one name. They're a set, so their order and repeats are forgotten.
// `line` is where the first of them is written.
pub data RecordSet { values: Set<Value>, line: Int }

pub data RecordKey { owner: Name, kind: Kind }

pub fn RecordKey.order(self) -> (Name, Int) { (@owner, Int(@kind)) }

// A name exists if it has records, or if a name below it has.
pub type Zone {
  pub readonly domain: Name,
  pub readonly strays: List<Record> = [],  // These are outside the domain, so servers ignore them.
  pub readonly signing_keys: List<signing.Key> = [],  // the domain's own, in the file's order
  nodes: Map<List<Label>, Map<Kind, RecordSet>>,
}

// Where a name's answers come from.
pub type Place = outside | delegated(cut: Name) | explicit | wildcard(owner: Name) | missing

pub fn Zone.new(domain: Name) -> Zone {
  Zone { domain, nodes: Map.of_pairs([(domain.labels, Map())]) }
}

pub spec fn Zone.holds(self, owner: Name, kind: Kind, value: Value) -> Bool {
  @records(owner, kind) is some(set) and set.values.has(value)
}

// A record belongs to this name or points at it, and it's in the domain.
pub spec fn Zone.lists(self, name: Name) -> Bool {
  name.is_within(@domain) and any owner: Name, kind: Kind, value: Value {
    @holds(owner, kind, value) and (owner == name or value.fields.has(:host(name)))
  }
}

// The file has a record of this type, and it's one that answers lookups itself.
pub spec fn Zone.answers_with(self, kind: Kind) -> Bool {
  kind is not :cname | :alias | :ns and any owner: Name { @records(owner, kind) is not none }
}

// The record gives this value to this name and type.
spec fn gives(record: Record, domain: Name, owner: Name, kind: Kind, value: Value) -> Bool {
  record.owner == owner
    and record.value == value
    and owner.is_within(domain)
    and match record.kind {
      :ns => kind is :ns and owner != domain
      :cname => kind == if owner == domain { Kind.alias } else { Kind.cname }
      else => kind == record.kind
    }
}

pub fn build(domain: Name, written: [Record], signing_keys: [signing.Key]) -> Zone {
  // Each name in the domain that's listed exists.
  claim if succeeds {
    every record in written {
      if record.owner.is_within(domain) { result.has(record.owner) }
    }
  }

  // The zone holds just what's listed, in whatever order that comes.
  claim if succeeds {
    every owner: Name, kind: Kind, value: Value {
      result.holds(owner, kind, value)
        == any record in written { gives(record, domain, owner, kind, value) }
    }
  }

  var zone = Zone { ..Zone(domain), signing_keys }
  for at, record in written {
    invariant zone.domain == domain
    invariant every owner: Name, kind: Kind, value: Value {
      zone.holds(owner, kind, value)
        == any done in written[..at] { gives(done, domain, owner, kind, value) }
    }

    invariant zone.has(domain)
    invariant every done in written[..at] {
      if done.owner.is_within(domain) { zone.has(done.owner) }
    }

    if not record.owner.is_within(domain) {
      zone.strays.push(record)
    } else if not names_provider(record, domain) {
      zone.add(record) catch e { fail e.at(record.line) }
    }
  }

  // Two files for some other domain would otherwise seem to agree.
  if written.first() is some(first) and zone.strays.size == written.size {
    fail InvalidLine { line: first.line, message: "none of the records is in {domain.text()}" }
  }

  zone
}

// The domain's own name servers are meant to change, so they're left out.
fn names_provider(record: Record, domain: Name) -> Bool {
  record.owner == domain and record.kind is :ns
}

// The providers that allow a CNAME at the domain itself serve it as an ALIAS.
pub fn served_kind(written: Kind, owner: Name, domain: Name) -> Kind {
  if written is :cname and owner == domain { :alias } else { written }
}

fn Zone.add(edit self, record: Record) {
  claim if succeeds { @has(record.owner) }
  claim every labels, _ in old @nodes { @nodes.has(labels) }
  claim if succeeds and record.owner.is_within(@domain) and not names_provider(record, @domain) {
    every name: Name, of: Kind, value: Value {
      @holds(name, of, value)
        == ((old self).holds(name, of, value) or gives(record, @domain, name, of, value))
    }
  }

  owner = record.owner
  if record.kind is :ns and owner.is_wildcard() {
    fail Invalid { message: "a wildcard can't be delegated" }
  }

  kind = served_kind(record.kind, owner, @domain)
  for depth in @domain.depth()..owner.depth() {
    invariant every name: Name, of: Kind, value: Value {
      @holds(name, of, value) == (old self).holds(name, of, value)
    }

    _ = @nodes.get_or_insert(owner.labels[..depth], Map())
  }

  edit sets = @nodes.get_or_insert(owner.labels, Map())
  edit set = sets.get_or_insert(kind, RecordSet { values: Set(), line: record.line })
  set.values.add(record.value)

  // Servers differ in what they make of these, so there would be no one answer to compare.
  if kind is :cname | :alias and set.values.size > 1 {
    fail Invalid { message: "{owner.text()} is an alias for two different names" }
  }

  if sets.has(:cname) and sets.size > 1 {
    fail Invalid { message: "{owner.text()} has a CNAME record, so it can't have others" }
  }
}

pub fn Zone.has(self, name: Name) -> Bool { @nodes.has(name.labels) }

// Returns the records that are written at exactly this name.
pub fn Zone.records(self, owner: Name, kind: Kind) -> read RecordSet? {
  (try @nodes.get(owner.labels)).get(kind)
}

pub fn Zone.values(self, owner: Name, kind: Kind) -> Set<Value> {
  if @records(owner, kind) is some(set) { set.values } else { Set() }
}

// The names that have records of one type.
pub fn Zone.owners(self, kind: Kind) -> List<Name> {
  claim every owner: Name {
    if @records(owner, kind) is not none { result.has(owner) }
  }

  @nodes.filter_map((labels, sets) => if sets.has(kind) { names.of(labels) } else { none })
}

// One of the records of this type points at the host.
pub spec fn Zone.points_at(self, kind: Kind, host: Name) -> Bool {
  any owner: Name, value: Value { @holds(owner, kind, value) and value.fields.has(:host(host)) }
}

pub fn Zone.hosts(self, kind: Kind) -> List<Name> {
  claim every host: Name { result.has(host) == @points_at(kind, host) }

  var found = List<Name>()
  owners = @owners(kind)
  for at, owner in owners {
    invariant every host in found { @points_at(kind, host) }
    invariant every done in owners[..at] {
      every value: Value, host: Name {
        if @holds(done, kind, value) and value.fields.has(:host(host)) { found.has(host) }
      }
    }

    found += records.hosts(@values(owner, kind))
  }

  found
}

// The value of each record of one type.
pub spec fn Zone.all_values(self, kind: Kind) -> [Value] {
  claim every owner: Name, value: Value {
    if @holds(owner, kind, value) { result.has(value) }
  }

  @nodes.values().flat_map(sets => if sets.get(kind) is some(set) { set.values.keys() } else { [] })
}

// The depth of the nearest name that exists, at or above one that's in the domain.
pub fn Zone.existing_depth(self, name: Name) -> Size {
  var depth = name.depth()
  while depth > 0 and not @nodes.has(name.labels[..depth]) { depth -= 1 }
  depth
}

// The highest delegation at or above a name, since that hides any that are below it.
pub fn Zone.find_cut(self, name: Name) -> Name? {
  for depth in @domain.depth() + 1..=name.depth() {
    sets = try @nodes.get(name.labels[..depth])
    if sets.has(:ns) { return name.ancestor(depth) }
  }

  none
}

// This follows RFC 4592: only the wildcard that's directly below the nearest existing name applies.
pub fn Zone.locate(self, name: Name) -> Place {
  if not name.is_within(@domain) { return :outside }
  if @find_cut(name) is some(cut) { return :delegated(cut) }
  if @has(name) { return :explicit }

  wildcard = name.ancestor(@existing_depth(name)).wildcard()
  if @has(wildcard) { :wildcard(wildcard) } else { :missing }
}

// The name exists, and no delegation at or above it takes it out of the file's hands.
pub spec fn Zone.speaks_for(self, name: Name) -> Bool {
  @has(name) and name.is_within(@domain) and every depth in @domain.depth() + 1..=name.depth() {
    not (@nodes.get(name.labels[..depth]) is some(sets) and sets.has(:ns))
  }
}

// The type of the name's own records that a lookup of `kind` has to use.
pub spec fn Zone.own_kind(self, name: Name, kind: Kind) -> Kind? {
  if @records(name, kind) is not none { return kind }
  if @records(name, :cname) is not none { return :cname }
  if kind is :a | :aaaa and @records(name, :alias) is not none { :alias } else { none }
}

// Returns which records a server would use for a name and a type, before it follows any alias.
pub fn Zone.source(self, name: Name, kind: Kind) -> RecordKey? {
  // A name that exists is answered by its own records or by a delegation, and never by a wildcard.
  claim if @has(name) and result is some(key) {
    key.owner == name or (key.kind is :ns and name.is_within(key.owner))
  }

  // It goes unanswered only if it has nothing to answer with.
  claim if @speaks_for(name) {
    match @own_kind(name, kind) {
      some(own) => result is some(key) and key.owner == name and key.kind == own
      none => result is none
    }
  }

  match @locate(name) {
    :outside | :missing => none
    // DS records sit at a delegation, but belong to the domain above it.
    :delegated(cut) if cut == name and kind is :ds => @source_at(cut, kind)
    :delegated(cut) => RecordKey { owner: cut, kind: :ns }
    :explicit => @source_at(name, kind)
    :wildcard(owner) => @source_at(owner, kind)
  }
}

fn Zone.source_at(self, owner: Name, kind: Kind) -> RecordKey? {
  sets = try @nodes.get(owner.labels)
  if sets.has(kind) { return RecordKey { owner, kind } }
  if sets.has(:cname) { return RecordKey { owner, kind: :cname } }
  if sets.has(:alias) and kind.is_address() { return RecordKey { owner, kind: :alias } }
  none
}

// The name and type of every set of records, sorted so that each name precedes those below it.
pub fn Zone.record_keys(self) -> List<RecordKey> {
  claim every owner: Name, kind: Kind {
    if @records(owner, kind) is not none { result.has(RecordKey { owner, kind }) }
  }

  var keys = List<RecordKey>()
  for labels, sets in @nodes {
    invariant every owner: Name, kind: Kind {
      if @records(owner, kind) is not none and not _rest.has(owner.labels) {
        keys.has(RecordKey { owner, kind })
      }
    }

    spec earlier = keys
    name = names.of(labels)
    for kind, _ in sets {
      invariant every key in earlier { keys.has(key) }
      invariant every done: Kind {
        if sets.has(done) and not _rest.has(done) {
          keys.has(RecordKey { owner: name, kind: done })
        }
      }

      keys.push(RecordKey { owner: name, kind })
    }
  }

  keys.sorted_by(key => key.order())
}
