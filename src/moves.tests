import random
import ./model
import ./model_moves
import ./samples { name, zone }
import ./syntax { InvalidLine }

const planned = """
  # The web servers swap, and the mail server is split in two.
  192.0.2.1 -> 192.0.2.2
  192.0.2.2->192.0.2.1  ; no spaces needed
  2001:DB8::1 -> 2001:db8::2

  MX.old.net. -> mx1.new.net mx2.new.net
  web.example.com -> lb.new.net
  ns.lab.example.com -> ns.new.net
  dns.lab.example.com -> c.lab.example.com d.lab.example.com
  dns.old.net -> c.lab.example.com
  ns.old.net -> ns.dev.example.com
  e.lab.example.com -> ns.dev.example.com
  a.example.com -> b.example.com
  pair.old.net -> b.example.com c.example.com
  """

fn Moves.explain_lookup(self, before: Zone, after: Zone, asked: Name, kind: Kind) -> Bool {
  Plan(self, before, after).explain(kind, look_up(before, asked, kind), look_up(after, asked, kind))
}

fn is_explained(old_file: Str, new_file: Str, kind: records.Kind) -> Bool {
  parse(planned).explain_lookup(zone(old_file), zone(new_file), name("lab"), kind)
}

test "an address moves once, and only where the table says" {
  expect is_explained("lab A 192.0.2.1", "lab A 192.0.2.2", :a)
  expect is_explained("lab AAAA 2001:db8::1", "lab AAAA 2001:db8:0::2", :aaaa)
  expect not is_explained(
    "lab A 192.0.2.1",
    each("lab A 192.0.2.3", "lab A 192.0.2.2\nlab A 192.0.2.1", "lab TXT gone"),
    :a,
  )
  expect not is_explained("lab AAAA 2001:db8::2", "lab AAAA 2001:db8::1", :aaaa)
}

test "a host that moves takes the rest of its record with it" {
  was = "lab MX 10 mx.old.net."
  expect is_explained(was, "lab MX 10 mx2.new.net.\nlab MX 10 mx1.new.net.", :mx)
  expect not is_explained(was, "lab MX 10 mx1.new.net.", :mx)
  expect not is_explained(was, "lab MX 10 mx1.new.net.\nlab MX 20 mx2.new.net.", :mx)
}

test "an alias may follow its target's move" {
  was = "lab CNAME web\nweb A 192.0.2.9"
  expect is_explained(
    was,
    each("lab CNAME lb.new.net.", "lab CNAME web\nweb CNAME lb.new.net."),
    :a,
  )
  expect not is_explained(was, "lab CNAME other.new.net.", :a)
  expect is_explained("lab CNAME mx.old.net.", "lab CNAME mx2.new.net.", :a)
}

test "each replacement in an MX, SRV or NS record needs an address" {
  (record, kind) = each(("lab MX 10", Kind.mx), ("lab SRV 0 0 1", Kind.srv), ("lab NS", Kind.a))
  was = "{record} pair.old.net."
  now = "{record} b\n{record} c\nb A 192.0.2.9\n"
  expect is_explained(was, now + each("c AAAA ::9", "c CNAME x.net.", "c NS x.net."), kind)
  expect not is_explained(was, now + each("", "c TXT x", "c CNAME gone", "c CNAME c"), kind)
}

test "other records' hosts, and those that don't move, need no address" {
  expect is_explained("lab PTR a", "lab PTR b", :ptr)
  expect is_explained("lab MX 1 a\nlab MX 2 x", "lab MX 1 b\nlab MX 2 x\nb A 192.0.2.9", :mx)
}

test "a stand-in replaces a host only if it ends where that host is after the moves" {
  (record, kind) = each(
    ("lab MX 10", Kind.mx),
    ("lab SRV 0 0 1", Kind.srv),
    ("lab NS", Kind.a),
    ("lab CNAME", Kind.aaaa),
    ("lab ALIAS", Kind.aaaa),
  )
  was = "{record} a\na A 192.0.2.1"
  now = "{record} b\n* AAAA ::9\n" + each("", "b CNAME gone\n")
  expect is_explained(was, now + "* A 192.0.2.2", kind)
  expect not is_explained(was, now + each("", "* A 192.0.2.1", "* A 192.0.2.9"), kind)
}

test "a delegation's servers and glue may move" {
  was = "lab NS ns.lab\nns.lab A 192.0.2.9\nlab NS b.lab\nb.lab A 192.0.2.1"
  expect is_explained(was, "lab NS ns.new.net.\nlab NS b.lab\nb.lab A 192.0.2.2", :a)
  expect not is_explained(was, "lab NS ns.new.net.\nlab NS b.lab\nb.lab A 192.0.2.3", :a)
  expect not is_explained(was, "lab NS ns.new.net.", :a)
}

test "a name server's replacements inside the subdomain need its addresses as glue" {
  was = "lab NS dns.lab\ndns.lab A 192.0.2.1\ndns.lab A 192.0.2.9"
  servers = "lab NS c.lab\nlab NS d.lab\n"
  expect is_explained(was, servers + "c.lab A 192.0.2.2\nd.lab A 192.0.2.9", :a)

  wrong_glue = each(
    "",
    "c.lab A 192.0.2.2\nc.lab A 192.0.2.9",
    "c.lab A 192.0.2.2\nd.lab A 192.0.2.2",
    "c.lab A 192.0.2.1\nd.lab A 192.0.2.9",
    "c.lab A 192.0.2.2\nd.lab A 192.0.2.9\nd.lab AAAA ::1",
  )
  expect not is_explained(was, servers + wrong_glue, :a)
}

test "glue for a server that had none is never explained" {
  expect not is_explained(
    "lab NS dns.old.net.",
    "lab NS c.lab\n" + each("", "c.lab A 192.0.2.9"),
    :a,
  )
}

test "a replacement in another delegated subdomain has just the old server's glue, if any" {
  now = "lab NS ns.dev\ndev NS x.net.\n"
  expect is_explained("lab NS ns.old.net.", now, :a)

  was = "lab NS e.lab\ne.lab A 192.0.2.9"
  expect is_explained(was, now + "ns.dev A 192.0.2.9", :a)
  expect not is_explained(was, now + each("", "ns.dev A 192.0.2.8"), :a)
}

fn is_policy_explained(was: Str, now: Str, others: Str = "") -> Bool {
  is_explained("lab TXT \"v=spf1 {was}\"", "lab TXT \"v=spf1 {now}\"\n{others}", :txt)
}

test "a policy's single address moves however it's spelled, and a range never does" {
  expect is_policy_explained("-ip6:2001:db8:0::1/128", "-ip6:2001:DB8::0:2")
  expect is_policy_explained("ip4:192.0.2.1", "ip4:192.0.2.2/32")
  expect not is_policy_explained("ip4:192.0.2.1/31", "ip4:192.0.2.2/31")
}

test "a term becomes one like it for each replacement, in its place, and may stay among them" {
  was = "~mx:mx.old.net/24 a"
  heirs = "~mx:mx2.new.net./24 ~mx:mx1.new.net/24"
  expect is_policy_explained(was, each("{heirs} a", "~mx:mx.old.net/24 {heirs} a"))
  expect not is_policy_explained(was, each("a {heirs}", "{heirs} a ~mx:mx.old.net/24", heirs))

  wrong = each("", "mx:mx2.new.net/24 ", "~mx:mx2.new.net ", "~a:mx2.new.net/24 ", "{heirs} ")
  expect not is_policy_explained(was, "{wrong}~mx:mx1.new.net/24 a")
}

test "servers may swap in a policy, but every moved term has to change" {
  (one, two) = ("ip4:192.0.2.1", "ip4:192.0.2.2")
  expect is_policy_explained("{one} {two}", each("{two} {one}", "{two} {one} {one}"))
  expect not is_policy_explained("{one} {two}", each("{two} {two}", "{one} {two} {two}"))
}

test "a move excuses no other change in a policy, or in the texts beside it" {
  (was, now) = each(
    ("-all", "~all"),
    ("a", "+a"),
    ("a", " a"),
    ("ip6:::9", "ip6:0::9"),
    ("exists:web.example.com", "exists:lb.new.net"),
    ("exp=web.example.com", "exp=lb.new.net"),
  )
  expect is_policy_explained("ip4:192.0.2.1 {was}", "ip4:192.0.2.2 {was}")
  expect not is_policy_explained("ip4:192.0.2.1 {was}", "ip4:192.0.2.2 {now}")

  for extra in ["lab TXT x", `lab TXT "v=spf1 ip4:192.0.2.2/32"`] {
    expect not is_policy_explained("ip4:192.0.2.1", "ip4:192.0.2.2", extra)
  }
}

// Writes a policy for each digit, which names that address. Each is cut in a place of its own.
fn policies(digits: Str) -> Text {
  List
    .filled_by(digits.size, at => {
      "lab TXT {`"" `.repeat(at)}\"v=spf1 ip4:192.0.2.{digits[at..at + 1]}\"\n"
    })
    .join("")
}

test "a move excuses no change in how many policies are alike" {
  expect is_explained(policies("113"), policies("232"), :txt)

  (was, now) = each(("11", "2"), ("1", "22"), ("113", "233"), ("133", "23"))
  expect not is_explained(policies(was), policies(now), :txt)
}

test "nothing moves in a text that isn't a policy" {
  (start, kind) = each((`lab SPF "v=spf1`, Kind.spf), (`lab TXT "spf2.0/pra`, Kind.txt))
  expect not is_explained("{start} ip4:192.0.2.1\"", "{start} ip4:192.0.2.2\"", kind)
}

test "a replacement host in a policy has to have what its term needs" {
  (start, needed, useless) = each(
    ("a:", "b AAAA ::1", "b MX 1 x.net."),
    ("mx:", "b MX 1 x.net.", "b A 192.0.2.9"),
    ("include:", "b TXT v=spf1\nb TXT x", "b TXT x\nb SPF v=spf1"),
    ("redirect=", "* TXT v=spf1", "b TXT v=spf1\nb TXT \"v=spf1 a\""),
  )
  (was, now) = ("{start}a.example.com", "{start}b.example.com")
  expect is_policy_explained(was, now, each(needed, "b CNAME x.net.", "b NS x.net."))
  expect not is_policy_explained(was, now, each(useless, "", "b CNAME b"))
}

// This tries only the names that have records, so it gets through many more zones than the tests of
// the whole check.
test "the table explains just what the model says that it does" (seed: u64) {
  var rng = random.new(seed)
  for _ in 0..20 {
    made = model_moves.random_migration(edit rng)
    plan = parse(model_moves.write(made.plan))
    before = zone(model.write(made.before))
    after = zone(model.write(made.after))
    for owner in Set.of(made.before.map(line => line.owner)) {
      for kind in [records.Kind.a, :aaaa, :mx, :srv, :ptr] {
        asked = name("{owner}.")
        was = model.resolve(made.before, owner, kind.text())
        now = model.resolve(made.after, owner, kind.text())
        expect plan.explain_lookup(before, after, asked, kind)
          == model_moves.explains(made, kind.text(), was, now)
      }
    }
  }
}

test "a comment ends with its line, however that ends" {
  expect parse(planned.replace("\n", each("\r", "\r\n"))) == parse(planned)
}

test "a malformed move is refused, with its line" {
  line = each(
    "192.0.2.1",
    "192.0.2.1 ->",
    "a.net b.net -> c.net",
    "a.net -> b.net -> c.net",
    "192.0.2.1 -> ::1",
    "192.0.2.1 -> a.net",
    "192.0.2.256 -> 192.0.2.257",
    "web -> lb",
    "a.net -> .",
  )
  expect parse("\n{line}") fails InvalidLine { line: 2, .. }
}
