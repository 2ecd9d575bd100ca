import ./samples { name, short, zone }

fn cause(old_file: Str, new_file: Str, asked: Str, kind: Kind) -> Text {
  before = zone(old_file)
  after = zone(new_file)
  parting = parting_name(
    lookups.look_up(before, name(asked), kind),
    lookups.look_up(after, name(asked), kind),
  )
  key = blame(Side(before), Side(after), parting, kind)
  "{short(key.owner)} {key.kind.text()}"
}

// Undoing a change has the same cause as making it.
fn expect_cause(one: Str, other: Str, asked: Str, expected: Str) {
  expect cause(one, other, asked, :a) == expected
  expect cause(other, one, asked, :a) == expected
}

test "the record at the end of an unchanged alias is blamed" {
  expect_cause("www CNAME c\nc A 192.0.2.1", "www CNAME c\nc A 192.0.2.2", "www", "c A")
}

test "a detour that meets the old path again isn't blamed" {
  expect_cause("www CNAME c\nc A 192.0.2.1", "www CNAME b\nb CNAME c\nc A 192.0.2.2", "www", "c A")
}

test "an alias is blamed when it replaces a record, or closes a loop" {
  expect_cause("www A 192.0.2.1", "www CNAME x.net.", "www", "www CNAME")
  expect_cause("a CNAME b\nb A 192.0.2.1", "a CNAME b\nb CNAME a", "a", "b CNAME")
}

test "a wildcard is blamed for the names that it covers" {
  expect_cause("* A 192.0.2.1", "* A 192.0.2.2", "x", "* A")
  expect_cause("* A 192.0.2.1", "x TXT new", "x", "* A")
}

test "a record that hides a wildcard is blamed, even from below" {
  expect_cause("* A 192.0.2.1", "* A 192.0.2.1\nx A 192.0.2.2", "x", "x A")
  expect_cause("* A 192.0.2.1", "* A 192.0.2.2\n_acme.x TXT new", "x", "_acme.x TXT")
  expect_cause("* A 192.0.2.1", "* A 192.0.2.1\nx TXT new", "y.x", "x TXT")
}

test "a wildcard that was only rewritten isn't blamed for a name that hides it" {
  web = "web A 192.0.2.1\n"
  expect_cause(web + "* A 192.0.2.1", web + "* CNAME web\n_acme.x TXT new", "x", "_acme.x TXT")
}

test "how each side writes a wildcard doesn't move the blame for another record" {
  forms = ["*.a A 192.0.2.1", "*.a CNAME web", "*.a ALIAS web", "* A 192.0.2.1", "* CNAME web"].map(
    wildcard => "web A 192.0.2.1\n{wildcard}\n"
  )
  owner = each("x.a", "y.x.a", "z.y.x.a", "*.x.a", "other.x.a")
  (kind, value) = each(("TXT", "new"), ("A", "192.0.2.2"), ("AAAA", "::1"), ("CNAME", "x.net."))
  expect_cause(each(forms), "{each(forms)}{owner} {kind} {value}", "y.x.a", "{owner} {kind}")
}

test "the highest delegation is blamed, or else its glue" {
  expect_cause("a.lab A 192.0.2.1", "a.lab A 192.0.2.1\nlab NS x.net.", "a.lab", "lab NS")
  expect_cause("a.lab NS x.net.", "lab NS y.net.", "a.lab", "lab NS")
  expect_cause("lab NS n.lab\nn.lab AAAA ::1", "lab NS n.lab\nn.lab AAAA ::2", "lab", "n.lab AAAA")
}

test "the delegation that turns a server's address into glue is blamed" {
  served = "lab NS n.dev\nn.dev A 192.0.2.1\n"
  expect_cause(served, served + "dev NS x.net.", "lab", "dev NS")
}
