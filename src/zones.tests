import ./samples { name, zone }
import ./syntax { InvalidLine }

// This is the example in section 2.2.1 of RFC 4592.
const wildcards = """
  @ NS ns.example.net.
  * TXT "this is a wildcard"
  * MX 10 host1
  sub.* TXT "this is not a wildcard"
  host1 A 192.0.2.1
  _ssh._tcp.host1 SRV 0 0 22 host1
  _ssh._tcp.host2 SRV 0 0 22 host2
  subdel NS ns.example.net.
  """

test "a wildcard covers only the names that RFC 4592 says" {
  example = zone(wildcards)
  expect example.locate(name(each("host3", "foo.bar"))) == :wildcard(name("*"))
  expect example.locate(name(each("@", "host1", "host2", "sub.*"))) == :explicit
  expect example.locate(name(each("_telnet._tcp.host1", "ghost.*"))) == :missing
  expect example.locate(name(each("subdel", "host.subdel"))) == :delegated(name("subdel"))
  expect example.locate(name(each("com.", "example.net."))) == :outside
}

test "a delegation hides everything below it" {
  example = zone("a.sub NS x.net.\nsub NS y.net.\nwww.sub A 192.0.2.1\n*.sub A 192.0.2.1")
  expect example.locate(name(each("a.sub", "www.sub", "other.sub"))) == :delegated(name("sub"))
}

test "repeats are dropped" {
  expect zone("www CNAME a\nWWW CNAME A").records(name("www"), :cname)?.values.size == 1
}

test "a CNAME at the domain itself is an ALIAS" {
  expect zone("@ CNAME x.net.\n@ MX 1 mail").records(name("@"), :alias) is not none
}

test "records with no one meaning are refused, in either order" {
  file = each(
    "www CNAME a\nwww CNAME b",
    "@ ALIAS a\n@ CNAME b",
    "www CNAME a\nwww TXT b",
    "www TXT b\nwww CNAME a",
    "www TXT b\n* NS x.net.",
  )
  expect zone(file) fails InvalidLine { line: 2, .. }
}

test "a file with only another domain's records is refused" {
  expect zone("\nwww.example.net. A 192.0.2.1") fails InvalidLine { line: 2, .. }
}
