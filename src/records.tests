import random { Rng }

// The words are separated by "|", since some of them hold spaces.
fn value(kind: Kind, words: Str) -> Text {
  split = words.split('|').map(word => copy word.bytes)
  parse_value(kind, split, names.parse_full("example.com")).text()
}

test "types are read in any case" {
  expect parse_kind("Mx") == :mx and parse_kind("ANAME") == :alias and parse_kind("CNAM") is none
}

test "each value has one form" {
  expect value(:aaaa, "2001:DB8:0:0::0001") == "2001:db8::1"
  expect value(:mx, "010|Mail") == "10 mail.example.com"
  expect value(:srv, "0|5|443|SIP.example.NET.") == "0 5 443 sip.example.net"
  expect value(:caa, "0|ISSUE|ca.example") == `0 "issue" "ca.example"`
  expect value(:ds, "1|8|2|AB|cd") == "1 8 2 abcd"
  expect value(:openpgpkey, "QU|JD") == "QUJD"
  expect value(:https, "1|.|port=8443|alpn=h2") == "1 . alpn=h2 port=8443"
  expect value(:https, "0|CDN") == "0 cdn.example.com"
}

test "a value that servers would send alike is the same, however it's spelled" {
  (kind, one, other) = each(
    (Kind.loc, "52|22|23|N|4|53|32|E|-2m", "52|22|23.000|N|4|53|32.000|E|-2.00m|1m|10000m|10m"),
    (Kind.https, "1|.|ipv6hint=2001:DB8:0::1", "1|.|ipv6hint=2001:db8::1"),
    (Kind.cert, "PKIX|1|RSASHA256|QUJD", "1|1|8|QUJD"),
    (Kind.ds, "1|ecdsap256sha256|2|ab", "1|13|2|ab"),
  )
  expect value(kind, one) == value(kind, other)
}

// Each of these is a part of a value. It lists what the part may mean, and each meaning's
// spellings.
type Part = List<List<Text>>

const algorithm_part: Part = [
  ["8", "08", "RSASHA256"],
  ["13", "EcdsaP256Sha256"],
  ["15", "ED25519"],
]

const location_parts: List<Part> = [
  [
    ["0|N", "0|0|0.000|s"],
    ["5|N", "05|0|n"],
    ["5|S"],
    ["5|1|N"],
    ["5|0|1|N", "5|00|1.0|N"],
    ["5|0|0.1|N", "5|0|0.100|N"],
    ["5|0|0.001|N"],
  ],
  [["0|E", "0|W"], ["179|59|59.9|E", "179|59|59.900|e"], ["179|59|59.9|W"]],
  [
    ["0", "-0.00m|1m"],
    ["2m", "2.00M|1|10000.00m|10m"],
    ["-2"],
    ["2.5", "2.50m"],
    ["2.05"],
    ["2|20m", "2|25|10000"],
    ["2|1|20"],
    ["2|1|10000|20"],
  ],
]

const service_parts: List<Part> = [
  [["1|."]],
  [["port=443", "port=0443"], ["port=8443"]],
  [["ipv6hint=::a,::b", "ipv6hint=0::B,::000a"], ["ipv6hint=::a"]],
  [["ipv4hint=192.0.2.1,192.0.2.2", "ipv4hint=192.0.2.2,192.0.2.1"], ["ipv4hint=192.0.2.1"]],
  [["mandatory=alpn,port", "mandatory=port,alpn"], ["no-default-alpn", "no-default-alpn="]],
  [["alpn=h2,h3"], ["alpn=h3,h2"], ["alpn=H2,h3"]],
]

const certificate_parts: List<Part> = [
  [["1", "PKIX"], ["3", "pgp"]],
  [["1"]],
  algorithm_part,
  [["QUJD", "QU|JD"]],
]

fn spell(parts: [Part], meanings: [Int], edit rng: Rng) -> Text {
  var words = List<Text>()
  for at, part in parts {
    words.push(rng.choice(part[meanings[at]]) else panic("it has a spelling"))
  }

  words.join("|")
}

test "two values are the same just if each part means the same" (seed: u64) {
  (kind, parts) =
    each((Kind.loc, location_parts), (Kind.svcb, service_parts), (Kind.cert, certificate_parts))
  var rng = random.new(seed)
  one = parts.map(part => Int(rng.below(part.size)))
  var other = copy one
  at = rng.below(parts.size)
  other[at] = rng.below(parts[at].size)
  is_same = value(kind, spell(parts, one, edit rng)) == value(kind, spell(parts, other, edit rng))
  expect is_same == (one == other)
}

// A value that lost a part as it was read would hide a change to that part.
test "values that differ in any one word stay different" {
  (kind, written) = each(
    (Kind.afsdb, "1|a"),
    (Kind.caa, "0|issue|a"),
    (Kind.cert, "1|2|3|QUJ1"),
    (Kind.dhcid, "QUJ1"),
    (Kind.ds, "1|8|2|a1|b1"),
    (Kind.hinfo, "a|b"),
    (Kind.https, "1|a|port=1|alpn=h1"),
    (Kind.kx, "1|a"),
    (Kind.loc, "51|N|1|W|1m"),
    (Kind.mx, "1|a"),
    (Kind.naptr, "1|2|a|b|c|d"),
    (Kind.rp, "a|b"),
    (Kind.smimea, "1|2|3|a1"),
    (Kind.spf, "v=spf1 a| mx"),
    (Kind.srv, "1|2|3|a"),
    (Kind.sshfp, "1|2|a1"),
    (Kind.svcb, "1|a|port=1"),
    (Kind.tlsa, "1|2|3|a1"),
    (Kind.txt, "a|b"),
    (Kind.uri, "1|2|a"),
  )
  words = written.split('|').map(word => copy word)
  for at, word in words {
    var changed = copy words
    changed[at] = "{word[..word.size - 1]}9"
    expect value(kind, changed.join("|")) != value(kind, written)
  }
}

test "a malformed value is refused" {
  expect value(:a, each("::1", "192.0.2", "192.0.2.256", "192.0.2.1|x")) fails Invalid { .. }
  expect value(:aaaa, "192.0.2.1") fails Invalid { .. }
  expect value(:mx, each("mail", "10", "65536|mail", "-1|mail")) fails Invalid { .. }
  expect value(:ds, "1|8|2|abc") fails Invalid { .. }
  expect value(:txt, `\#|2|0141`) fails Invalid { .. }
}

test "the issuer in a CAA record loses its case too" {
  expect value(:caa, "0|issue|CA.Example; id=Ab") == `0 "issue" "ca.example; id=Ab"`
  expect value(:caa, "0|iodef|https://ca.example/Ab") == `0 "iodef" "https://ca.example/Ab"`
}
