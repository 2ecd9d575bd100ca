import ./syntax { InvalidLine }

fn listing(file: Str) -> List<Text> {
  read(entries.split(file), names.parse_full("example.com")).records.map(record => {
    "{record.line} {record.owner.text()} {record.kind.text()} {record.value.text()}"
  })
}

test "owners and targets are expanded by the origin that's in force" {
  file = """
    $TTL 1h
    @ IN SOA ns1 admin ( 1 2
      3 4 5 )
      IN 300 MX 10 mail
    WWW 1h30m in cname @
    $origin lab
    db A 192.0.2.1
    $ORIGIN example.com.
      PTR db
    in.example.com. A 192.0.2.2
    300 A 192.0.2.3
    """
  expect listing(file) == [
    "4 example.com MX 10 mail.example.com",
    "5 www.example.com CNAME example.com",
    "7 db.lab.example.com A 192.0.2.1",
    "9 db.lab.example.com PTR db.example.com",
    "10 in.example.com A 192.0.2.2",
    "11 300.example.com A 192.0.2.3",
  ]
}

test "the domain may lack its final dot in $ORIGIN and SOA, but nowhere else" {
  expect listing("$ORIGIN example.com\nexample.com SOA x\nexample.com A 192.0.2.1")
    == ["3 example.com.example.com A 192.0.2.1"]
  expect listing("$ORIGIN com\na TXT x\n$ORIGIN example.com\nb TXT x")
    == [`2 a.com.example.com TXT "x"`, `4 b.example.com TXT "x"`]
}

test "in quotes, an escaped character is just that character, in any kind of string" {
  (start, end) =
    each(("TXT ", ""), ("TXT ", " 1 41"), ("SPF a ", ""), ("HINFO ", " a"), ("URI 1 1 ", ""))
  for code in 32..127 {
    character = Char(u8(code))
    if character.is_digit() { continue }

    expect listing("@ {start}\"\\{character}\"{end}")
      == listing("@ {start}\\{code.zero_pad(3)}{end}")
  }
}

test "a value in hex is refused" {
  expect listing(each(`@ TXT \#`, `@ TXT \# 2 0141`, `@ A ( \# 4 c0000201 )`)) fails InvalidLine {
    line: 1,
    ..,
  }
}

test "the records that sign a zone are left out" {
  expect listing("@ DNSKEY 257 3 13 AA==\nabc NSEC3 1 0 0 - def A\n RRSIG x").is_empty()
}

test "an SOA record doesn't swallow the records after it" {
  expect listing("@ SOA a b 1 2 3 4 5\r@ MX 10 mail\r") == ["2 example.com MX 10 mail.example.com"]
  expect listing("@ SOA a b ( 1 2 3 4 5 ) @ MX 10 mail") fails InvalidLine { line: 1, .. }
}

test "a record that follows a line that's left out is read or refused, but never dropped" {
  left_out = each(
    "$TTL 1h",
    "$ORIGIN example.com.",
    "@ SOA a b ( 1 2 3 4 5 )",
    "@ DNSKEY 257 3 13 AA==",
    "@ CDNSKEY 0 3 0 0",
    "@ CDS 1 13 2 ab",
    "@ ZONEMD 1 1 1 ab CD",
    "@ NSEC3PARAM 1 0 0 -",
    `@ NSEC \# 4 0000 0140`,
    "@ RRSIG MX 13 2 300 20270201000000 20270101000000 1 example.com. QUJD TXT AA==",
    "@ NSEC a A NS SOA MX TXT AAAA RRSIG NSEC",
    "abc NSEC3 1 0 0 - def CNAME RRSIG",
  )
  record = each("@ MX 10 mail", "www 300 IN A 192.0.2.1", "www IN CNAME web", "@ TXT \"v=spf1 mx\"")
  expect listing(left_out + each("", " ; note") + each("\n", "\r\n", "\r") + record)
    == listing("\n{record}")

  // This is the limit that README.md gives: all of these words could be more of a key.
  if left_out == "@ CDNSKEY 0 3 0 0" and record == "www IN CNAME web" { return }
  expect listing("{left_out} {record}") fails InvalidLine { line: 1, .. }
}

test "a key, a signature or a digest takes just the characters of its encoding" {
  base64 = "abcdefghijklmnopqrstuvwxyz0123456789+/="
  hex = "0123456789abcdef"
  (start, allowed) = each(
    ("DNSKEY 257 3 ED25519", base64),
    ("CDNSKEY 257 3 13", base64),
    ("RRSIG A 13 2 300 20270201000000 20270101000000 1 example.com.", base64),
    ("CDS 1 RSASHA256 2", hex),
    ("ZONEMD 1 1 1", hex),
    (`DNSKEY \# 4`, hex),
  )
  before = each("", "ab\n")
  for code in 33..127 {
    character = Char(u8(code))
    if character is '"' | '(' | ')' | ';' | '\\' { continue }

    file = "\n@ {start} ( {before} a{character} )"
    if allowed.contains("{character.lower_ascii()}") {
      expect listing(file).is_empty()
    } else {
      expect listing(file) fails InvalidLine { line: 2, .. }
    }
  }
}

test "only more padding may follow a key's padding" {
  expect listing("@ DNSKEY 257 3 13 " + each("AA= =", "AA ==", "A A==")).is_empty()
  expect listing("@ DNSKEY 257 3 13 " + each("AA== www", "AAA= www", "A=AA")) fails InvalidLine {
    ..,
  }
}

test "a list of types takes any type, compared or not, and nothing else" {
  start = each("@ NSEC a.example.com.", "abc NSEC3 1 0 0 - def")
  expect listing(start + each("", " a Ns DNAME CSYNC NSAP-PTR NXNAME ALIAS TYPE65534 type1"))
    .is_empty()
  expect listing(
    start + each(" www", " A IN", " A 300", " TYPE", " TYPE65536", " A a.net.")
  ) fails InvalidLine { line: 1, .. }
}

test "what can't be compared is refused, with its line" {
  line = each(
    "www CNAM x",
    "www 300 IN",
    "www CH A 192.0.2.1",
    " www A 192.0.2.1",
    "old DNAME example.net.",
    "example.net. SOA x",
    "$INCLUDE other",
    "$GENERATE 1-9 h$ A 192.0.2.$",
    "$ORIGIN",
    "$TTL soon",
  )
  expect listing("; first\n{line}") fails InvalidLine { line: 2, .. }
}
