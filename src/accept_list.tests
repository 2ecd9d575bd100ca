import ./samples { domain }
import ./syntax { InvalidLine }

fn outline(file: Str) -> List<Text> {
  parse(file, domain()).map(key => "{key.owner.text()} {key.kind.text()}")
}

test "blank lines, comments and repeats are skipped" {
  expect outline(each("", "\n \t\n", "# a A", "; a A", `# it's "odd (\`)).is_empty()
  expect outline("\u{feff}b TXT# one\r\n\r  a\tA ; two \" # three\nB txt")
    == ["b.example.com TXT", "a.example.com A"]
}

test "a name is relative, unless it ends in a dot or is within the domain" {
  expect outline("{each("www", "WWW.Example.com", "www.example.com.")} a") == ["www.example.com A"]
  expect outline("{each("@", "example.com", "EXAMPLE.com.")} MX") == ["example.com MX"]
  expect outline("www. A\nexample.net. A\n. A") == ["www A", "example.net A", ". A"]
  expect outline("com A\nbadexample.com A\n*.apps A")
    == ["com.example.com A", "badexample.com.example.com A", "*.apps.example.com A"]
  expect outline("www.example.com.example.com A") == ["www.example.com.example.com A"]
}

test "a full name may be as long as any other" {
  longest = "{"a".repeat(63)}.".repeat(3) + "a".repeat(49) + ".example.com"
  expect outline("{longest} A") == ["{longest} A"]
}

test "escapes and quotes are as in a zone file" {
  expect outline(each(`My\ Printer SRV`, `my\032printer SRV`, `"my printer" SRV`))
    == [`my\ printer.example.com SRV`]
  expect outline(`a\#b\;c A # d`) == [`a#b\;c.example.com A`]
  expect outline(`a\\#b A`) fails InvalidLine { line: 1, .. }
}

test "ANAME is ALIAS, and so is a CNAME at the domain itself" {
  expect outline("@ {each("ALIAS", "aname", "CNAME")}") == ["example.com ALIAS"]
  expect outline("www CNAME\nwww ANAME") == ["www.example.com CNAME", "www.example.com ALIAS"]
}

test "a line that isn't a name and a compared type is refused, with its number" {
  wrong_count: List<Text> = ["whm", "whm # A", "whm IN A", "whm A 192.0.2.1", "whm ( A\n)"]
  wrong_name: List<Text> = ["a..b A", "bücher A", `"" A`, `a\25 A`, "{"a".repeat(64)} A"]
  wrong_type: List<Text> = ["@ SOA", "@ RRSIG", "whm DNAME", "whm *", "A whm"]
  expect outline(
    "# first\n\n{each(wrong_count + wrong_name + wrong_type)}\nb A"
  ) fails InvalidLine { line: 3, .. }
}

test "a name that's copied from a report is that name" (label: List<u8>, kind: records.Kind) {
  if label.is_empty() or label.size > 63 { return }
  owner = names.of(domain().labels + [label])
  line = "{owner.text().replace("#", `\#`)} {kind.text()}"
  expect parse(line, domain()) == Set.of([RecordKey { owner, kind }])
}

test "any file is read or refused" (file: List<u8>) {
  listed = parse(file, domain()) catch _ { return }
  expect listed.size <= syntax.lines(file).size
}
