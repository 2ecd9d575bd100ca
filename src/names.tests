fn expand(word: Str) -> Text { parse(word, parse_full("example.com")).text() }

test "relative names are expanded" {
  expect expand("@") == "example.com"
  expect expand("www") == "www.example.com"
  expect expand("www.example.com") == "www.example.com.example.com"
  expect expand("www.example.net.") == "www.example.net"
  expect expand(".") == "."
}

test "letter case and escapes are only spelling" {
  expect parse_full("WwW.Example.COM.") == parse_full("www.example.com")
  expect parse_full(`\087ww.example.com`) == parse_full("www.example.com")
  expect parse_full(`\042.example.com`).is_wildcard()
}

test "an escaped dot is part of a label" {
  expect parse_full(`a\.b.com`).depth() == 2
  expect expand(`a\.`) == `a\..example.com`
}

test "a malformed name is refused" {
  expect expand(each("", "a..b", ".a", "..", "bücher", `a\`)) fails Invalid { .. }
}

test "a label has at most 63 bytes, and a name 255" {
  longest = "a".repeat(63)
  expect parse_full("{longest}.{longest}.{longest}.{"a".repeat(61)}").depth() == 4
  expect parse_full("{longest}.{longest}.{longest}.{"a".repeat(62)}") fails Invalid { .. }
  expect parse_full("{longest}a") fails Invalid { .. }
}

test "a name is within another by whole labels" {
  domain = parse_full("example.com")
  expect domain.is_within(domain) and parse_full("a.b.example.com").is_within(domain)
  expect not parse_full(each("badexample.com", "com", "example.com.au")).is_within(domain)
}

test "a name's text reads back as that name" (label: List<u8>) {
  if label.is_empty() or label.size > 63 { return }
  name = parse_full(label.map(byte => "\\{Int(byte).zero_pad(3)}").join("") + ".com")
  expect parse_full(name.text()) == name
}
