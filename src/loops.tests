import ./samples { short, zone }
import ./trials

fn outline(file: Str) -> List<Text> {
  example = zone(file)
  find(example, trials.choose(example, example).names)
    .map(members => { members.map(name => short(name)).join(" ") })
}

test "each loop is listed once, without the names that lead into it" {
  expect outline("a CNAME d\nd CNAME c\nc CNAME e\ne CNAME D\nz CNAME z\ny CNAME z")
    == ["c e d", "z"]
}

test "a loop may run through a wildcard or an ALIAS" {
  expect outline("* CNAME unlisted") == ["unlisted"]
  expect outline("a ALIAS b\na A 192.0.2.1\nb CNAME a") == ["a b"]
}

test "loops that only one type of address goes round are found" {
  expect outline("a ALIAS b\nb ALIAS a\nb A 192.0.2.1\nc ALIAS c\nc AAAA ::1") == ["a b", "c"]
}

test "a chain that ends is no loop, and nor is one that a delegation hides" {
  expect outline("a CNAME b\nb CNAME c\nlab NS x.net.\nx.lab CNAME x.lab").is_empty()
}
