import ./samples { short, zone }

fn tried_names(before: Str, after: Str) -> Text {
  tried = choose(zone(before), zone(after)).names
  tried.map(name => short(name)).join(" ")
}

test "every name that either file lists or points at is tried" {
  expect tried_names("a.b A 192.0.2.1\n@ MX 1 mail", "www CNAME x.net.") == "@ b a.b mail www"
}

test "a gap is tried if either side has a wildcard or a delegation over it" {
  expect tried_names("* A 192.0.2.1\nboth TXT x", "both TXT x\nnew TXT x") == "@ * both new *.new"
  expect tried_names("", "lab NS x.net.") == "@ lab *.lab"
}

test "a name with no room below it has no gap" {
  longest = "{"a".repeat(63)}.".repeat(3) + "a".repeat(49)
  tried = choose(zone("* TXT x"), zone("{longest} TXT x")).names
  expect tried.all(name => name.fits()) and tried.has(samples.name(longest))
}

test "each type in either file is tried, apart from aliases and delegations" {
  expect choose(zone("a TXT x\nb CNAME a"), zone("c NS x.net.\nd PTR a")).kinds
    == [:a, :aaaa, :mx, :ptr, :txt]
}
