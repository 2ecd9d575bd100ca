fn domain_of(file: Str) -> Text? {
  named_by(entries.split(file)).map(domain => domain.name.text())
}

test "a file names its domain by its SOA record, or by an opening $ORIGIN" {
  expect domain_of("Example.com. SOA x") == "example.com"
  expect domain_of("$ORIGIN com.\nexample SOA x") == "example.com"
  expect domain_of("$ORIGIN example.com.\nwww A 192.0.2.1\n$ORIGIN lab") == "example.com"
  expect domain_of("@ SOA x") is none
  expect domain_of("$ORIGIN example.com.\n@ NS x\n SOA x") == "example.com"
  expect domain_of("www A 192.0.2.1\n$ORIGIN lab.example.com.") is none
}
