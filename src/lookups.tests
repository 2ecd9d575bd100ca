import ./samples { name, zone }

fn answer(file: Str, asked: Str, kind: Kind) -> Text {
  look_up(zone(file), name(asked), kind).answer.text()
}

test "aliases are followed, through wildcards too" {
  file = "www CNAME a.pool\n*.pool CNAME web\nweb A 192.0.2.2\nweb A 192.0.2.1"
  expect answer(file, "www", :a) == "192.0.2.1, 192.0.2.2"
  expect answer(file, "www", :mx) == "no answer"
  expect look_up(zone(file), name("www"), :a).path.keys()
    == [name("www"), name("a.pool"), name("web")]
}

test "a listed name takes nothing from a wildcard, even of a type that it lacks" {
  file = "* MX 10 mail\nwww A 192.0.2.1\na.b A 192.0.2.1"
  expect answer(file, "other", :mx) == "10 mail.example.com"
  expect answer(file, each("www", "b", "x.www"), :mx) == "no answer"
}

test "an alias may leave the domain" {
  expect answer("shop CNAME Shops.example.net.", "shop", :txt)
    == "whatever shops.example.net answers"
}

test "an ALIAS answers only for addresses that the name lacks" {
  file = "@ ALIAS web\n@ AAAA ::2\nweb A 192.0.2.1\nweb AAAA ::1\nweb TXT x"
  expect answer(file, "@", :a) == "192.0.2.1"
  expect answer(file, "@", :aaaa) == "::2"
  expect answer(file, "@", :txt) == "no answer"
}

test "a delegated name is referred, with its glue" {
  file = "lab NS ns.lab\nlab NS ns2\nns.lab A 192.0.2.1\nns2 A 192.0.2.2\nwiki CNAME w.lab"
  expect answer(file, "wiki", :a)
    == "w.lab.example.com is delegated to ns.lab.example.com, ns2.example.com, "
      + "with ns.lab.example.com at 192.0.2.1"
}

test "a delegation's DS records are answered from above it" {
  file = "lab NS x.net.\nlab DS 1 8 2 ab"
  expect answer(file, "lab", :ds) == "1 8 2 ab"
  expect answer(file, "a.lab", :ds) == "a.lab.example.com is delegated to x.net"
}

test "a loop ends the lookup" {
  file = each("a CNAME a", "a CNAME b\nb CNAME c\nc CNAME b", "* CNAME b", "a ALIAS b\nb CNAME a")
  expect answer(file, "a", :a) == "an alias loop"
}

test "a server in another delegated subdomain comes with its glue" {
  expect answer("lab NS ns.dev\ndev NS x.net.\nns.dev A 192.0.2.1", "lab", :a)
    == "lab.example.com is delegated to ns.dev.example.com, with ns.dev.example.com at 192.0.2.1"
}
