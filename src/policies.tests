import ./samples { domain, zone }

// Returns the verdict at the domain, and then any terms that weren't checked.
fn judged(policy: Str, others: Str = "", address: Str = "192.0.2.1") -> Text {
  policies = Policies(zone("@ TXT \"v=spf1 {policy}\"\n{others}"), [domain()])
  judgment = policies.judge(domain(), addr.parse(address) else panic("it's an address"))
  ([copy judgment.verdict.word] + judgment.unchecked).join(" ")
}

test "the first term that matches decides, and with none the verdict is neutral" {
  expect judged("ip4:192.0.2.2 ~ip4:192.0.2.3/30 all") == "softfail"
  expect judged("ip6:::/0 -all ip4:192.0.2.1") == "fail"
  expect judged("-ip4:0.0.0.0/0 ip6:::/64", address: each("::1", "::ffff:192.0.2.1")) == "pass"
  expect judged(each("", "ip4:192.0.2.2", `exp=%{d} x=%{d}`)) == "neutral"
}

test "a and mx follow the file's aliases and wildcards" {
  hosts = "@ MX 1 mail\nmail CNAME x.w\n*.w A 192.0.2.9\n*.w AAAA ::9\nloop CNAME loop"
  expect judged(each("a:mail.example.com/24", "mx/24"), hosts) == "pass"
  expect judged(each("a/0", "mx//0", "mx:mail.example.com/0", "a:loop.example.com"), hosts)
    == "neutral"
  expect judged("-mx/0 mx//120", hosts, "::1") == "pass"
  expect judged("mx a:a..example.com", "@ MX 0 .") == "neutral"
}

test "an include matches only if its policy passes, and a redirect comes last" {
  others = "y TXT \"v=spf1 a\"\ny A 192.0.2.1\nn TXT \"v=spf1 -all\""
  expect judged("include:n.example.com ~include:y.example.com", others) == "softfail"
  expect judged("redirect=n.example.com mx", others) == "fail"
  expect judged("redirect={each("n", "gone")}.example.com ?all", others) == "neutral"
}

test "a broken policy is a permerror, but only if it's reached" {
  expect judged("all", "@ TXT V=SPF1") == "permerror"
  expect judged("all", "@ SPF v=spf1\n@ TXT v=spf10") == "pass"
  expect judged("all " + each("bad", "exp=a.net exp=a.net", "redirect=a.net redirect=a.net"))
    == "permerror"

  term = each("include:", "redirect=") + each("x.example.com", "x..net")
  broken = each("", "x TXT hello", "x CNAME x", "x TXT \"v=spf1 all bad\"")
  expect judged(term, broken) == "permerror"
  expect judged("ip4:192.0.2.1 {term}", broken) == "pass"
}

test "an eleventh lookup is a permerror, counting just those that are reached" {
  expect judged("a ".repeat(10) + "ip4:192.0.2.1 a") == "pass"
  expect judged("a ".repeat(9) + "ptr exists:x.net all") == "permerror ptr"
  expect judged(each("include:", "redirect=") + "example.com") == "permerror"

  inner = "x TXT \"v=spf1 -ip4:192.0.2.1 {"a ".repeat(9)}\""
  expect judged("include:x.example.com a all", inner) == "pass"
  expect judged("include:x.example.com a all", inner, "192.0.2.2") == "permerror"
}

test "what the file can't settle is passed over, and listed once" {
  others = "lab NS ns.lab\nns.lab A 192.0.2.1\nout CNAME x.net."
  unchecked = `-ptr a:%{D} a:ns.lab.example.com mx:out.example.com include:x.net redirect=y.net`
  expect judged("{unchecked} -ptr", others) == "neutral {unchecked}"

  half_known = "@ A 192.0.2.9\n@ ALIAS x.net."
  expect judged("a -all", half_known) == "fail"
  expect judged("a -all", half_known, "::1") == "fail a"
}

test "mx still matches by a host whose address the file gives" {
  hosts = "@ MX 1 x.net.\n@ MX 2 mail\nmail A 192.0.2.1"
  expect judged("~mx -all", hosts) == "softfail"
  expect judged("~mx -all", hosts, "192.0.2.2") == "fail ~mx"
}
