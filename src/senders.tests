import ./samples { short, zone }

fn outline(refusal: Refusal) -> Text {
  sender: Text = if refusal.sender is :known(from, to) { "{from} {to}" } else { "stranger" }
  "{short(refusal.name)} {sender} {refusal.verdict.word}"
}

fn refused(old_file: Str, new_file: Str, planned: Str = "") -> List<Text> {
  find(zone(old_file), zone(new_file), moves.parse(planned)).map(outline).sorted()
}

test "senders come from the old addresses, the policies' single addresses and the table" {
  old_file = """
    @ TXT "v=spf1 all"
    a A 192.0.2.1
    lab NS ns.lab
    ns.lab AAAA ::1
    _x TXT "v=spf1 -ip4:192.0.2.2/32 ip4:192.0.2.8/31 bad"
    b SPF "v=spf1 ip4:192.0.2.7"
    x.net. A 192.0.2.6
    """
  expect refused(old_file, "c A 192.0.2.5", "192.0.2.3 -> 192.0.2.4") == [
    "@ 192.0.2.1 192.0.2.1 none",
    "@ 192.0.2.2 192.0.2.2 none",
    "@ 192.0.2.3 192.0.2.4 none",
    "@ ::1 ::1 none",
  ]
}

test "a name is checked if its own record answered, and the new file still speaks for it" {
  old_file = ["a", "*.w", "b._c", "_d", "lab", "out", "cut"]
    .map(owner => "{owner} TXT \"v=spf1 ip6:::1\"\n")
    .join("")
  expect refused(old_file + "lab NS x.net.\nwww CNAME a", "out CNAME x.net.\ncut NS x.net.")
    == ["*.w ::1 ::1 none", "a ::1 ::1 none", "b._c ::1 ::1 none"]
}

test "each replacement has to pass, and the address that it left needn't" {
  old_file = `@ TXT "v=spf1 ip6:::1"`
  new_file = `@ TXT "v=spf1 ip6:::2"`
  expect refused(old_file, new_file, "::1 -> ::2\n::2 -> ::3").is_empty()
  expect refused(old_file, new_file, "::1 -> ::1 ::2 ::3")
    == ["@ ::1 ::1 neutral", "@ ::1 ::3 neutral"]
}

test "moving a host's name moves no sender" {
  policy = "@ TXT \"v=spf1 mx -all\"\n"
  expect refused(
    policy + "@ MX 1 a\na AAAA ::1",
    policy + "@ MX 1 b\nb AAAA ::2",
    "a.example.com -> b.example.com",
  ) == ["@ ::1 ::1 fail"]
}

fn reports_stranger(was: Str, now: Str) -> Bool {
  others = "\nall TXT \"v=spf1 +all\"\nweb A 192.0.2.1"
  refused("@ TXT \"v=spf1 {was}\"{others}", "@ TXT \"v=spf1 {now}\"{others}")
    .any(line => line.contains(" stranger "))
}

test "a stranger is in no network, however wide, but matches all in an included policy" {
  gone = "include:gone.example.com"
  wide = each("ip4:0.0.0.0/0 ip6:::/0", "-ip4:0.0.0.0", "-ip6:::", "a:web.example.com/0")
  expect reports_stranger("-all", "{wide} {gone}")
  expect not reports_stranger("-all", "{each("-all", "include:all.example.com")} {gone}")
}

test "a stranger counts only if its permerror is new, and no sender at the name is refused" {
  expect reports_stranger(each("-all", ""), each("bad", "ptr ".repeat(11)))
  expect not reports_stranger("ptr ".repeat(11), "bad")
  expect not reports_stranger("ip4:192.0.2.1", "bad")
  expect not reports_stranger("?all", "-all")
}
