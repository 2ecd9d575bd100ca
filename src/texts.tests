// The words are separated by "|", since some of them hold spaces.
fn text_value(words: Str) -> Value {
  Value { fields: [parse(words.split('|').map(word => copy word.bytes))] }
}

fn shown(words: Str) -> Text { text_value(words).text() }

test "a policy's first word is v=spf1" {
  expect is_policy(text_value(each("v=spf1", "V=SPF1", "v=spf1 ", "V=spf1 nonsense")))
  expect not is_policy(text_value(each("", "v=spf10 a", " v=spf1 a", "v=spf1\ta", `v=spf1"`)))
}

test "a text may look like a policy without being one, and a bare policy keeps its case" {
  (text, expected) = each(
    ("V=SPF1 MX", (true, true, `"v=spf1 mx"`)),
    ("V=SPF1", (true, true, `"V=SPF1"`)),
    ("V=SPF1MX", (false, true, `"V=SPF1MX"`)),
    ("V=SPF", (false, false, `"V=SPF"`)),
  )
  value = text_value(text)
  expect (is_policy(value), looks_like_policy(value), value.text()) == expected
}

test "a text is joined, and keeps its case" {
  expect shown(`v=DKIM1\; |p=Ab|Cd`) == `"v=DKIM1; p=AbCd"`
  expect shown("") == `""`
}

test "the names in a sender policy lose their case" {
  expect shown("v=spf1 Include:|Mail.Example.NET -ALL") == `"v=spf1 include:mail.example.net -all"`
  expect shown(`v=spf1 exists:%{L}.example.net`) == `"v=spf1 exists:%{L}.example.net"`
}

test "a macro doesn't make the case of a sender policy's names count" {
  expect shown(`v=spf1 exists:%{i}.Example.NET`) == `"v=spf1 exists:%{i}.example.net"`
}

test "in a sender policy, only the case of a macro's letter counts" {
  policy = `v=spf1 include:a.net exists:%{ir}.%%{x.%{l1r-}.b.net -all`
  at = each(0..policy.size)
  respelled = policy[..at] + policy[at..at + 1].upper_ascii() + policy[at + 1..]
  is_macro_letter = policy[at..].starts_with("ir}") or policy[at..].starts_with("l1r-}")
  expect (shown(respelled) != shown(policy)) == is_macro_letter
}

test "the domain in a DMARC address loses its case" {
  expect shown("v=DMARC1; p=none; rua=mailto:a@|Ex.com")
    == `"v=DMARC1; p=none; rua=mailto:a@ex.com"`
}

// In these texts, the letters q and z are only in the domains whose case doesn't count.
test "in a DMARC text, the case of each letter counts but in a report address's domain" {
  text = each(
    "v=DMARC1;p=none;rua=mailto:a@q.z,mailto:b@z-1.q!10m;ruf=mailto:c@q.z",
    "V = DMARC1 ; RUF = MAILTO:a@q.z , https://a@b.net/c@d, mailto:e%40f@z?cc=g@h ; p=none",
    "v=DMARC1; rua=https://a.net/mailto:b@c; ruf=mailto:d; x=mailto:e@f; arua=mailto:g@h",
    "v=DMARC1; ruf=mailto:@q; rua; rua=; =,@",
    "v=DMARC10; rua=mailto:a@b.net",
    "v=dmarc1; rua=mailto:a@b.net",
    "v=TLSRPTv1; rua=mailto:a@b.net",
    "p=none; v=DMARC1; rua=mailto:a@b.net",
  )
  for at in 0..text.size {
    respelled = text[..at] + text[at..at + 1].upper_ascii() + text[at + 1..]
    is_same = respelled == text or text[at] is 'q' | 'z'
    expect (shown(respelled) == shown(text)) == is_same
  }
}

test "a DMARC text changes in nothing but case, whatever it holds" (pieces: List<u8>) {
  parts = [";rua=", ";p=", "mailto:", "A", "@", ",", "!", "?", " ", "="]
  text = "v=DMARC1" + pieces.map(piece => parts[Int(piece) % parts.size]).join("")
  expect shown(text).lower_ascii() == "\"{text.lower_ascii()}\""
}
