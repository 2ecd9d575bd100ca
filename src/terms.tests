import ./samples { name }

fn text_value(text: [u8]) -> Value {
  records.parse_value(:txt, [copy syntax.escape(text, `\`).bytes], samples.domain())
}

fn term(word: Str) -> Term { parse(text_value("v=spf1 {word}"))[1] }

test "a qualifier gives a term's verdict" {
  expect ["a", "+a", "-a", "~a", "?a"].map(word => copy term(word).verdict.word)
    == ["pass", "pass", "fail", "softfail", "neutral"]
}

test "a and mx take a host, and a prefix length for each family" {
  expect term("a").meaning == :a(:own_name, Lengths { ipv4: 32, ipv6: 128 })
  expect term("a//0").meaning == :a(:own_name, Lengths { ipv4: 32, ipv6: 0 })
  expect term("MX:Mail.example.com./24//64").meaning
    == :mx(:host(name("mail")), Lengths { ipv4: 24, ipv6: 64 })
  expect term(`a:x/1:\y.example.com/8`).meaning
    == :a(:host(name(`x/1:\\y`)), Lengths { ipv4: 8, ipv6: 128 })
}

test "a target may have macros, or be no possible name" {
  expect term("include:" + each(`%{d}`, `%{Ir}.x.net.`, `%{l10r+-}%%`, "a%_%-.net")).meaning
    == :include(:macro)
  expect term("redirect=" + each("a..net", ".net", "{"x".repeat(64)}.net")).meaning
    == :redirect(:impossible)
}

test "other terms that the grammar allows" {
  expect term(each("ptr", "?ptr:x.net", "exists:x.1-2")).meaning is :exists_or_ptr
  expect term("exp=why.example.com").meaning is :explanation
  expect term(each("", "a=", "include=x.net", `x-1._=%{t}:/`)).meaning is :ignored
}

test "a term that breaks the grammar is malformed" {
  words = "+ ++a al all:x.net all/8 include include: include:x.net/24 exists ptr/8 ptr: "
    + "ip4 ip4:192.0.2 ip4:192.0.2.01 ip4:::1 ip4:192.0.2.1/33 ip4:192.0.2.1/08 ip4:192.0.2.1/ "
    + "ip4:192.0.2.1//32 ip6:192.0.2.1 ip6:::1/129 a: a/ a/33 a//129 a/24/64 a//64/24 a///8 "
    + "a:mail a:mail. a:192.0.2.1 a:x.-net a:x.net- a:x.n_t a:x.net.. a:é.net a\tmx "
    + "-redirect=x.net redirect= redirect:x.net exp= =x 1a=x x=% "
    + `a:%.net a:%{}.net a:%{z}.net a:%{t}.net a:%{d0}.net a:%{dr1}.net a:%{d.net a:%{d}net`
  for word in words.split(' ') { expect (word, term(word).meaning) == (word, :malformed) }
}

test "a term names a server if it has a single address, or a host that can move" {
  expect term(each("ip4:192.0.2.1", "-ip4:192.0.2.1/32")).mention()?.server.text() == "192.0.2.1"
  expect term("ip6:2001:DB8:0::1/128").mention()?.server.text() == "2001:db8::1"
  for word in ["a:x.net/24", "mx:x.net", "~include:x.net.", "redirect=x.net"] {
    expect term(word).mention()?.server.text() == "x.net"
  }

  for word in ["ip4:192.0.2.0/31", "a", "ptr:x.net", "exists:x.net", "exp=x.net", "a:%%.net"] {
    expect term(word).mention() is none
  }
}

const pieces: List<Text> = [
  "a",
  "mx",
  "ip6",
  "exp",
  ":",
  "=",
  "/",
  "%",
  "\{",
  "}",
  "d",
  "0",
  "1",
  ".",
  "-",
  " ",
  "\\",
  "\"",
]

test "any policy is read, and its terms' words are all of its text" (picks: List<u8>) {
  value = text_value(
    "v=spf1 ".bytes + picks.flat_map(pick => {
      if pick < 240 { copy pieces[Int(pick) % pieces.size].bytes } else { [pick] }
    })
  )

  expect text_value(parse(value).map(each => each.word).join(" ")) == value
}
