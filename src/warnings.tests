import random { Rng }
import ./samples { zone }

fn warn(old_file: Str, new_file: Str, planned: Str) -> List<Text> {
  find(zone(old_file), zone(new_file), moves.parse(planned), Set())
}

test "a new record that points at a server that moves gets a warning" {
  expect warn(each("", "a MX 1 mx.old.net."), "\na MX 1 mx.old.net.", "mx.old.net -> mx.new.net")
    == ["new file, line 2: a.example.com MX still points at mx.old.net, which was meant to move"]
}

test "a swap gets a warning only if it wasn't made" {
  swap = "192.0.2.1 -> 192.0.2.2\n192.0.2.2 -> 192.0.2.1"
  both = "a A 192.0.2.1\na A 192.0.2.2"
  expect warn("a A 192.0.2.1", "a A 192.0.2.2", swap).is_empty()
  expect warn(both, both, swap).is_empty()
  expect warn("a A 192.0.2.1", "a A 192.0.2.1", swap).size == 1
}

test "a policy gets one warning for each moved server that it names" {
  planned = "::1 -> ::2\nold.net -> new.net"
  expect warn("", `a TXT "v=spf1 ip6:0::1/128 a:old.net/8 redirect=old.net."`, planned) == [
    "new file, line 1: a.example.com TXT still points at ::1, which was meant to move",
    "new file, line 1: a.example.com TXT still points at old.net, which was meant to move",
  ]

  other = each(`TXT "v=spf1 ip6:::1/127 ptr:old.net"`, `SPF "v=spf1 ip6:::1"`, "TXT ip6:::1")
  expect warn("", "a {other}", planned).is_empty()
}

test "a swap in a policy gets a warning only if it wasn't made" {
  swap = "::1 -> ::2\n::2 -> ::1"
  one = `a TXT "v=spf1 ip6:::1"`
  both = `a TXT "v=spf1 ip6:::1 ip6:::2"`
  unlike = `a TXT "v=spf1 ip6:::1 -ip6:::2"`
  expect warn(one, `a TXT "v=spf1 ip6:::2"`, swap).is_empty()
  expect warn(both, both, swap).is_empty()
  expect warn(one, one + each("", "\na TXT token"), swap).size == 1
  expect warn(unlike, unlike, swap).size == 2
}

test "a record outside the domain gets a warning" {
  expect warn("a TXT x\nwww. A 192.0.2.1", "", "")
    == ["old file, line 2: www A is outside example.com, so it was ignored"]
}

// Each key, in the ways that a record may give it.
const keys: List<List<Text>> = [
  ["257 3 13 abcdefgh", "256 3 ED25519 ( abc d efgh )", `\# 10 0101030d 69B71D79f821`],
  ["257 3 13 abcdefgH", `257 3 13 "abcd" efgH`],
  ["257 3 13 abcd", `\# 7 01 01 03 0d69b71d`],
  ["257 3 13 AA==", "257 3 8 AA= =", `\# 5 0101030d00`],
]

// Returns a file of keys, and for each line, which key it gives the domain itself.
fn random_keys(edit rng: Rng) -> (Text, List<Size?>) {
  var file = "", own = List<Size?>()
  for _ in 0..rng.below(5) {
    key = rng.below(keys.size)
    place = rng.below(5)
    start =
      ["@ DNSKEY", "EXAMPLE.com. 60 IN dnskey", "@ CDNSKEY", "lab DNSKEY", "x.net. DNSKEY"][place]
    file.add("{start} {keys[key][rng.below(keys[key].size)]}\n")
    own.push(if place < 2 { key } else { none })
  }

  (file, own)
}

test "there's one warning just if one of the domain's own keys is gone" (seed: u64) {
  var rng = random.new(seed)
  for _ in 0..20 {
    (old_file, old_keys) = random_keys(edit rng)
    (new_file, new_keys) = random_keys(edit rng)
    warned = warn(old_file, new_file, "")
    if old_keys.find_where(key => key is not none and not new_keys.has(key)) is some(at) {
      expect warned == [
        "old file, line {at + 1}: example.com is signed with a key that the new file lacks, "
          + "so check its DS record at the registrar",
      ]
    } else {
      expect warned.is_empty()
    }
  }
}

test "a key that's cut short, or isn't whole bytes, is still compared" {
  record = "@ DNSKEY " + each("", "257 3", `\#`, `\# 2 0101`, `\# 5 0101030d0`)
  expect warn(record, record, "").is_empty()
  expect warn(record, "@ DNSKEY 257 3 13 AA==", "").size == 1
}
