// Random tests of the whole check, on which texts are alike.
import random { Rng }
import ./checks { printed_lookups, run }
import ./moves { Moves }
import ./report
import ./samples { zone }

// For each text as a report shows it, these are the records that are alike, and the ways to write
// each of those.
const alike_texts: List<(Text, List<List<Text>>)> = [
  (
    `"v=spf1 mx"`,
    [
      [`"v=spf1 mx"`, `v=spf1\ mx`, `"v=spf1 \109x"`],
      [`"v=spf1 MX"`],
      [`"v=spf1 " "mx"`, `"v=spf1 ""mx"`, `"v=spf1 "mx`, `( "v=spf1 " mx )`],
      [`"v=spf1" " mx"`, `v=spf1" mx"`],
      [`"v=spf1 mx" ""`, `"v=spf1 mx"""`],
    ],
  ),
  (
    `"v=DMARC1;rua=mailto:a@b.net"`,
    [
      [`"v=DMARC1;rua=mailto:a@b.net"`],
      [`"v=DMARC1;rua=mailto:a@B.net"`],
      [`"v=DMARC1;" "rua=mailto:a@b.net"`],
    ],
  ),
  (`"ab"`, [["ab", `"ab"`], ["a b", `"a""b"`]]),
  (`"aB"`, [["aB"]]),
]

// Returns a file with some of those records, and the answer that it gives.
fn random_texts(kind: Str, edit rng: Rng) -> (Text, Text) {
  var lines: List<Text> = ["@ {kind} z"], shown: List<Text> = [`"z"`]
  for (text, alike) in alike_texts {
    for ways in alike {
      if rng.below(alike.size + 1) > 0 { continue }

      shown.push(text)
      for _ in 0..=rng.below(2) {
        lines.push("{["@", "EXAMPLE.com."][rng.below(2)]} {kind} {ways[rng.below(ways.size)]}")
      }
    }
  }

  rng.shuffle(edit lines)
  (lines.join("\n"), shown.sorted().join(", "))
}

test "an answer has a text for each record that a server sends, and each one counts" (seed: u64) {
  kind = each("TXT", "SPF")
  var rng = random.new(seed)
  for _ in 0..20 {
    (old_file, was) = random_texts(kind, edit rng)
    (new_file, now) = random_texts(kind, edit rng)
    expected: List<Text> = if was == now { [] } else { ["example.com {kind}: {was} -> {now}"] }
    expect printed_lookups(report.write(run(zone(old_file), zone(new_file), Moves(), Set())))
      == expected
  }
}
