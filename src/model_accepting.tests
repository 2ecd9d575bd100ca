// A plain reading of the rules for accepting in README.md and NOTES.md. Like the plain name server,
// it works on text and calls nothing of the program's.
import ./model { Line, answer }

// Does to a printed report what a list of these records should, each written as in a heading.
pub fn with_accepted(plain: Str, listed: [Text]) -> Text {
  paragraphs = plain.trim_end().split_text("\n\n").list()
  var kept = List<Text>(), accepted = List<Text>(), closing = List<Text>()
  var heading: Text = "", kept_heading: Text = "", count = 0
  for paragraph in paragraphs[1..] {
    if paragraph.starts_with("== ") {
      heading = paragraph
    } else if heading == "== Alias loops ==" or heading == "== Warnings ==" {
      closing.append([heading, paragraph])
    } else if heading == "== Senders no longer allowed ==" {
      kept.append([heading, paragraph])
    } else {
      finding = paragraph.cut(' ').1 else panic("a finding begins with its number")
      if heading != "== Lost mail delivery ==" and listed.has(finding.cut_text(" was ").0) {
        accepted.push(finding)
        continue
      }

      if heading != kept_heading { kept.push(heading) }
      kept_heading = heading
      count += 1
      kept.push("{count}. {finding}")
    }
  }

  rest = paragraphs[0].cut_text(" from ").1 else panic("the first line counts the lookups")
  var opening = "{model.apex}: {count.with_noun("finding", "findings")} from {rest}"
  if not accepted.is_empty() {
    opening.add("\n{accepted.size.with_noun("finding", "findings")} accepted")
    kept.push("== Accepted ==")
  }

  for at, finding in accepted { kept.push("{count + at + 1}. {finding}") }
  kept.insert(0, opening)
  (kept + closing).join("\n\n") + "\n"
}

pub fn relies_on_host(line: Line) -> Bool { ["CNAME", "ALIAS", "MX", "SRV", "NS"].has(line.kind) }

// The warnings that a finding gives if it's listed. With any, it isn't accepted. `lookups` has
// each of its lookups as "NAME TYPE".
pub fn dead_end_warnings(after: [Line], lookups: [Text]) -> List<Text> {
  after.filter(relies_on_host).filter_map(line => {
    host = model.server_of(line.value)
    is_shown = lookups.has("{host} A") or lookups.has("{host} AAAA")
    is_dead = ["A", "AAAA"].all(kind => answer(after, host, kind) == "no answer")
    if not is_shown or not is_dead { return none }

    first = try after.find_where(each => each.owner == line.owner and each.kind == line.kind)
    "new file, line {first + 1}: {line.owner} {line.kind} still points at {host}, "
      + "which has lost its address"
  })
}
