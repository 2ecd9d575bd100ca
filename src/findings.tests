import ./samples { short, zone }

// One line for each finding: its severity, its cause and its lookups.
fn outline(old_file: Str, new_file: Str, planned: Str = "") -> List<Text> {
  before = zone(old_file)
  after = zone(new_file)
  find(before, after, moves.parse(planned), trials.choose(before, after)).findings.map(finding => {
    asked = finding.changes.map(change => "{short(change.name)} {change.kind.text()}").join(", ")
    cause = finding.cause()
    "{finding.severity().name} by {short(cause.owner)} {cause.kind.text()}: {asked}"
  })
}

test "files that are written differently but answer alike have no findings" {
  expect outline(
    "@ NS ns.old.net.\nwww CNAME web\nweb A 192.0.2.1\nweb A 192.0.2.2\nx A 192.0.2.3\n* A 192.0.2.3",
    "@ NS ns.new.net.\nWEB A 192.0.2.2\nweb A 192.0.2.1\nwww ALIAS Web\n* A 192.0.2.3\nx CNAME y",
  ).is_empty()
}

test "changes are grouped under their cause" {
  aliases = "www CNAME web\nblog CNAME www\n"
  expect outline(aliases + "web A 192.0.2.1", aliases + "web A 192.0.2.2")
    == ["changed_answer by web A: blog A, web A, www A"]
}

test "lost answers come before changed ones, and those before new ones" {
  expect outline("b TXT x\nc TXT x", "a TXT x\nb TXT X") == [
    "lost_answer by c TXT: c TXT",
    "changed_answer by b TXT: b TXT",
    "new_answer by a TXT: a TXT",
  ]
}

test "a new name takes itself and the gap below it away from a wildcard" {
  expect outline("* A 192.0.2.1", "* A 192.0.2.1\nx TXT new")
    == ["lost_answer by x TXT: x A, *.x A, x TXT"]
}

test "aliases to different names in one delegated subdomain differ" {
  expect outline("lab NS x.net.\nwww CNAME a.lab", "lab NS x.net.\nwww CNAME b.lab")
    == ["changed_answer by www CNAME: www A, www AAAA, www MX"]
}

test "glue counts for a server in another delegated subdomain" {
  servers = "lab NS ns.dev\ndev NS ns.lab\n"
  found = outline(servers + "ns.dev A 192.0.2.1", servers + each("", "ns.dev A 192.0.2.2"))
  expect found.size == 1 and found[0].starts_with("changed_answer by ns.dev A: lab A,")
}

test "a planned move is no finding, and nor is one that wasn't made" {
  planned = "192.0.2.1 -> 192.0.2.2"
  old_file = "a A 192.0.2.1\nb A 192.0.2.1\nc A 192.0.2.1"
  new_file = "a A 192.0.2.2\nb A 192.0.2.1\nc A 192.0.2.3"
  expect outline(old_file, new_file, planned) == ["changed_answer by c A: c A"]
}

const mail_zone = "@ MX 10 mail\nmail A 192.0.2.25\n@ A 192.0.2.80\n"

test "lost mail comes first, then other changes to mail" {
  old_file = "a TXT x\nb TXT \"v=spf1 mx\"\nz MX 10 mx.example.net."
  expect outline(old_file, "b TXT \"v=spf1 a\"")
    == ["lost_mail by z MX: z MX", "changed_mail by b TXT: b TXT", "lost_answer by a TXT: a TXT"]
}

test "mail is lost when its records go, or lead nowhere" {
  mx = each("", "@ MX 0 .", "@ MX 10 mail.example.com", "@ MX 10 circle\ncircle CNAME circle")
  expect outline(mail_zone, mail_zone.replace("@ MX 10 mail", mx))[0] == "lost_mail by @ MX: @ MX"
}

test "mail is lost when its last server loses its address" {
  expect outline(mail_zone, "@ MX 20 mail\n@ A 192.0.2.80")
    == ["lost_mail by mail A: mail A", "changed_mail by @ MX: @ MX"]

  backup = "@ MX 20 mx.example.net.\n"
  expect outline(backup + mail_zone, backup + "@ MX 10 mail\n@ A 192.0.2.80")
    == ["changed_mail by mail A: mail A"]
}

test "a planned move doesn't hide lost mail" {
  moved = mail_zone.replace("10 mail", "10 mx")
  planned = "mail.example.com -> mx.example.com"
  expect outline(mail_zone, moved, planned) == ["lost_mail by @ MX: @ MX"]
  expect outline(mail_zone, moved + "mx A 192.0.2.26", planned) == ["new_answer by mx A: mx A"]
}

const web_wildcard = "* A 192.0.2.80\n"

test "a wildcard can't stand in for a mail server at any step, or by a move to its name" {
  planned = "mail.example.com -> mx.example.com"
  new_file =
    each("@ MX 10 mx", "@ MX 10 mx\nmx CNAME gone", "@ MX 10 in\nin ALIAS mx", "@ ALIAS mx")
  expect outline(mail_zone + web_wildcard, web_wildcard + new_file, planned)[0]
    == "lost_mail by @ MX: @ MX"
}

test "a stand-in counts if it ends where any old mail server is after the moves" {
  old_file = "@ MX 10 mail\n@ MX 20 mx.old.net.\nmail A 192.0.2.25"
  wildcard = each("A 192.0.2.25", "CNAME mx.new.net.")
  found = outline(old_file, "@ MX 10 mx\n* {wildcard}", "mx.old.net -> mx.new.net")
  expect found[0] == "changed_mail by @ MX: @ MX"
  expect outline(old_file, "@ MX 10 mx\n* CNAME mx.old.net.", "mx.old.net -> mx.new.net")[0]
    == "lost_mail by @ MX: @ MX"
}

test "an old mail server counts if its addresses are unchanged, or were a wildcard's before" {
  old_file = "@ MX 10 mail\nmail A 192.0.2.25\n* A 192.0.2.25"
  expect outline(old_file, "@ MX 20 mail\n* A 192.0.2.25", "192.0.2.25 -> 192.0.2.26")[0]
    == "changed_mail by @ MX: @ MX"
  expect outline("@ MX 10 mail\n* A 192.0.2.25", "@ MX 10 mail\n* A 192.0.2.26")[0]
    .starts_with("changed_mail by * A")
}

test "a domain with no MX record is its own mail server, which a wildcard can't replace" {
  old_file = "@ ALIAS web\nweb A 192.0.2.1"
  expect outline(old_file, "@ ALIAS web\n" + web_wildcard)[0].starts_with("lost_mail by web A: @ A")
  expect outline(old_file, "{old_file}\n@ MX 10 mx\n{web_wildcard}")[0] == "lost_mail by @ MX: @ MX"
  expect outline(old_file, "{old_file}\n@ MX 10 mx\n* CNAME web")[0] == "changed_mail by @ MX: @ MX"
}

test "an address is no mail server, unless the name already had it as one" {
  both = "@ MX 10 mx.example.net.\n@ MX 20 192.0.2.25.\n"
  expect outline(both, "@ MX 20 192.0.2.26.") == ["lost_mail by @ MX: @ MX"]
  expect outline(both, each("@ MX 30 192.0.2.25.", "@ MX 20 192.0.2.26.net."))
    == ["changed_mail by @ MX: @ MX"]
  expect outline(both + "a MX 10 x.net.", both + "a MX 10 192.0.2.25.")
    == ["lost_mail by a MX: a MX"]
}

test "a host's move doesn't excuse the MX and TXT records that an alias drops" {
  old_file = "shop A 192.0.2.1\nshop MX 10 mx.example.net.\nshop TXT x"
  expect outline(old_file, "shop CNAME lb.new.net.", "shop.example.com -> lb.new.net")
    == ["changed_mail by shop CNAME: shop MX, shop TXT"]

  hosts = "a MX 10 mx.example.net.\nb MX 10 other.example.net.\n"
  expect outline(hosts + "www CNAME a", hosts + "www CNAME b", "a.example.com -> b.example.com")
    == ["changed_mail by www CNAME: www MX"]
}

test "mail isn't lost if the name's own address is its mail server's" {
  expect outline("@ MX 10 @\n@ A 192.0.2.1", "@ A 192.0.2.2", "192.0.2.1 -> 192.0.2.2")
    == ["changed_mail by @ MX: @ MX"]
}

test "a move of the web server doesn't excuse mail that falls back to it" {
  expect outline(mail_zone, "mail A 192.0.2.25\n@ A 192.0.2.81", "192.0.2.80 -> 192.0.2.81")
    == ["lost_mail by @ MX: @ MX"]
}

test "mail is lost if it falls back to where its server has moved from" {
  swap = "192.0.2.25 -> 192.0.2.80\n192.0.2.80 -> 192.0.2.25"
  expect outline(mail_zone, "mail A 192.0.2.80\n@ A 192.0.2.25", swap)
    == ["lost_mail by @ MX: @ MX"]
  expect outline(
    "@ MX 10 a.net.\n@ ALIAS b.net.",
    "@ ALIAS a.net.",
    "a.net -> b.net\nb.net -> a.net",
  ) == ["lost_mail by @ MX: @ MX"]
}

test "mail that falls back to only some of its server's addresses is lost" {
  hosts = "mail A 192.0.2.1\nmail A 192.0.2.2\n@ A 192.0.2.1\n"
  expect outline(hosts + "@ MX 10 mail", hosts) == ["lost_mail by @ MX: @ MX"]
}

test "only the domain itself is taken to get mail with no MX record" {
  expect outline("@ A 192.0.2.1\nwww A 192.0.2.1", "")
    == ["lost_mail by @ A: @ A", "lost_answer by www A: www A"]
}

test "a new name loses the mail that a wildcard took for it" {
  wildcard = "* MX 10 mx.example.net.\n"
  expect outline(wildcard, wildcard + "shop A 192.0.2.1")
    == ["lost_mail by shop A: shop MX, *.shop MX, shop A"]
}

test "signing keys concern mail, and other texts beside a sender policy don't" {
  policy = "@ TXT \"v=spf1 mx\"\n"
  expect outline(policy + "@ TXT x\nk._domainkey TXT y", policy)
    == ["changed_mail by k._domainkey TXT: k._domainkey TXT", "changed_answer by @ TXT: @ TXT"]
}
