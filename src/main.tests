// These tests run the real main on a simulated machine.
import server/scenarios { CommandResult, run_command, start_command, write_file }

pub fn with_files(old_file: Str, new_file: Str, scene: fn()) {
  scenarios.run(main, autostart: false, () => {
    write_file("old", old_file)
    write_file("new", new_file)
    scene()
  })
}

pub fn refusal(message: Str) -> CommandResult {
  CommandResult { exit_code: 2, stderr: "movecheck: {message}\n" }
}

test "the report shows each cause with its lookups" with scenarios {
  old_file = "* A 192.0.2.1\nshop CNAME a.example.net.\nwww CNAME web"
  new_file = "* A 192.0.2.1\nshop CNAME b.example.net.\nwww CNAME web\nweb AAAA ::1"
  expected = """
    example.com: 2 findings from 18 trial lookups

    == Lost answers ==

    1. web.example.com AAAA was added
       new file, line 4: ::1
       lookup web.example.com A
         old: 192.0.2.1 (from *.example.com)
         new: no answer
       lookup *.web.example.com A (or any unlisted name in its place)
         old: 192.0.2.1 (from *.example.com)
         new: no answer
       lookup www.example.com A
         old: 192.0.2.1 (from *.example.com)
         new: no answer (from web.example.com)
       lookup web.example.com AAAA
         old: no answer (from *.example.com)
         new: ::1
       lookup www.example.com AAAA
         old: no answer (from *.example.com)
         new: ::1 (from web.example.com)

    == Changed answers ==

    2. shop.example.com CNAME was changed
       old file, line 2: a.example.net
       new file, line 2: b.example.net
       lookup shop.example.com A, AAAA, MX
         old: whatever a.example.net answers
         new: whatever b.example.net answers

    """
  with_files(old_file, new_file, () => {
    expect run_command("old new -d example.com") == CommandResult { exit_code: 1, stdout: expected }
  })
}

test "loops are listed even if no answer differs, and one in the new file fails" with scenarios {
  heading = "example.com: 0 findings from 9 trial lookups\n\n== Alias loops ==\n\n"
  members = "a.example.com -> b.example.com -> a.example.com\n"
  with_files("$ORIGIN example.com.\nb CNAME a\na CNAME b", "a A 192.0.2.1", () => {
    expect run_command("old old")
      == CommandResult { exit_code: 1, stdout: "{heading}new file: {members}old file: {members}" }
    expect run_command("old new").stdout.ends_with("== Alias loops ==\n\nold file: {members}")
  })
}

test "a quoted # and the case of a DMARC address's domain make no finding" with scenarios {
  old_file = """
    $ORIGIN ex.com.
    @ TXT "\\#"
    _dmarc TXT "v=DMARC1; p=none; rua=mailto:a@Ex.com,mailto:b@Reports.Example; ruf=mailto:c@EX.COM"
    """
  new_file = """
    $ORIGIN ex.com.
    @ TXT "#"
    _dmarc TXT "v=DMARC1; p=none; rua=mailto:a@ex.com,mailto:b@reports.example; ruf=mailto:c@ex.com"
    """
  stdout = "ex.com: 0 findings from 8 trial lookups\n"
  with_files(old_file, new_file, () => {
    expect run_command("old new") == CommandResult { stdout }
  })
}

test "a second policy counts, though it differs only in case or in its cuts" with scenarios {
  old_file = """
    $ORIGIN ex.com.
    @ A 192.0.2.1
    @ MX 10 mail
    mail A 192.0.2.25
    @ TXT "v=spf1 mx -all"
    _dmarc TXT "v=DMARC1; p=reject"
    """
  new_file = """
    $ORIGIN ex.com.
    @ A 192.0.2.1
    @ MX 10 mail
    mail A 192.0.2.25
    @ TXT "v=spf1 mx -all"
    _dmarc TXT "v=DMARC1; p=reject"
    @ TXT "v=spf1 MX -all"
    _dmarc TXT "v=DMARC1; " "p=reject"
    """
  stdout = """
    ex.com: 2 findings from 12 trial lookups

    == Senders no longer allowed ==

    ex.com: 192.0.2.25 gets permerror

    == Other changes to mail ==

    1. ex.com TXT was changed
       old file, line 5: "v=spf1 mx -all"
       new file, line 5: "v=spf1 mx -all", "v=spf1 mx -all"
       lookup ex.com TXT
         old: "v=spf1 mx -all"
         new: "v=spf1 mx -all", "v=spf1 mx -all"

    2. _dmarc.ex.com TXT was changed
       old file, line 6: "v=DMARC1; p=reject"
       new file, line 6: "v=DMARC1; p=reject", "v=DMARC1; p=reject"
       lookup _dmarc.ex.com TXT
         old: "v=DMARC1; p=reject"
         new: "v=DMARC1; p=reject", "v=DMARC1; p=reject"

    """
  with_files(old_file, new_file, () => {
    expect run_command("old new") == CommandResult { exit_code: 1, stdout }
  })
}

test "a key that the new file lacks gets a warning" with scenarios {
  old_file = """
    $ORIGIN ex.com.
    @ A 192.0.2.1
    @ MX 10 mail
    mail A 192.0.2.25
    @ DNSKEY 256 3 13 wxyz
    @ DNSKEY 257 3 13 abcd
    @ DNSKEY 257 3 13 efgh
    """
  new_file = """
    $ORIGIN ex.com.
    @ A 192.0.2.1
    @ MX 10 mail
    mail A 192.0.2.25
    @ DNSKEY 256 3 13 wxyz
    @ DNSKEY 257 3 13 ABCD
    """
  stdout = """
    ex.com: 0 findings from 6 trial lookups

    == Warnings ==

    old file, line 6: ex.com is signed with a key that the new file lacks, so check its DS record at the registrar

    """
  with_files(old_file, new_file, () => {
    expect run_command("old new") == CommandResult { stdout }
  })
}

test "a key may be cut another way, and an exact repeat of a text is one record" with scenarios {
  old_file = """
    $ORIGIN ex.com.
    @ A 192.0.2.1
    @ MX 10 mail
    mail A 192.0.2.25
    @ TXT "v=spf1 mx -all"
    @ DNSKEY 257 3 13 abcdefgh
    """
  new_file = """
    $ORIGIN ex.com.
    @ A 192.0.2.1
    @ MX 10 mail
    mail A 192.0.2.25
    @ TXT "v=spf1 " "MX -all"
    EX.com. TXT "v=spf1 " "MX -all"
    @ DNSKEY 256 3 13 wxyz
    @ DNSKEY 257 3 13 ( abcd efgh )
    """
  stdout = """
    ex.com: 0 findings from 8 trial lookups

    """
  with_files(old_file, new_file, () => {
    expect run_command("old new") == CommandResult { stdout }
  })
}

test "warnings come in order: moves, lost addresses, a lost key, and records outside the domain"
    with scenarios {
  old_file = """
    $ORIGIN ex.com.
    @ A 192.0.2.1
    @ DNSKEY 257 3 13 abcd
    www CNAME cpanel
    cpanel A 192.0.2.9
    x.example. A 192.0.2.7
    """
  new_file = """
    $ORIGIN ex.com.
    @ A 192.0.2.1
    y.example. A 192.0.2.7
    www CNAME cpanel
    """
  stdout = """
    ex.com: 1 finding from 9 trial lookups

    == Lost answers ==

    1. cpanel.ex.com A was removed
       old file, line 5: 192.0.2.9
       lookup cpanel.ex.com A
         old: 192.0.2.9
         new: no answer
       lookup www.ex.com A
         old: 192.0.2.9 (from cpanel.ex.com)
         new: no answer (from cpanel.ex.com)

    == Warnings ==

    new file, line 2: ex.com A still points at 192.0.2.1, which was meant to move
    new file, line 4: www.ex.com CNAME still points at cpanel.ex.com, which has lost its address
    old file, line 3: ex.com is signed with a key that the new file lacks, so check its DS record at the registrar
    new file, line 3: y.example A is outside ex.com, so it was ignored
    old file, line 6: x.example A is outside ex.com, so it was ignored

    """
  with_files(old_file, new_file, () => {
    write_file("moves", "192.0.2.1 -> 198.51.100.1\n")
    write_file("accept", "cpanel A\n")
    expect run_command("old new --moves moves --accept accept --domain ex.com")
      == CommandResult { exit_code: 1, stdout }
  })
}

test "a text that looks like a policy concerns mail, and case counts in a bare policy"
    with scenarios {
  old_file = """
    $ORIGIN ex.com.
    @ A 192.0.2.1
    a TXT "v=spf1mx +all"
    b SPF "v=spf1 +all"
    c TXT "V=SPF1"
    d TXT "V=SPF1 -ALL"
    """
  new_file = """
    $ORIGIN ex.com.
    @ A 192.0.2.1
    c TXT "v=spf1"
    d TXT "v=spf1 -all"
    """
  stdout = """
    ex.com: 3 findings from 25 trial lookups

    == Other changes to mail ==

    1. a.ex.com TXT was removed
       old file, line 3: "v=spf1mx +all"
       lookup a.ex.com TXT
         old: "v=spf1mx +all"
         new: no answer

    2. b.ex.com SPF was removed
       old file, line 4: "v=spf1 +all"
       lookup b.ex.com SPF
         old: "v=spf1 +all"
         new: no answer

    3. c.ex.com TXT was changed
       old file, line 5: "V=SPF1"
       new file, line 3: "v=spf1"
       lookup c.ex.com TXT
         old: "V=SPF1"
         new: "v=spf1"

    """
  with_files(old_file, new_file, () => {
    expect run_command("old new") == CommandResult { exit_code: 1, stdout }
  })
}

test "a reader that goes away ends the tool with 141" with scenarios {
  with_files("", "", () => {
    process = start_command("old new -d example.com")
    process.close_output()
    expect process.wait_for_exit(1m) == 141
  })
}

const example_old: [u8] = embed "../example/old.zone"
const example_new: [u8] = embed "../example/new.zone"
const example_moves: [u8] = embed "../example/moves.txt"

test "the README's example" with scenarios {
  with_files(example_old.utf8_lossy(), example_new.utf8_lossy(), () => {
    write_file("moves", example_moves)
    lines = run_command("old new --moves moves").stdout.lines().map(line => copy line)
    expect lines[0] == "example.com: 2 findings from 56 trial lookups"
    expect lines.filter(line => line.contains(" was ") and line.get(1) == '.') == [
      "1. mail.example.com A was removed",
      "2. _acme-challenge.wiki.apps.example.com TXT was added",
    ]
  })
}
