// These tests run the real main on a simulated machine.
import server/scenarios { CommandResult, run_command, start_command, write_file }

pub fn with_files(old_file: Str, new_file: Str, scene: fn()) {
  scenarios.run(main, autostart: false, () => {
    write_file("old", old_file)
    write_file("new", new_file)
    scene()
  })
}

pub fn refusal(message: Str) -> CommandResult {
  CommandResult { exit_code: 2, stderr: "movecheck: {message}\n" }
}

test "the report shows each cause with its lookups" with scenarios {
  old_file = "* A 192.0.2.1\nshop CNAME a.example.net.\nwww CNAME web"
  new_file = "* A 192.0.2.1\nshop CNAME b.example.net.\nwww CNAME web\nweb AAAA ::1"
  expected = """
    example.com: 2 findings from 18 trial lookups

    == Lost answers ==

    1. web.example.com AAAA was added
       new file, line 4: ::1
       lookup web.example.com A
         old: 192.0.2.1 (from *.example.com)
         new: no answer
       lookup *.web.example.com A (or any unlisted name in its place)
         old: 192.0.2.1 (from *.example.com)
         new: no answer
       lookup www.example.com A
         old: 192.0.2.1 (from *.example.com)
         new: no answer (from web.example.com)
       lookup web.example.com AAAA
         old: no answer (from *.example.com)
         new: ::1
       lookup www.example.com AAAA
         old: no answer (from *.example.com)
         new: ::1 (from web.example.com)

    == Changed answers ==

    2. shop.example.com CNAME was changed
       old file, line 2: a.example.net
       new file, line 2: b.example.net
       lookup shop.example.com A, AAAA, MX
         old: whatever a.example.net answers
         new: whatever b.example.net answers

    """
  with_files(old_file, new_file, () => {
    expect run_command("old new -d example.com") == CommandResult { exit_code: 1, stdout: expected }
  })
}

test "loops are listed even if no answer differs, and one in the new file fails" with scenarios {
  heading = "example.com: 0 findings from 9 trial lookups\n\n== Alias loops ==\n\n"
  members = "a.example.com -> b.example.com -> a.example.com\n"
  with_files("$ORIGIN example.com.\nb CNAME a\na CNAME b", "a A 192.0.2.1", () => {
    expect run_command("old old")
      == CommandResult { exit_code: 1, stdout: "{heading}new file: {members}old file: {members}" }
    expect run_command("old new").stdout.ends_with("== Alias loops ==\n\nold file: {members}")
  })
}

test "a quoted # and the case of a DMARC address's domain make no finding" with scenarios {
  old_file = """
    $ORIGIN ex.com.
    @ TXT "\\#"
    _dmarc TXT "v=DMARC1; p=none; rua=mailto:a@Ex.com,mailto:b@Reports.Example; ruf=mailto:c@EX.COM"
    """
  new_file = """
    $ORIGIN ex.com.
    @ TXT "#"
    _dmarc TXT "v=DMARC1; p=none; rua=mailto:a@ex.com,mailto:b@reports.example; ruf=mailto:c@ex.com"
    """
  stdout = "ex.com: 0 findings from 8 trial lookups\n"
  with_files(old_file, new_file, () => {
    expect run_command("old new") == CommandResult { stdout }
  })
}

test "a move whose findings are all accepted passes" with scenarios {
  old_file = """
    $ORIGIN ex.com.
    @ A 192.0.2.10
    cpanel A 192.0.2.10
    whm A 192.0.2.10
    """
  new_file = "$ORIGIN ex.com.\n@ A 198.51.100.10"
  stdout = """
    ex.com: 0 findings from 9 trial lookups
    1 answer changed as the table of moves intends
    2 findings accepted

    == Accepted ==

    1. cpanel.ex.com A was removed
       old file, line 3: 192.0.2.10
       lookup cpanel.ex.com A
         old: 192.0.2.10
         new: no answer

    2. whm.ex.com A was removed
       old file, line 4: 192.0.2.10
       lookup whm.ex.com A
         old: 192.0.2.10
         new: no answer

    """
  with_files(old_file, new_file, () => {
    write_file("moves", "192.0.2.10 -> 198.51.100.10\n")
    write_file("accept", "whm A\ncpanel A    # the old control panel\n\nwebdisk A\n")
    expect run_command("old new --moves moves --accept accept") == CommandResult { stdout }
  })
}

test "accepted findings come after the others, in their order" with scenarios {
  old_file = """
    $ORIGIN ex.com.
    @ A 192.0.2.10
    default._domainkey TXT "v=DKIM1; p=OLD"
    shop A 192.0.2.11
    """
  new_file = "$ORIGIN ex.com.\n@ A 192.0.2.10\nstatus A 192.0.2.12"
  stdout = """
    ex.com: 1 finding from 20 trial lookups
    2 findings accepted

    == Lost answers ==

    1. shop.ex.com A was removed
       old file, line 4: 192.0.2.11
       lookup shop.ex.com A
         old: 192.0.2.11
         new: no answer

    == Accepted ==

    2. default._domainkey.ex.com TXT was removed
       old file, line 3: "v=DKIM1; p=OLD"
       lookup default._domainkey.ex.com TXT
         old: "v=DKIM1; p=OLD"
         new: no answer

    3. status.ex.com A was added
       new file, line 3: 192.0.2.12
       lookup status.ex.com A
         old: no answer
         new: 192.0.2.12

    """
  with_files(old_file, new_file, () => {
    write_file("accept", "status A\ndefault._domainkey TXT\n")
    expect run_command("old new --accept accept") == CommandResult { exit_code: 1, stdout }
  })
}

test "the accept list's names are relative or in full, in any case" with scenarios {
  old_file = """
    $ORIGIN ex.com.
    @ A 192.0.2.10
    @ TXT "token=old"
    cpanel A 192.0.2.10
    cpanel AAAA 2001:db8::10
    """
  new_file = """
    $ORIGIN ex.com.
    @ A 192.0.2.10
    @ TXT "token=new"
    """
  stdout = """
    ex.com: 1 finding from 8 trial lookups
    2 findings accepted

    == Lost answers ==

    1. cpanel.ex.com AAAA was removed
       old file, line 5: 2001:db8::10
       lookup cpanel.ex.com AAAA
         old: 2001:db8::10
         new: no answer

    == Accepted ==

    2. cpanel.ex.com A was removed
       old file, line 4: 192.0.2.10
       lookup cpanel.ex.com A
         old: 192.0.2.10
         new: no answer

    3. ex.com TXT was changed
       old file, line 3: "token=old"
       new file, line 3: "token=new"
       lookup ex.com TXT
         old: "token=old"
         new: "token=new"

    """
  with_files(old_file, new_file, () => {
    write_file("accept", "# looked at\n@ txt\nCPanel.EX.com a\nex.com. TXT\ncpanel. AAAA\n")
    expect run_command("old new --accept accept") == CommandResult { exit_code: 1, stdout }
  })
}

test "accepting a wildcard accepts no name beside it" with scenarios {
  old_file = """
    $ORIGIN ex.com.
    @ A 192.0.2.10
    *.apps A 192.0.2.20
    wiki.apps A 192.0.2.21
    """
  new_file = """
    $ORIGIN ex.com.
    @ A 192.0.2.10
    *.apps A 192.0.2.30
    wiki.apps A 192.0.2.31
    """
  stdout = """
    ex.com: 1 finding from 12 trial lookups
    1 finding accepted

    == Changed answers ==

    1. wiki.apps.ex.com A was changed
       old file, line 4: 192.0.2.21
       new file, line 4: 192.0.2.31
       lookup wiki.apps.ex.com A
         old: 192.0.2.21
         new: 192.0.2.31

    == Accepted ==

    2. *.apps.ex.com A was changed
       old file, line 3: 192.0.2.20
       new file, line 3: 192.0.2.30
       lookup *.apps.ex.com A (or any unlisted name in its place)
         old: 192.0.2.20
         new: 192.0.2.30

    """
  with_files(old_file, new_file, () => {
    write_file("accept", "*.apps A\n")
    expect run_command("old new --accept accept") == CommandResult { exit_code: 1, stdout }
  })
}

test "accepting a policy's change accepts no refused sender" with scenarios {
  old_file = """
    $ORIGIN ex.com.
    @ TXT "v=spf1 ip4:192.0.2.25 ip4:192.0.2.26 -all"
    """
  new_file = """
    $ORIGIN ex.com.
    @ TXT "v=spf1 ip4:192.0.2.25 -all"
    """
  stdout = """
    ex.com: 0 findings from 4 trial lookups
    1 finding accepted

    == Senders no longer allowed ==

    ex.com: 192.0.2.26 gets fail

    == Accepted ==

    1. ex.com TXT was changed
       old file, line 2: "v=spf1 ip4:192.0.2.25 ip4:192.0.2.26 -all"
       new file, line 2: "v=spf1 ip4:192.0.2.25 -all"
       lookup ex.com TXT
         old: "v=spf1 ip4:192.0.2.25 ip4:192.0.2.26 -all"
         new: "v=spf1 ip4:192.0.2.25 -all"

    """
  with_files(old_file, new_file, () => {
    write_file("accept", "@ TXT\n")
    expect run_command("old new --accept accept") == CommandResult { exit_code: 1, stdout }
  })
}

test "accepted findings come before loops, and a new loop still fails" with scenarios {
  old_file = "$ORIGIN ex.com.\n@ A 192.0.2.10\na CNAME b\nb A 192.0.2.11"
  new_file = "$ORIGIN ex.com.\n@ A 192.0.2.10\na CNAME b\nb CNAME a"
  stdout = """
    ex.com: 0 findings from 9 trial lookups
    1 finding accepted

    == Accepted ==

    1. b.ex.com CNAME was added
       new file, line 4: a.ex.com
       lookup a.ex.com A
         old: 192.0.2.11 (from b.ex.com)
         new: an alias loop
       lookup b.ex.com A
         old: 192.0.2.11
         new: an alias loop
       lookup a.ex.com AAAA, MX
         old: no answer (from b.ex.com)
         new: an alias loop
       lookup b.ex.com AAAA, MX
         old: no answer
         new: an alias loop

    == Alias loops ==

    new file: a.ex.com -> b.ex.com -> a.ex.com

    == Warnings ==

    new file, line 2: ex.com A still points at 192.0.2.10, which was meant to move

    """
  with_files(old_file, new_file, () => {
    write_file("moves", "192.0.2.10 -> 198.51.100.10\n")
    write_file("accept", "b CNAME\n")
    expect run_command("old new --moves moves --accept accept")
      == CommandResult { exit_code: 1, stdout }
  })
}

test "a finding that loses mail stays first and fails, though it's listed" with scenarios {
  new_file = "$ORIGIN ex.com.\n@ MX 10 cpanel\n"
  stdout = """
    ex.com: 1 finding from 9 trial lookups
    1 finding accepted

    == Lost mail delivery ==

    1. cpanel.ex.com A was removed
       old file, line 3: 192.0.2.10
       mail is lost for ex.com
       lookup cpanel.ex.com A
         old: 192.0.2.10
         new: no answer

    == Accepted ==

    2. whm.ex.com A was removed
       old file, line 4: 192.0.2.10
       lookup whm.ex.com A
         old: 192.0.2.10
         new: no answer

    """
  with_files(new_file + "cpanel A 192.0.2.10\nwhm A 192.0.2.10", new_file, () => {
    write_file("accept", "cpanel A\nwhm A")
    expect run_command("old new --accept accept") == CommandResult { exit_code: 1, stdout }
  })
}

test "a list that has no finding's heading changes nothing" with scenarios {
  alias = "$ORIGIN ex.com.\nwww CNAME web\n"
  with_files(alias + "web A 192.0.2.1", alias + "web A 192.0.2.2", () => {
    plain = run_command("old new")
    expect plain.exit_code == 1

    write_file("accept", each("", "# web A", "www A\nwww CNAME", "web AAAA", "* A\n@ A\n@ NS"))
    expect run_command("old new --accept accept") == plain
  })
}

test "a CNAME at the domain itself is accepted by either name for it" with scenarios {
  with_files("@ CNAME a.example.net.", "@ CNAME b.example.net.", () => {
    write_file("accept", each("@ CNAME", "@ ALIAS"))
    shown = run_command("old new -d ex.com --accept accept").stdout
    expect shown.contains("== Accepted ==\n\n1. ex.com ALIAS was changed\n")
  })
}

test "a second policy counts, though it differs only in case or in its cuts" with scenarios {
  old_file = """
    $ORIGIN ex.com.
    @ A 192.0.2.1
    @ MX 10 mail
    mail A 192.0.2.25
    @ TXT "v=spf1 mx -all"
    _dmarc TXT "v=DMARC1; p=reject"
    """
  new_file = """
    $ORIGIN ex.com.
    @ A 192.0.2.1
    @ MX 10 mail
    mail A 192.0.2.25
    @ TXT "v=spf1 mx -all"
    _dmarc TXT "v=DMARC1; p=reject"
    @ TXT "v=spf1 MX -all"
    _dmarc TXT "v=DMARC1; " "p=reject"
    """
  stdout = """
    ex.com: 2 findings from 12 trial lookups

    == Senders no longer allowed ==

    ex.com: 192.0.2.25 gets permerror

    == Other changes to mail ==

    1. ex.com TXT was changed
       old file, line 5: "v=spf1 mx -all"
       new file, line 5: "v=spf1 mx -all", "v=spf1 mx -all"
       lookup ex.com TXT
         old: "v=spf1 mx -all"
         new: "v=spf1 mx -all", "v=spf1 mx -all"

    2. _dmarc.ex.com TXT was changed
       old file, line 6: "v=DMARC1; p=reject"
       new file, line 6: "v=DMARC1; p=reject", "v=DMARC1; p=reject"
       lookup _dmarc.ex.com TXT
         old: "v=DMARC1; p=reject"
         new: "v=DMARC1; p=reject", "v=DMARC1; p=reject"

    """
  with_files(old_file, new_file, () => {
    expect run_command("old new") == CommandResult { exit_code: 1, stdout }
  })
}

test "a finding isn't accepted if an alias still points at its name" with scenarios {
  old_file = """
    $ORIGIN ex.com.
    @ A 192.0.2.1
    @ MX 10 mail
    mail A 192.0.2.25
    www CNAME cpanel
    cpanel A 192.0.2.9
    whm A 192.0.2.9
    """
  new_file = """
    $ORIGIN ex.com.
    @ A 192.0.2.1
    @ MX 10 mail
    mail A 192.0.2.25
    www CNAME cpanel
    """
  stdout = """
    ex.com: 1 finding from 15 trial lookups
    1 finding accepted

    == Lost answers ==

    1. cpanel.ex.com A was removed
       old file, line 6: 192.0.2.9
       lookup cpanel.ex.com A
         old: 192.0.2.9
         new: no answer
       lookup www.ex.com A
         old: 192.0.2.9 (from cpanel.ex.com)
         new: no answer (from cpanel.ex.com)

    == Accepted ==

    2. whm.ex.com A was removed
       old file, line 7: 192.0.2.9
       lookup whm.ex.com A
         old: 192.0.2.9
         new: no answer

    == Warnings ==

    new file, line 5: www.ex.com CNAME still points at cpanel.ex.com, which has lost its address

    """
  with_files(old_file, new_file, () => {
    write_file("accept", "cpanel A\nwhm A\n")
    expect run_command("old new --accept accept") == CommandResult { exit_code: 1, stdout }
  })
}

test "a finding isn't accepted if an SRV record's host has no address left" with scenarios {
  old_file = """
    $ORIGIN ex.com.
    @ A 192.0.2.1
    @ MX 10 mail
    mail A 192.0.2.25
    _imaps._tcp SRV 0 0 993 cpanel
    cpanel A 192.0.2.9
    mail AAAA 2001:db8::25
    """
  new_file = """
    $ORIGIN ex.com.
    @ A 192.0.2.1
    @ MX 10 mail
    mail A 192.0.2.25
    _imaps._tcp SRV 0 0 993 cpanel
    """
  stdout = """
    ex.com: 1 finding from 20 trial lookups
    1 finding accepted

    == Lost answers ==

    1. cpanel.ex.com A was removed
       old file, line 6: 192.0.2.9
       lookup cpanel.ex.com A
         old: 192.0.2.9
         new: no answer

    == Accepted ==

    2. mail.ex.com AAAA was removed
       old file, line 7: 2001:db8::25
       lookup mail.ex.com AAAA
         old: 2001:db8::25
         new: no answer

    == Warnings ==

    new file, line 5: _imaps._tcp.ex.com SRV still points at cpanel.ex.com, which has lost its address

    """
  with_files(old_file, new_file, () => {
    write_file("accept", "cpanel A\nmail AAAA\n")
    expect run_command("old new --accept accept") == CommandResult { exit_code: 1, stdout }
  })
}

test "each record gets one warning for each lost host, however many findings show it"
    with scenarios {
  kept = """
    $ORIGIN ex.com.
    @ MX 10 mail
    @ MX 20 b
    @ MX 30 a
    @ MX 40 a
    @ NS a
    @ ALIAS www
    www CNAME a
    lab NS b
    x PTR a
    x MX 1 never
    y SRV 0 0 1 unlisted
    mail A 192.0.2.25

    """
  dropped = "a A 192.0.2.1\na AAAA ::1\nb A 192.0.2.2\nunlisted A 192.0.2.3"
  with_files(kept + dropped, kept, () => {
    write_file("accept", "a A\na AAAA\nb A\nnever A")
    ran = run_command("old new --accept accept")
    expect ran.exit_code == 1 and ran.stdout.starts_with("ex.com: 4 findings ")
    expect ran.stdout.cut_text("== Warnings ==\n\n").1
      == [
        "7: ex.com ALIAS still points at www",
        "2: ex.com MX still points at a",
        "2: ex.com MX still points at b",
        "9: lab.ex.com NS still points at b",
        "8: www.ex.com CNAME still points at a",
      ]
        .map(middle => "new file, line {middle}.ex.com, which has lost its address\n")
        .join("")
  })
}

test "a key that the new file lacks gets a warning" with scenarios {
  old_file = """
    $ORIGIN ex.com.
    @ A 192.0.2.1
    @ MX 10 mail
    mail A 192.0.2.25
    @ DNSKEY 256 3 13 wxyz
    @ DNSKEY 257 3 13 abcd
    @ DNSKEY 257 3 13 efgh
    """
  new_file = """
    $ORIGIN ex.com.
    @ A 192.0.2.1
    @ MX 10 mail
    mail A 192.0.2.25
    @ DNSKEY 256 3 13 wxyz
    @ DNSKEY 257 3 13 ABCD
    """
  stdout = """
    ex.com: 0 findings from 6 trial lookups

    == Warnings ==

    old file, line 6: ex.com is signed with a key that the new file lacks, so check its DS record at the registrar

    """
  with_files(old_file, new_file, () => {
    expect run_command("old new") == CommandResult { stdout }
  })
}

test "a key may be cut another way, and an exact repeat of a text is one record" with scenarios {
  old_file = """
    $ORIGIN ex.com.
    @ A 192.0.2.1
    @ MX 10 mail
    mail A 192.0.2.25
    @ TXT "v=spf1 mx -all"
    @ DNSKEY 257 3 13 abcdefgh
    """
  new_file = """
    $ORIGIN ex.com.
    @ A 192.0.2.1
    @ MX 10 mail
    mail A 192.0.2.25
    @ TXT "v=spf1 " "MX -all"
    EX.com. TXT "v=spf1 " "MX -all"
    @ DNSKEY 256 3 13 wxyz
    @ DNSKEY 257 3 13 ( abcd efgh )
    """
  stdout = """
    ex.com: 0 findings from 8 trial lookups

    """
  with_files(old_file, new_file, () => {
    expect run_command("old new") == CommandResult { stdout }
  })
}

test "a name server's glue may be accepted, if it's listed" with scenarios {
  old_file = """
    $ORIGIN ex.com.
    @ A 192.0.2.1
    lab NS ns.lab
    ns.lab A 192.0.2.53
    """
  new_file = """
    $ORIGIN ex.com.
    @ A 192.0.2.1
    lab NS ns.lab
    """
  stdout = """
    ex.com: 0 findings from 15 trial lookups
    1 finding accepted

    == Accepted ==

    1. ns.lab.ex.com A was removed
       old file, line 4: 192.0.2.53
       lookup lab.ex.com A, AAAA, MX
         old: lab.ex.com is delegated to ns.lab.ex.com, with ns.lab.ex.com at 192.0.2.53
         new: lab.ex.com is delegated to ns.lab.ex.com
       lookup *.lab.ex.com A, AAAA, MX (or any unlisted name in its place)
         old: *.lab.ex.com is delegated to ns.lab.ex.com, with ns.lab.ex.com at 192.0.2.53
         new: *.lab.ex.com is delegated to ns.lab.ex.com
       lookup ns.lab.ex.com A, AAAA, MX
         old: ns.lab.ex.com is delegated to ns.lab.ex.com, with ns.lab.ex.com at 192.0.2.53
         new: ns.lab.ex.com is delegated to ns.lab.ex.com
       lookup *.ns.lab.ex.com A, AAAA, MX (or any unlisted name in its place)
         old: *.ns.lab.ex.com is delegated to ns.lab.ex.com, with ns.lab.ex.com at 192.0.2.53
         new: *.ns.lab.ex.com is delegated to ns.lab.ex.com

    """
  with_files(old_file, new_file, () => {
    write_file("accept", "ns.lab A\n")
    expect run_command("old new --accept accept") == CommandResult { stdout }
  })
}

test "warnings come in order: moves, lost addresses, a lost key, and records outside the domain"
    with scenarios {
  old_file = """
    $ORIGIN ex.com.
    @ A 192.0.2.1
    @ DNSKEY 257 3 13 abcd
    www CNAME cpanel
    cpanel A 192.0.2.9
    x.example. A 192.0.2.7
    """
  new_file = """
    $ORIGIN ex.com.
    @ A 192.0.2.1
    y.example. A 192.0.2.7
    www CNAME cpanel
    """
  stdout = """
    ex.com: 1 finding from 9 trial lookups

    == Lost answers ==

    1. cpanel.ex.com A was removed
       old file, line 5: 192.0.2.9
       lookup cpanel.ex.com A
         old: 192.0.2.9
         new: no answer
       lookup www.ex.com A
         old: 192.0.2.9 (from cpanel.ex.com)
         new: no answer (from cpanel.ex.com)

    == Warnings ==

    new file, line 2: ex.com A still points at 192.0.2.1, which was meant to move
    new file, line 4: www.ex.com CNAME still points at cpanel.ex.com, which has lost its address
    old file, line 3: ex.com is signed with a key that the new file lacks, so check its DS record at the registrar
    new file, line 3: y.example A is outside ex.com, so it was ignored
    old file, line 6: x.example A is outside ex.com, so it was ignored

    """
  with_files(old_file, new_file, () => {
    write_file("moves", "192.0.2.1 -> 198.51.100.1\n")
    write_file("accept", "cpanel A\n")
    expect run_command("old new --moves moves --accept accept --domain ex.com")
      == CommandResult { exit_code: 1, stdout }
  })
}

test "a text that looks like a policy concerns mail, and case counts in a bare policy"
    with scenarios {
  old_file = """
    $ORIGIN ex.com.
    @ A 192.0.2.1
    a TXT "v=spf1mx +all"
    b SPF "v=spf1 +all"
    c TXT "V=SPF1"
    d TXT "V=SPF1 -ALL"
    """
  new_file = """
    $ORIGIN ex.com.
    @ A 192.0.2.1
    c TXT "v=spf1"
    d TXT "v=spf1 -all"
    """
  stdout = """
    ex.com: 3 findings from 25 trial lookups

    == Other changes to mail ==

    1. a.ex.com TXT was removed
       old file, line 3: "v=spf1mx +all"
       lookup a.ex.com TXT
         old: "v=spf1mx +all"
         new: no answer

    2. b.ex.com SPF was removed
       old file, line 4: "v=spf1 +all"
       lookup b.ex.com SPF
         old: "v=spf1 +all"
         new: no answer

    3. c.ex.com TXT was changed
       old file, line 5: "V=SPF1"
       new file, line 3: "v=spf1"
       lookup c.ex.com TXT
         old: "V=SPF1"
         new: "v=spf1"

    """
  with_files(old_file, new_file, () => {
    expect run_command("old new") == CommandResult { exit_code: 1, stdout }
  })
}

test "a reader that goes away ends the tool with 141" with scenarios {
  with_files("", "", () => {
    process = start_command("old new -d example.com")
    process.close_output()
    expect process.wait_for_exit(1m) == 141
  })
}

const example_old: [u8] = embed "../example/old.zone"
const example_new: [u8] = embed "../example/new.zone"
const example_moves: [u8] = embed "../example/moves.txt"

test "the README's example" with scenarios {
  with_files(example_old.utf8_lossy(), example_new.utf8_lossy(), () => {
    write_file("moves", example_moves)
    lines = run_command("old new --moves moves").stdout.lines().map(line => copy line)
    expect lines[0] == "example.com: 2 findings from 56 trial lookups"
    expect lines.filter(line => line.contains(" was ") and line.get(1) == '.') == [
      "1. mail.example.com A was removed",
      "2. _acme-challenge.wiki.apps.example.com TXT was added",
    ]
  })
}
