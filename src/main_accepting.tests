// Tests of the whole command, on the accept list.
import server/scenarios { CommandResult, run_command, write_file }
import ./main { with_files }

test "a move whose findings are all accepted passes" with scenarios {
  old_file = """
    $ORIGIN ex.com.
    @ A 192.0.2.10
    cpanel A 192.0.2.10
    whm A 192.0.2.10
    """
  new_file = "$ORIGIN ex.com.\n@ A 198.51.100.10"
  stdout = """
    ex.com: 0 findings from 9 trial lookups
    1 answer changed as the table of moves intends
    2 findings accepted

    == Accepted ==

    1. cpanel.ex.com A was removed
       old file, line 3: 192.0.2.10
       lookup cpanel.ex.com A
         old: 192.0.2.10
         new: no answer

    2. whm.ex.com A was removed
       old file, line 4: 192.0.2.10
       lookup whm.ex.com A
         old: 192.0.2.10
         new: no answer

    """
  with_files(old_file, new_file, () => {
    write_file("moves", "192.0.2.10 -> 198.51.100.10\n")
    write_file("accept", "whm A\ncpanel A    # the old control panel\n\nwebdisk A\n")
    expect run_command("old new --moves moves --accept accept") == CommandResult { stdout }
  })
}

test "accepted findings come after the others, in their order" with scenarios {
  old_file = """
    $ORIGIN ex.com.
    @ A 192.0.2.10
    default._domainkey TXT "v=DKIM1; p=OLD"
    shop A 192.0.2.11
    """
  new_file = "$ORIGIN ex.com.\n@ A 192.0.2.10\nstatus A 192.0.2.12"
  stdout = """
    ex.com: 1 finding from 20 trial lookups
    2 findings accepted

    == Lost answers ==

    1. shop.ex.com A was removed
       old file, line 4: 192.0.2.11
       lookup shop.ex.com A
         old: 192.0.2.11
         new: no answer

    == Accepted ==

    2. default._domainkey.ex.com TXT was removed
       old file, line 3: "v=DKIM1; p=OLD"
       lookup default._domainkey.ex.com TXT
         old: "v=DKIM1; p=OLD"
         new: no answer

    3. status.ex.com A was added
       new file, line 3: 192.0.2.12
       lookup status.ex.com A
         old: no answer
         new: 192.0.2.12

    """
  with_files(old_file, new_file, () => {
    write_file("accept", "status A\ndefault._domainkey TXT\n")
    expect run_command("old new --accept accept") == CommandResult { exit_code: 1, stdout }
  })
}

test "accepted findings come before loops, and a new loop still fails" with scenarios {
  old_file = "$ORIGIN ex.com.\n@ A 192.0.2.10\na CNAME b\nb A 192.0.2.11"
  new_file = "$ORIGIN ex.com.\n@ A 192.0.2.10\na CNAME b\nb CNAME a"
  stdout = """
    ex.com: 0 findings from 9 trial lookups
    1 finding accepted

    == Accepted ==

    1. b.ex.com CNAME was added
       new file, line 4: a.ex.com
       lookup a.ex.com A
         old: 192.0.2.11 (from b.ex.com)
         new: an alias loop
       lookup b.ex.com A
         old: 192.0.2.11
         new: an alias loop
       lookup a.ex.com AAAA, MX
         old: no answer (from b.ex.com)
         new: an alias loop
       lookup b.ex.com AAAA, MX
         old: no answer
         new: an alias loop

    == Alias loops ==

    new file: a.ex.com -> b.ex.com -> a.ex.com

    == Warnings ==

    new file, line 2: ex.com A still points at 192.0.2.10, which was meant to move

    """
  with_files(old_file, new_file, () => {
    write_file("moves", "192.0.2.10 -> 198.51.100.10\n")
    write_file("accept", "b CNAME\n")
    expect run_command("old new --moves moves --accept accept")
      == CommandResult { exit_code: 1, stdout }
  })
}

test "the accept list's names are relative or in full, in any case" with scenarios {
  old_file = """
    $ORIGIN ex.com.
    @ A 192.0.2.10
    @ TXT "token=old"
    cpanel A 192.0.2.10
    cpanel AAAA 2001:db8::10
    """
  new_file = """
    $ORIGIN ex.com.
    @ A 192.0.2.10
    @ TXT "token=new"
    """
  stdout = """
    ex.com: 1 finding from 8 trial lookups
    2 findings accepted

    == Lost answers ==

    1. cpanel.ex.com AAAA was removed
       old file, line 5: 2001:db8::10
       lookup cpanel.ex.com AAAA
         old: 2001:db8::10
         new: no answer

    == Accepted ==

    2. cpanel.ex.com A was removed
       old file, line 4: 192.0.2.10
       lookup cpanel.ex.com A
         old: 192.0.2.10
         new: no answer

    3. ex.com TXT was changed
       old file, line 3: "token=old"
       new file, line 3: "token=new"
       lookup ex.com TXT
         old: "token=old"
         new: "token=new"

    """
  with_files(old_file, new_file, () => {
    write_file("accept", "# looked at\n@ txt\nCPanel.EX.com a\nex.com. TXT\ncpanel. AAAA\n")
    expect run_command("old new --accept accept") == CommandResult { exit_code: 1, stdout }
  })
}

test "a CNAME at the domain itself is accepted by either name for it" with scenarios {
  with_files("@ CNAME a.example.net.", "@ CNAME b.example.net.", () => {
    write_file("accept", each("@ CNAME", "@ ALIAS"))
    shown = run_command("old new -d ex.com --accept accept").stdout
    expect shown.contains("== Accepted ==\n\n1. ex.com ALIAS was changed\n")
  })
}

test "accepting a wildcard accepts no name beside it" with scenarios {
  old_file = """
    $ORIGIN ex.com.
    @ A 192.0.2.10
    *.apps A 192.0.2.20
    wiki.apps A 192.0.2.21
    """
  new_file = """
    $ORIGIN ex.com.
    @ A 192.0.2.10
    *.apps A 192.0.2.30
    wiki.apps A 192.0.2.31
    """
  stdout = """
    ex.com: 1 finding from 12 trial lookups
    1 finding accepted

    == Changed answers ==

    1. wiki.apps.ex.com A was changed
       old file, line 4: 192.0.2.21
       new file, line 4: 192.0.2.31
       lookup wiki.apps.ex.com A
         old: 192.0.2.21
         new: 192.0.2.31

    == Accepted ==

    2. *.apps.ex.com A was changed
       old file, line 3: 192.0.2.20
       new file, line 3: 192.0.2.30
       lookup *.apps.ex.com A (or any unlisted name in its place)
         old: 192.0.2.20
         new: 192.0.2.30

    """
  with_files(old_file, new_file, () => {
    write_file("accept", "*.apps A\n")
    expect run_command("old new --accept accept") == CommandResult { exit_code: 1, stdout }
  })
}

test "a list that has no finding's heading changes nothing" with scenarios {
  alias = "$ORIGIN ex.com.\nwww CNAME web\n"
  with_files(alias + "web A 192.0.2.1", alias + "web A 192.0.2.2", () => {
    plain = run_command("old new")
    expect plain.exit_code == 1

    write_file("accept", each("", "# web A", "www A\nwww CNAME", "web AAAA", "* A\n@ A\n@ NS"))
    expect run_command("old new --accept accept") == plain
  })
}

test "a finding that loses mail stays first and fails, though it's listed" with scenarios {
  new_file = "$ORIGIN ex.com.\n@ MX 10 cpanel\n"
  stdout = """
    ex.com: 1 finding from 9 trial lookups
    1 finding accepted

    == Lost mail delivery ==

    1. cpanel.ex.com A was removed
       old file, line 3: 192.0.2.10
       mail is lost for ex.com
       lookup cpanel.ex.com A
         old: 192.0.2.10
         new: no answer

    == Accepted ==

    2. whm.ex.com A was removed
       old file, line 4: 192.0.2.10
       lookup whm.ex.com A
         old: 192.0.2.10
         new: no answer

    """
  with_files(new_file + "cpanel A 192.0.2.10\nwhm A 192.0.2.10", new_file, () => {
    write_file("accept", "cpanel A\nwhm A")
    expect run_command("old new --accept accept") == CommandResult { exit_code: 1, stdout }
  })
}

test "accepting a policy's change accepts no refused sender" with scenarios {
  old_file = """
    $ORIGIN ex.com.
    @ TXT "v=spf1 ip4:192.0.2.25 ip4:192.0.2.26 -all"
    """
  new_file = """
    $ORIGIN ex.com.
    @ TXT "v=spf1 ip4:192.0.2.25 -all"
    """
  stdout = """
    ex.com: 0 findings from 4 trial lookups
    1 finding accepted

    == Senders no longer allowed ==

    ex.com: 192.0.2.26 gets fail

    == Accepted ==

    1. ex.com TXT was changed
       old file, line 2: "v=spf1 ip4:192.0.2.25 ip4:192.0.2.26 -all"
       new file, line 2: "v=spf1 ip4:192.0.2.25 -all"
       lookup ex.com TXT
         old: "v=spf1 ip4:192.0.2.25 ip4:192.0.2.26 -all"
         new: "v=spf1 ip4:192.0.2.25 -all"

    """
  with_files(old_file, new_file, () => {
    write_file("accept", "@ TXT\n")
    expect run_command("old new --accept accept") == CommandResult { exit_code: 1, stdout }
  })
}

test "a finding isn't accepted if an alias still points at its name" with scenarios {
  old_file = """
    $ORIGIN ex.com.
    @ A 192.0.2.1
    @ MX 10 mail
    mail A 192.0.2.25
    www CNAME cpanel
    cpanel A 192.0.2.9
    whm A 192.0.2.9
    """
  new_file = """
    $ORIGIN ex.com.
    @ A 192.0.2.1
    @ MX 10 mail
    mail A 192.0.2.25
    www CNAME cpanel
    """
  stdout = """
    ex.com: 1 finding from 15 trial lookups
    1 finding accepted

    == Lost answers ==

    1. cpanel.ex.com A was removed
       old file, line 6: 192.0.2.9
       lookup cpanel.ex.com A
         old: 192.0.2.9
         new: no answer
       lookup www.ex.com A
         old: 192.0.2.9 (from cpanel.ex.com)
         new: no answer (from cpanel.ex.com)

    == Accepted ==

    2. whm.ex.com A was removed
       old file, line 7: 192.0.2.9
       lookup whm.ex.com A
         old: 192.0.2.9
         new: no answer

    == Warnings ==

    new file, line 5: www.ex.com CNAME still points at cpanel.ex.com, which has lost its address

    """
  with_files(old_file, new_file, () => {
    write_file("accept", "cpanel A\nwhm A\n")
    expect run_command("old new --accept accept") == CommandResult { exit_code: 1, stdout }
  })
}

test "a finding isn't accepted if an SRV record's host has no address left" with scenarios {
  old_file = """
    $ORIGIN ex.com.
    @ A 192.0.2.1
    @ MX 10 mail
    mail A 192.0.2.25
    _imaps._tcp SRV 0 0 993 cpanel
    cpanel A 192.0.2.9
    mail AAAA 2001:db8::25
    """
  new_file = """
    $ORIGIN ex.com.
    @ A 192.0.2.1
    @ MX 10 mail
    mail A 192.0.2.25
    _imaps._tcp SRV 0 0 993 cpanel
    """
  stdout = """
    ex.com: 1 finding from 20 trial lookups
    1 finding accepted

    == Lost answers ==

    1. cpanel.ex.com A was removed
       old file, line 6: 192.0.2.9
       lookup cpanel.ex.com A
         old: 192.0.2.9
         new: no answer

    == Accepted ==

    2. mail.ex.com AAAA was removed
       old file, line 7: 2001:db8::25
       lookup mail.ex.com AAAA
         old: 2001:db8::25
         new: no answer

    == Warnings ==

    new file, line 5: _imaps._tcp.ex.com SRV still points at cpanel.ex.com, which has lost its address

    """
  with_files(old_file, new_file, () => {
    write_file("accept", "cpanel A\nmail AAAA\n")
    expect run_command("old new --accept accept") == CommandResult { exit_code: 1, stdout }
  })
}

test "each record gets one warning for each lost host, however many findings show it"
    with scenarios {
  kept = """
    $ORIGIN ex.com.
    @ MX 10 mail
    @ MX 20 b
    @ MX 30 a
    @ MX 40 a
    @ NS a
    @ ALIAS www
    www CNAME a
    lab NS b
    x PTR a
    x MX 1 never
    y SRV 0 0 1 unlisted
    mail A 192.0.2.25

    """
  dropped = "a A 192.0.2.1\na AAAA ::1\nb A 192.0.2.2\nunlisted A 192.0.2.3"
  with_files(kept + dropped, kept, () => {
    write_file("accept", "a A\na AAAA\nb A\nnever A")
    ran = run_command("old new --accept accept")
    expect ran.exit_code == 1 and ran.stdout.starts_with("ex.com: 4 findings ")
    expect ran.stdout.cut_text("== Warnings ==\n\n").1
      == [
        "7: ex.com ALIAS still points at www",
        "2: ex.com MX still points at a",
        "2: ex.com MX still points at b",
        "9: lab.ex.com NS still points at b",
        "8: www.ex.com CNAME still points at a",
      ]
        .map(middle => "new file, line {middle}.ex.com, which has lost its address\n")
        .join("")
  })
}

test "a name server's glue may be accepted, if it's listed" with scenarios {
  old_file = """
    $ORIGIN ex.com.
    @ A 192.0.2.1
    lab NS ns.lab
    ns.lab A 192.0.2.53
    """
  new_file = """
    $ORIGIN ex.com.
    @ A 192.0.2.1
    lab NS ns.lab
    """
  stdout = """
    ex.com: 0 findings from 15 trial lookups
    1 finding accepted

    == Accepted ==

    1. ns.lab.ex.com A was removed
       old file, line 4: 192.0.2.53
       lookup lab.ex.com A, AAAA, MX
         old: lab.ex.com is delegated to ns.lab.ex.com, with ns.lab.ex.com at 192.0.2.53
         new: lab.ex.com is delegated to ns.lab.ex.com
       lookup *.lab.ex.com A, AAAA, MX (or any unlisted name in its place)
         old: *.lab.ex.com is delegated to ns.lab.ex.com, with ns.lab.ex.com at 192.0.2.53
         new: *.lab.ex.com is delegated to ns.lab.ex.com
       lookup ns.lab.ex.com A, AAAA, MX
         old: ns.lab.ex.com is delegated to ns.lab.ex.com, with ns.lab.ex.com at 192.0.2.53
         new: ns.lab.ex.com is delegated to ns.lab.ex.com
       lookup *.ns.lab.ex.com A, AAAA, MX (or any unlisted name in its place)
         old: *.ns.lab.ex.com is delegated to ns.lab.ex.com, with ns.lab.ex.com at 192.0.2.53
         new: *.ns.lab.ex.com is delegated to ns.lab.ex.com

    """
  with_files(old_file, new_file, () => {
    write_file("accept", "ns.lab A\n")
    expect run_command("old new --accept accept") == CommandResult { stdout }
  })
}
