// Tests of the whole command, on the table of moves.
import server/scenarios { CommandResult, run_command, write_file }
import ./main { refusal, with_files }

test "a table of moves explains the changes that it lists" with scenarios {
  with_files(
    "$ORIGIN example.com.\n@ A 192.0.2.1\nwww CNAME @",
    "@ A 192.0.2.2\nwww CNAME @",
    () => {
      expect run_command("old new").exit_code == 1

      write_file("moves", "192.0.2.1 -> 192.0.2.2")
      expect run_command("old new --moves moves") == CommandResult {
        stdout: "example.com: 0 findings from 6 trial lookups\n"
          + "2 answers changed as the table of moves intends\n",
      }

      unmoved = run_command("old old --moves moves")
      expect unmoved.exit_code == 0
      expect unmoved.stdout.contains(
        "== Warnings ==\n\nnew file, line 2: example.com A still points"
      )

      write_file("moves", "192.0.2.1 -> ::1")
      expect run_command("old new --moves moves")
        == refusal("moves:1: 192.0.2.1 can only move to an IPv4 address")
    },
  )
}

test "a move to a host with no address explains no MX, SRV or NS record" with scenarios {
  old_file = """
    $ORIGIN ex.com.
    @ MX 10 mail
    @ MX 20 a
    mail A 192.0.2.25
    a A 192.0.2.26
    _sip._tcp SRV 0 0 5060 a
    eu NS a
    """
  new_file = """
    $ORIGIN ex.com.
    @ MX 10 mail
    @ MX 20 b
    mail A 192.0.2.25
    a A 192.0.2.26
    _sip._tcp SRV 0 0 5060 b
    eu NS b
    """
  stdout = """
    ex.com: 3 findings from 32 trial lookups

    == Other changes to mail ==

    1. ex.com MX was changed
       old file, line 2: 10 mail.ex.com, 20 a.ex.com
       new file, line 2: 10 mail.ex.com, 20 b.ex.com
       lookup ex.com MX
         old: 10 mail.ex.com, 20 a.ex.com
         new: 10 mail.ex.com, 20 b.ex.com

    == Changed answers ==

    2. _sip._tcp.ex.com SRV was changed
       old file, line 6: 0 0 5060 a.ex.com
       new file, line 6: 0 0 5060 b.ex.com
       lookup _sip._tcp.ex.com SRV
         old: 0 0 5060 a.ex.com
         new: 0 0 5060 b.ex.com

    3. eu.ex.com NS was changed
       old file, line 7: a.ex.com
       new file, line 7: b.ex.com
       lookup eu.ex.com A, AAAA, MX, SRV
         old: eu.ex.com is delegated to a.ex.com
         new: eu.ex.com is delegated to b.ex.com
       lookup *.eu.ex.com A, AAAA, MX, SRV (or any unlisted name in its place)
         old: *.eu.ex.com is delegated to a.ex.com
         new: *.eu.ex.com is delegated to b.ex.com

    """
  with_files(old_file, new_file, () => {
    write_file("moves", "a.ex.com -> b.ex.com\n")
    expect run_command("old new --moves moves") == CommandResult { exit_code: 1, stdout }
  })
}

test "a move to a host that only a wildcard answers for explains no alias" with scenarios {
  old_file = "$ORIGIN ex.com.\nshop CNAME a\na A 192.0.2.25\n* A 192.0.2.80\n"
  new_file = "$ORIGIN ex.com.\nshop CNAME b\na A 192.0.2.25\n* A 192.0.2.80\n"
  stdout = """
    ex.com: 1 finding from 18 trial lookups

    == Changed answers ==

    1. shop.ex.com CNAME was changed
       old file, line 2: a.ex.com
       new file, line 2: b.ex.com
       lookup shop.ex.com A
         old: 192.0.2.25 (from a.ex.com)
         new: 192.0.2.80 (from *.ex.com)

    """
  with_files(old_file, new_file, () => {
    write_file("moves", "a.ex.com -> b.ex.com\n")
    expect run_command("old new --moves moves") == CommandResult { exit_code: 1, stdout }
  })
}

test "the table explains a policy whose servers have moved" with scenarios {
  old_file = """
    $ORIGIN ex.com.
    @ TXT "v=spf1 ip4:192.0.2.25 ip6:2001:db8:0::25 include:spf.oldhost.example -all"
    @ TXT "token=AbC"
    mail A 192.0.2.25
    www CNAME @
    """
  new_file = """
    $ORIGIN ex.com.
    @ TXT "v=spf1 ip4:198.51.100.25 ip6:2001:db8:1::25 include:_spf.newhost.example -all"
    @ TXT "token=AbC"
    mail A 198.51.100.25
    www CNAME @
    """
  planned = """
    192.0.2.25 -> 198.51.100.25
    2001:db8::25 -> 2001:db8:1::25
    spf.oldhost.example -> _spf.newhost.example
    """
  stdout = """
    ex.com: 0 findings from 12 trial lookups
    3 answers changed as the table of moves intends

    """
  with_files(old_file, new_file, () => {
    write_file("moves", planned)
    expect run_command("old new --moves moves") == CommandResult { stdout }
  })
}

test "an old term may stay in a policy, with a warning" with scenarios {
  old_file = """
    $ORIGIN ex.com.
    @ TXT "v=spf1 ip4:192.0.2.25 -all"
    """
  new_file = """
    $ORIGIN ex.com.
    @ TXT "v=spf1 ip4:198.51.100.26 ip4:192.0.2.25 ip4:198.51.100.25 -all"
    """
  planned = "192.0.2.25 -> 198.51.100.25 198.51.100.26"
  stdout = """
    ex.com: 0 findings from 4 trial lookups
    1 answer changed as the table of moves intends

    == Warnings ==

    new file, line 2: ex.com TXT still points at 192.0.2.25, which was meant to move

    """
  with_files(old_file, new_file, () => {
    write_file("moves", planned)
    expect run_command("old new --moves moves") == CommandResult { stdout }
  })
}

test "a move doesn't excuse dropping one of two alike policies" with scenarios {
  old_file = """
    $ORIGIN ex.com.
    @ TXT "v=spf1 ip4:192.0.2.25 -all"
    @ TXT "v=spf1 " "ip4:192.0.2.25 -all"
    news TXT "v=spf1 ip4:192.0.2.25 -all"
    news TXT "v=spf1 " "ip4:192.0.2.25 -all"
    """
  new_file = """
    $ORIGIN ex.com.
    @ TXT "v=spf1 ip4:198.51.100.25 -all"
    @ TXT "v=spf1 " "ip4:198.51.100.25 -all"
    news TXT "v=spf1 ip4:198.51.100.25 -all"
    """
  stdout = """
    ex.com: 1 finding from 8 trial lookups
    1 answer changed as the table of moves intends

    == Other changes to mail ==

    1. news.ex.com TXT was changed
       old file, line 4: "v=spf1 ip4:192.0.2.25 -all", "v=spf1 ip4:192.0.2.25 -all"
       new file, line 4: "v=spf1 ip4:198.51.100.25 -all"
       lookup news.ex.com TXT
         old: "v=spf1 ip4:192.0.2.25 -all", "v=spf1 ip4:192.0.2.25 -all"
         new: "v=spf1 ip4:198.51.100.25 -all"

    """
  with_files(old_file, new_file, () => {
    write_file("moves", "192.0.2.25 -> 198.51.100.25\n")
    expect run_command("old new --moves moves") == CommandResult { exit_code: 1, stdout }
  })
}
