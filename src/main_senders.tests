// Tests of the whole command, on the senders that are no longer allowed.
import server/scenarios { CommandResult, run_command, write_file }
import ./main { with_files }

test "senders come after lost mail, and before other changes" with scenarios {
  old_file = """
    $ORIGIN ex.com.
    @ TXT "v=spf1 mx -all"
    @ MX 10 mail
    mail A 192.0.2.25
    news TXT "v=spf1 ip4:203.0.113.7 -all"
    """
  new_file = """
    $ORIGIN ex.com.
    @ TXT "v=spf1 mx -all"
    @ MX 10 mail
    """
  stdout = """
    ex.com: 2 findings from 12 trial lookups

    == Lost mail delivery ==

    1. mail.ex.com A was removed
       old file, line 4: 192.0.2.25
       mail is lost for ex.com
       lookup mail.ex.com A
         old: 192.0.2.25
         new: no answer

    == Senders no longer allowed ==

    ex.com: 192.0.2.25 gets fail
    news.ex.com: 203.0.113.7 gets none

    == Other changes to mail ==

    2. news.ex.com TXT was removed
       old file, line 5: "v=spf1 ip4:203.0.113.7 -all"
       lookup news.ex.com TXT
         old: "v=spf1 ip4:203.0.113.7 -all"
         new: no answer

    """
  with_files(old_file, new_file, () => {
    expect run_command("old new") == CommandResult { exit_code: 1, stdout }
  })
}

test "a sender that moves out of a range is reported at each name" with scenarios {
  old_file = """
    $ORIGIN ex.com.
    @ TXT "v=spf1 a include:_spf.ex.com ~all"
    _spf TXT "v=spf1 ip4:192.0.2.0/27 -all"
    news TXT "v=spf1 redirect=_spf.ex.com"
    @ A 192.0.2.80
    mail A 192.0.2.25
    relay A 192.0.2.26
    """
  new_file = """
    $ORIGIN ex.com.
    @ TXT "v=spf1 a include:_spf.ex.com ~all"
    _spf TXT "v=spf1 ip4:192.0.2.0/27 -all"
    news TXT "v=spf1 redirect=_spf.ex.com"
    @ A 198.51.100.80
    mail A 198.51.100.25
    relay A 192.0.2.26
    """
  planned = """
    192.0.2.25 -> 198.51.100.25
    192.0.2.80 -> 198.51.100.80
    """
  stdout = """
    ex.com: 0 findings from 20 trial lookups
    2 answers changed as the table of moves intends

    == Senders no longer allowed ==

    ex.com: 198.51.100.25 (moved from 192.0.2.25) gets softfail
    news.ex.com: 198.51.100.25 (moved from 192.0.2.25) gets fail

    """
  with_files(old_file, new_file, () => {
    write_file("moves", planned)
    expect run_command("old new --moves moves") == CommandResult { exit_code: 1, stdout }
  })
}

test "a policy that was left alone stops the server that moved" with scenarios {
  old_file = """
    $ORIGIN ex.com.
    @ TXT "v=spf1 ip4:192.0.2.25 include:spf.mailer.example -all"
    @ MX 10 mail
    mail A 192.0.2.25
    """
  new_file = """
    $ORIGIN ex.com.
    @ TXT "v=spf1 ip4:192.0.2.25 include:spf.mailer.example -all"
    @ MX 10 mail
    mail A 198.51.100.25
    """
  planned = "192.0.2.25 -> 198.51.100.25"
  stdout = """
    ex.com: 0 findings from 8 trial lookups
    1 answer changed as the table of moves intends

    == Senders no longer allowed ==

    ex.com: 198.51.100.25 (moved from 192.0.2.25) gets fail; not checked: include:spf.mailer.example

    == Warnings ==

    new file, line 2: ex.com TXT still points at 192.0.2.25, which was meant to move

    """
  with_files(old_file, new_file, () => {
    write_file("moves", planned)
    expect run_command("old new --moves moves") == CommandResult { exit_code: 1, stdout }
  })
}

test "an intended change can still push a sender past the tenth lookup" with scenarios {
  old_file = """
    $ORIGIN ex.com.
    @ TXT "v=spf1 a a a a a a a a include:spf.oldhost.example mx -all"
    @ A 192.0.2.80
    @ MX 10 mail
    mail A 192.0.2.25
    """
  new_file = """
    $ORIGIN ex.com.
    @ TXT "v=spf1 a a a a a a a a include:s2.newhost.example include:s1.newhost.example mx -all"
    @ A 192.0.2.80
    @ MX 10 mail
    mail A 192.0.2.25
    """
  planned = "spf.oldhost.example -> s1.newhost.example s2.newhost.example"
  stdout = """
    ex.com: 0 findings from 8 trial lookups
    1 answer changed as the table of moves intends

    == Senders no longer allowed ==

    ex.com: 192.0.2.25 gets permerror; not checked: include:s2.newhost.example include:s1.newhost.example

    """
  with_files(old_file, new_file, () => {
    write_file("moves", planned)
    expect run_command("old new --moves moves") == CommandResult { exit_code: 1, stdout }
  })
}

test "a second policy, or one that includes itself, stops its senders" with scenarios {
  old_file = """
    $ORIGIN ex.com.
    @ TXT "v=spf1 ip4:192.0.2.25 -all"
    news TXT "v=spf1 ip4:192.0.2.25 -all"
    """
  new_file = """
    $ORIGIN ex.com.
    @ TXT "v=spf1 ip4:192.0.2.25 -all"
    news TXT "v=spf1 include:news.ex.com ip4:192.0.2.25 -all"
    @ TXT "v=spf1 include:_spf.newhost.example ~all"
    """
  stdout = """
    ex.com: 2 findings from 8 trial lookups

    == Senders no longer allowed ==

    ex.com: 192.0.2.25 gets permerror
    news.ex.com: 192.0.2.25 gets permerror

    == Other changes to mail ==

    1. ex.com TXT was changed
       old file, line 2: "v=spf1 ip4:192.0.2.25 -all"
       new file, line 2: "v=spf1 include:_spf.newhost.example ~all", "v=spf1 ip4:192.0.2.25 -all"
       lookup ex.com TXT
         old: "v=spf1 ip4:192.0.2.25 -all"
         new: "v=spf1 include:_spf.newhost.example ~all", "v=spf1 ip4:192.0.2.25 -all"

    2. news.ex.com TXT was changed
       old file, line 3: "v=spf1 ip4:192.0.2.25 -all"
       new file, line 3: "v=spf1 include:news.ex.com ip4:192.0.2.25 -all"
       lookup news.ex.com TXT
         old: "v=spf1 ip4:192.0.2.25 -all"
         new: "v=spf1 include:news.ex.com ip4:192.0.2.25 -all"

    """
  with_files(old_file, new_file, () => {
    expect run_command("old new") == CommandResult { exit_code: 1, stdout }
  })
}

test "an intended move can't break a policy for other senders unnoticed" with scenarios {
  old_file = """
    $ORIGIN ex.com.
    @ TXT "v=spf1 redirect=a.example"
    _spf TXT "v=spf1 include:a.example -all"
    news TXT "v=spf1 include:s1.example include:s2.example include:s3.example include:s4.example include:s5.example include:s6.example include:s7.example include:s8.example include:_spf.ex.com -all"
    shop TXT "v=spf1 include:s1.example include:s2.example include:s3.example include:s4.example include:s5.example include:s6.example include:s7.example include:s8.example include:s9.example include:_spf.ex.com -all"
    blog TXT "v=spf1 include:s1.example include:s2.example include:s3.example include:s4.example include:s5.example include:s6.example include:s7.example include:_spf.ex.com -all"
    """
  new_file = """
    $ORIGIN ex.com.
    @ TXT "v=spf1 redirect=b.example redirect=c.example"
    _spf TXT "v=spf1 include:b.example include:c.example -all"
    news TXT "v=spf1 include:s1.example include:s2.example include:s3.example include:s4.example include:s5.example include:s6.example include:s7.example include:s8.example include:_spf.ex.com -all"
    shop TXT "v=spf1 include:s1.example include:s2.example include:s3.example include:s4.example include:s5.example include:s6.example include:s7.example include:s8.example include:s9.example include:_spf.ex.com -all"
    blog TXT "v=spf1 include:s1.example include:s2.example include:s3.example include:s4.example include:s5.example include:s6.example include:s7.example include:_spf.ex.com -all"
    """
  stdout = """
    ex.com: 0 findings from 20 trial lookups
    2 answers changed as the table of moves intends

    == Senders no longer allowed ==

    ex.com: other senders get permerror
    news.ex.com: other senders get permerror

    """
  with_files(old_file, new_file, () => {
    write_file("moves", "a.example -> b.example c.example\n")
    expect run_command("old new --moves moves") == CommandResult { exit_code: 1, stdout }
  })
}

test "other senders get permerror if an include moves to a name with no policy" with scenarios {
  old_file = """
    $ORIGIN ex.com.
    @ TXT "v=spf1 ip4:192.0.2.25 -all"
    news TXT "v=spf1 include:_a.ex.com -all"
    _a TXT "v=spf1 include:spf.mailer.example -all"
    """
  new_file = """
    $ORIGIN ex.com.
    @ TXT "v=spf1 ip4:198.51.100.25 ?all"
    news TXT "v=spf1 include:_b.ex.com -all"
    _a TXT "v=spf1 include:spf.mailer.example -all"
    """
  stdout = """
    ex.com: 2 findings from 12 trial lookups

    == Senders no longer allowed ==

    news.ex.com: other senders get permerror

    == Other changes to mail ==

    1. ex.com TXT was changed
       old file, line 2: "v=spf1 ip4:192.0.2.25 -all"
       new file, line 2: "v=spf1 ip4:198.51.100.25 ?all"
       lookup ex.com TXT
         old: "v=spf1 ip4:192.0.2.25 -all"
         new: "v=spf1 ip4:198.51.100.25 ?all"

    2. news.ex.com TXT was changed
       old file, line 3: "v=spf1 include:_a.ex.com -all"
       new file, line 3: "v=spf1 include:_b.ex.com -all"
       lookup news.ex.com TXT
         old: "v=spf1 include:_a.ex.com -all"
         new: "v=spf1 include:_b.ex.com -all"

    """
  with_files(old_file, new_file, () => {
    write_file("moves", "192.0.2.25 -> 198.51.100.25\n_a.ex.com -> _b.ex.com\n")
    expect run_command("old new --moves moves") == CommandResult { exit_code: 1, stdout }
  })
}

test "the lines for other senders are sorted with the rest" with scenarios {
  old_file = """
    $ORIGIN ex.com.
    @ TXT "v=spf1 ip4:192.0.2.0/24 -all"
    blog TXT "v=spf1 redirect=a.example"
    news TXT "v=spf1 redirect=a.example"
    """
  new_file = """
    $ORIGIN ex.com.
    @ TXT "v=spf1 ip4:192.0.2.0/24 -all"
    blog TXT "v=spf1 redirect=b.example redirect=c.example"
    news TXT "v=spf1 redirect=c.example redirect=b.example"
    """
  stdout = """
    ex.com: 0 findings from 12 trial lookups
    2 answers changed as the table of moves intends

    == Senders no longer allowed ==

    blog.ex.com: other senders get permerror
    ex.com: 198.51.100.25 (moved from 192.0.2.25) gets fail
    news.ex.com: other senders get permerror

    """
  with_files(old_file, new_file, () => {
    write_file("moves", "a.example -> b.example c.example\n192.0.2.25 -> 198.51.100.25\n")
    expect run_command("old new --moves moves") == CommandResult { exit_code: 1, stdout }
  })
}
