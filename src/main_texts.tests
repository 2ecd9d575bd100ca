// Tests of the whole command, on which texts are alike.
import server/scenarios { CommandResult, run_command }
import ./main { with_files }

test "a quoted # and the case of a DMARC address's domain make no finding" with scenarios {
  old_file = """
    $ORIGIN ex.com.
    @ TXT "\\#"
    _dmarc TXT "v=DMARC1; p=none; rua=mailto:a@Ex.com,mailto:b@Reports.Example; ruf=mailto:c@EX.COM"
    """
  new_file = """
    $ORIGIN ex.com.
    @ TXT "#"
    _dmarc TXT "v=DMARC1; p=none; rua=mailto:a@ex.com,mailto:b@reports.example; ruf=mailto:c@ex.com"
    """
  stdout = "ex.com: 0 findings from 8 trial lookups\n"
  with_files(old_file, new_file, () => {
    expect run_command("old new") == CommandResult { stdout }
  })
}

test "a text that looks like a policy concerns mail, and case counts in a bare policy"
    with scenarios {
  old_file = """
    $ORIGIN ex.com.
    @ A 192.0.2.1
    a TXT "v=spf1mx +all"
    b SPF "v=spf1 +all"
    c TXT "V=SPF1"
    d TXT "V=SPF1 -ALL"
    """
  new_file = """
    $ORIGIN ex.com.
    @ A 192.0.2.1
    c TXT "v=spf1"
    d TXT "v=spf1 -all"
    """
  stdout = """
    ex.com: 3 findings from 25 trial lookups

    == Other changes to mail ==

    1. a.ex.com TXT was removed
       old file, line 3: "v=spf1mx +all"
       lookup a.ex.com TXT
         old: "v=spf1mx +all"
         new: no answer

    2. b.ex.com SPF was removed
       old file, line 4: "v=spf1 +all"
       lookup b.ex.com SPF
         old: "v=spf1 +all"
         new: no answer

    3. c.ex.com TXT was changed
       old file, line 5: "V=SPF1"
       new file, line 3: "v=spf1"
       lookup c.ex.com TXT
         old: "V=SPF1"
         new: "v=spf1"

    """
  with_files(old_file, new_file, () => {
    expect run_command("old new") == CommandResult { exit_code: 1, stdout }
  })
}

test "a second policy counts, though it differs only in case or in its cuts" with scenarios {
  old_file = """
    $ORIGIN ex.com.
    @ A 192.0.2.1
    @ MX 10 mail
    mail A 192.0.2.25
    @ TXT "v=spf1 mx -all"
    _dmarc TXT "v=DMARC1; p=reject"
    """
  new_file = """
    $ORIGIN ex.com.
    @ A 192.0.2.1
    @ MX 10 mail
    mail A 192.0.2.25
    @ TXT "v=spf1 mx -all"
    _dmarc TXT "v=DMARC1; p=reject"
    @ TXT "v=spf1 MX -all"
    _dmarc TXT "v=DMARC1; " "p=reject"
    """
  stdout = """
    ex.com: 2 findings from 12 trial lookups

    == Senders no longer allowed ==

    ex.com: 192.0.2.25 gets permerror

    == Other changes to mail ==

    1. ex.com TXT was changed
       old file, line 5: "v=spf1 mx -all"
       new file, line 5: "v=spf1 mx -all", "v=spf1 mx -all"
       lookup ex.com TXT
         old: "v=spf1 mx -all"
         new: "v=spf1 mx -all", "v=spf1 mx -all"

    2. _dmarc.ex.com TXT was changed
       old file, line 6: "v=DMARC1; p=reject"
       new file, line 6: "v=DMARC1; p=reject", "v=DMARC1; p=reject"
       lookup _dmarc.ex.com TXT
         old: "v=DMARC1; p=reject"
         new: "v=DMARC1; p=reject", "v=DMARC1; p=reject"

    """
  with_files(old_file, new_file, () => {
    expect run_command("old new") == CommandResult { exit_code: 1, stdout }
  })
}
