// Tests of the whole command, on the warnings.
import server/scenarios { CommandResult, run_command, write_file }
import ./main { with_files }

test "warnings come in order: moves, lost addresses, a lost key, and records outside the domain"
    with scenarios {
  old_file = """
    $ORIGIN ex.com.
    @ A 192.0.2.1
    @ DNSKEY 257 3 13 abcd
    www CNAME cpanel
    cpanel A 192.0.2.9
    x.example. A 192.0.2.7
    """
  new_file = """
    $ORIGIN ex.com.
    @ A 192.0.2.1
    y.example. A 192.0.2.7
    www CNAME cpanel
    """
  stdout = """
    ex.com: 1 finding from 9 trial lookups

    == Lost answers ==

    1. cpanel.ex.com A was removed
       old file, line 5: 192.0.2.9
       lookup cpanel.ex.com A
         old: 192.0.2.9
         new: no answer
       lookup www.ex.com A
         old: 192.0.2.9 (from cpanel.ex.com)
         new: no answer (from cpanel.ex.com)

    == Warnings ==

    new file, line 2: ex.com A still points at 192.0.2.1, which was meant to move
    new file, line 4: www.ex.com CNAME still points at cpanel.ex.com, which has lost its address
    old file, line 3: ex.com is signed with a key that the new file lacks, so check its DS record at the registrar
    new file, line 3: y.example A is outside ex.com, so it was ignored
    old file, line 6: x.example A is outside ex.com, so it was ignored

    """
  with_files(old_file, new_file, () => {
    write_file("moves", "192.0.2.1 -> 198.51.100.1\n")
    write_file("accept", "cpanel A\n")
    expect run_command("old new --moves moves --accept accept --domain ex.com")
      == CommandResult { exit_code: 1, stdout }
  })
}

test "a key that the new file lacks gets a warning" with scenarios {
  old_file = """
    $ORIGIN ex.com.
    @ A 192.0.2.1
    @ MX 10 mail
    mail A 192.0.2.25
    @ DNSKEY 256 3 13 wxyz
    @ DNSKEY 257 3 13 abcd
    @ DNSKEY 257 3 13 efgh
    """
  new_file = """
    $ORIGIN ex.com.
    @ A 192.0.2.1
    @ MX 10 mail
    mail A 192.0.2.25
    @ DNSKEY 256 3 13 wxyz
    @ DNSKEY 257 3 13 ABCD
    """
  stdout = """
    ex.com: 0 findings from 6 trial lookups

    == Warnings ==

    old file, line 6: ex.com is signed with a key that the new file lacks, so check its DS record at the registrar

    """
  with_files(old_file, new_file, () => {
    expect run_command("old new") == CommandResult { stdout }
  })
}

test "a key may be cut another way, and an exact repeat of a text is one record" with scenarios {
  old_file = """
    $ORIGIN ex.com.
    @ A 192.0.2.1
    @ MX 10 mail
    mail A 192.0.2.25
    @ TXT "v=spf1 mx -all"
    @ DNSKEY 257 3 13 abcdefgh
    """
  new_file = """
    $ORIGIN ex.com.
    @ A 192.0.2.1
    @ MX 10 mail
    mail A 192.0.2.25
    @ TXT "v=spf1 " "MX -all"
    EX.com. TXT "v=spf1 " "MX -all"
    @ DNSKEY 256 3 13 wxyz
    @ DNSKEY 257 3 13 ( abcd efgh )
    """
  stdout = """
    ex.com: 0 findings from 8 trial lookups

    """
  with_files(old_file, new_file, () => {
    expect run_command("old new") == CommandResult { stdout }
  })
}
