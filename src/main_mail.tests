// Tests of the whole command, on lost mail.
import server/scenarios { CommandResult, run_command, write_file }
import ./main { with_files }

test "the report says whose mail is lost" with scenarios {
  routes = "$ORIGIN example.com.\n@ MX 10 mail\nlists CNAME @\n"
  expected = """
    example.com: 1 finding from 9 trial lookups

    == Lost mail delivery ==

    1. mail.example.com A was removed
       old file, line 4: 192.0.2.25
       mail is lost for example.com, lists.example.com
       lookup mail.example.com A
         old: 192.0.2.25
         new: no answer

    """
  with_files(routes + "mail A 192.0.2.25", routes, () => {
    expect run_command("old new") == CommandResult { exit_code: 1, stdout: expected }
  })
}

test "mail is lost if its new server was never added, though a wildcard answers for it"
    with scenarios {
  old_file = "$ORIGIN ex.com.\n@ MX 10 mail\nmail A 192.0.2.25\n* A 192.0.2.80\n"
  new_file = "$ORIGIN ex.com.\n@ MX 10 mx\nmail A 192.0.2.25\n* A 192.0.2.80\n"
  stdout = """
    ex.com: 1 finding from 15 trial lookups

    == Lost mail delivery ==

    1. ex.com MX was changed
       old file, line 2: 10 mail.ex.com
       new file, line 2: 10 mx.ex.com
       mail is lost for ex.com
       lookup ex.com MX
         old: 10 mail.ex.com
         new: 10 mx.ex.com

    """
  with_files(old_file, new_file, () => {
    write_file("moves", "mail.ex.com -> mx.ex.com\n")
    expect run_command("old new --moves moves") == CommandResult { exit_code: 1, stdout }
  })
}

test "mail is lost if its server's address gives way to a wildcard's" with scenarios {
  old_file = "$ORIGIN ex.com.\n@ MX 10 mail\nmail A 192.0.2.25\n* A 192.0.2.80\n"
  new_file = "$ORIGIN ex.com.\n@ MX 10 mail\n* A 192.0.2.80\n"
  stdout = """
    ex.com: 1 finding from 12 trial lookups

    == Lost mail delivery ==

    1. mail.ex.com A was removed
       old file, line 3: 192.0.2.25
       mail is lost for ex.com
       lookup mail.ex.com A
         old: 192.0.2.25
         new: 192.0.2.80 (from *.ex.com)
       lookup *.mail.ex.com A (or any unlisted name in its place)
         old: no answer
         new: 192.0.2.80 (from *.ex.com)

    """
  with_files(old_file, new_file, () => {
    expect run_command("old new") == CommandResult { exit_code: 1, stdout }
  })
}

test "mail is lost if its server is written as an address" with scenarios {
  old_file = "$ORIGIN ex.com.\n@ MX 10 mail\nmail A 192.0.2.25\n"
  new_file = "$ORIGIN ex.com.\n@ MX 10 192.0.2.25.\nmail A 192.0.2.25\n"
  stdout = """
    ex.com: 1 finding from 6 trial lookups

    == Lost mail delivery ==

    1. ex.com MX was changed
       old file, line 2: 10 mail.ex.com
       new file, line 2: 10 192.0.2.25
       mail is lost for ex.com
       lookup ex.com MX
         old: 10 mail.ex.com
         new: 10 192.0.2.25

    """
  with_files(old_file, new_file, () => {
    expect run_command("old new") == CommandResult { exit_code: 1, stdout }
  })
}

test "a wildcard may answer for a mail server, with that server's new address" with scenarios {
  old_file = "$ORIGIN ex.com.\n@ MX 10 mail\nmail A 192.0.2.25\n* A 192.0.2.25\n"
  new_file = "$ORIGIN ex.com.\n@ MX 10 mx\nmail A 198.51.100.25\n* A 198.51.100.25\n"
  stdout =
    "ex.com: 0 findings from 15 trial lookups\n5 answers changed as the table of moves intends\n"
  with_files(old_file, new_file, () => {
    write_file("moves", "mail.ex.com -> mx.ex.com\n192.0.2.25 -> 198.51.100.25\n")
    expect run_command("old new --moves moves") == CommandResult { stdout }
  })
}
