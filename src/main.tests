// These tests run the real main on a simulated machine. This file has the helpers and the report as
// a whole, and each other topic has a file of its own, such as main_senders.tests.
import server/scenarios { CommandResult, run_command, start_command, write_file }

pub fn with_files(old_file: Str, new_file: Str, scene: fn()) {
  scenarios.run(main, autostart: false, () => {
    write_file("old", old_file)
    write_file("new", new_file)
    scene()
  })
}

pub fn refusal(message: Str) -> CommandResult {
  CommandResult { exit_code: 2, stderr: "movecheck: {message}\n" }
}

test "the report shows each cause with its lookups" with scenarios {
  old_file = "* A 192.0.2.1\nshop CNAME a.example.net.\nwww CNAME web"
  new_file = "* A 192.0.2.1\nshop CNAME b.example.net.\nwww CNAME web\nweb AAAA ::1"
  expected = """
    example.com: 2 findings from 18 trial lookups

    == Lost answers ==

    1. web.example.com AAAA was added
       new file, line 4: ::1
       lookup web.example.com A
         old: 192.0.2.1 (from *.example.com)
         new: no answer
       lookup *.web.example.com A (or any unlisted name in its place)
         old: 192.0.2.1 (from *.example.com)
         new: no answer
       lookup www.example.com A
         old: 192.0.2.1 (from *.example.com)
         new: no answer (from web.example.com)
       lookup web.example.com AAAA
         old: no answer (from *.example.com)
         new: ::1
       lookup www.example.com AAAA
         old: no answer (from *.example.com)
         new: ::1 (from web.example.com)

    == Changed answers ==

    2. shop.example.com CNAME was changed
       old file, line 2: a.example.net
       new file, line 2: b.example.net
       lookup shop.example.com A, AAAA, MX
         old: whatever a.example.net answers
         new: whatever b.example.net answers

    """
  with_files(old_file, new_file, () => {
    expect run_command("old new -d example.com") == CommandResult { exit_code: 1, stdout: expected }
  })
}

test "loops are listed even if no answer differs, and one in the new file fails" with scenarios {
  heading = "example.com: 0 findings from 9 trial lookups\n\n== Alias loops ==\n\n"
  members = "a.example.com -> b.example.com -> a.example.com\n"
  with_files("$ORIGIN example.com.\nb CNAME a\na CNAME b", "a A 192.0.2.1", () => {
    expect run_command("old old")
      == CommandResult { exit_code: 1, stdout: "{heading}new file: {members}old file: {members}" }
    expect run_command("old new").stdout.ends_with("== Alias loops ==\n\nold file: {members}")
  })
}

test "a reader that goes away ends the tool with 141" with scenarios {
  with_files("", "", () => {
    process = start_command("old new -d example.com")
    process.close_output()
    expect process.wait_for_exit(1m) == 141
  })
}

const example_old: [u8] = embed "../example/old.zone"
const example_new: [u8] = embed "../example/new.zone"
const example_moves: [u8] = embed "../example/moves.txt"

test "the README's example" with scenarios {
  with_files(example_old.utf8_lossy(), example_new.utf8_lossy(), () => {
    write_file("moves", example_moves)
    lines = run_command("old new --moves moves").stdout.lines().map(line => copy line)
    expect lines[0] == "example.com: 2 findings from 56 trial lookups"
    expect lines.filter(line => line.contains(" was ") and line.get(1) == '.') == [
      "1. mail.example.com A was removed",
      "2. _acme-challenge.wiki.apps.example.com TXT was added",
    ]
  })
}
