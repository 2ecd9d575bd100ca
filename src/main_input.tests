// Tests of the whole command, on reading the files, and refusing those that are wrong.
import random { Rng }
import server/scenarios { CommandResult, run_command, write_file }
import ./main { refusal, with_files }
import ./model
import ./model_moves
import ./model_senders

test "two providers' ways of writing one zone make no finding" with scenarios {
  old_file = """
    $ORIGIN ex.com.
    $TTL 1h
    @ IN SOA ns1.oldhost.example. admin ( 2027010801 1d
        2h 4w 1h )
      IN NS ns1.oldhost.example.
      IN A 192.0.2.80
      IN AAAA 2001:DB8:0:0::80
      IN CAA 0 issue "Ca.Example"
    www IN CNAME @
    shop IN CNAME web ; the store
    web IN A 192.0.2.81
    """
  new_file = """
    WEB.ex.com. 300 A 192.0.2.81
    shop.ex.com. 300 A 192.0.2.81
    www.ex.com. 300 CNAME EX.com.
    ex.com. 300 CAA 0 issue "ca.example"
    ex.com. 300 AAAA 2001:db8::80
    ex.com. 300 A 192.0.2.80
    ex.com. 300 NS a.newhost.example.
    """
  stdout = "ex.com: 0 findings from 16 trial lookups\n"
  with_files(old_file, new_file, () => {
    expect run_command("old new") == CommandResult { stdout }
  })
}

test "a CNAME at the domain itself is an ALIAS, and a new wildcard is a new answer" with scenarios {
  old_file = """
    $ORIGIN ex.com.
    @ CNAME lb.example.
    """
  new_file = """
    $ORIGIN ex.com.
    @ ALIAS lb.example.
    *.apps A 192.0.2.20
    """
  stdout = """
    ex.com: 1 finding from 9 trial lookups

    == New answers ==

    1. *.apps.ex.com A was added
       new file, line 3: 192.0.2.20
       lookup *.apps.ex.com A (or any unlisted name in its place)
         old: no answer
         new: 192.0.2.20

    """
  with_files(old_file, new_file, () => {
    expect run_command("old new") == CommandResult { exit_code: 1, stdout }
  })
}

test "every table and every list is read" with scenarios {
  old_file = """
    $ORIGIN ex.com.
    @ A 192.0.2.1
    @ MX 10 mail
    mail A 192.0.2.25
    @ TXT "v=spf1 mx -all"
    cpanel A 192.0.2.9
    whm A 192.0.2.9
    """
  new_file = """
    $ORIGIN ex.com.
    @ A 198.51.100.1
    @ MX 10 mail
    mail A 192.0.2.25
    @ TXT "v=spf1 mx -all"
    """
  stdout = """
    ex.com: 0 findings from 16 trial lookups
    1 answer changed as the table of moves intends
    2 findings accepted

    == Senders no longer allowed ==

    ex.com: 198.51.100.25 (moved from 192.0.2.25) gets fail

    == Accepted ==

    1. cpanel.ex.com A was removed
       old file, line 6: 192.0.2.9
       lookup cpanel.ex.com A
         old: 192.0.2.9
         new: no answer

    2. whm.ex.com A was removed
       old file, line 7: 192.0.2.9
       lookup whm.ex.com A
         old: 192.0.2.9
         new: no answer

    == Warnings ==

    new file, line 4: mail.ex.com A still points at 192.0.2.25, which was meant to move

    """
  with_files(old_file, new_file, () => {
    write_file("mail", "192.0.2.25 -> 198.51.100.25")
    write_file("web", "192.0.2.1 -> 198.51.100.1\n")
    write_file("shared", "cpanel A\n")
    write_file("own", "whm A\n")
    expect run_command("old new --moves mail --accept shared --moves web --accept own")
      == CommandResult { exit_code: 1, stdout }
  })
}

// Deals the lines out to three files, and returns the options that name those.
fn deal(option: Str, lines: [Text], edit rng: Rng) -> List<Text> {
  var files = List.filled(3, List<Text>())
  for line in lines { files[rng.below(3)].push(line) }
  for at, file in files {
    write_file("{option}{at}", ["", "\u{feff}"][rng.below(2)] + file.join("\n"))
  }

  List.filled_by(3, at => "--{option} {option}{at}")
}

test "tables and lists give the same report, however they're split and ordered" (seed: u64)
    with scenarios {
  var rng = random.new(seed)
  made = model_senders.random_migration(edit rng)
  planned = model_moves.write(made.plan).lines().map(line => copy line)
  listed = (made.before + made.after)
    .map(line => "{line.owner}. {line.kind}")
    .filter(_ => rng.below(2) == 0)
  with_files(model.write(made.before), model.write(made.after), () => {
    write_file("moves", planned.join("\n"))
    write_file("accept", listed.join("\n"))
    whole = run_command("old new -d example.com --moves moves --accept accept")
    expect whole.exit_code < 2

    var options = deal("moves", planned, edit rng) + deal("accept", listed, edit rng)
    rng.shuffle(edit options)
    expect run_command("old new -d example.com {options.join(" ")}") == whole
  })
}

test "input that can't be compared exits with 2" with scenarios {
  with_files("www A 192.0.2.1", "\nwww A nowhere", () => {
    expect run_command("old gone") == refusal("gone: no such file or folder")
    expect run_command("old old")
      == refusal("neither file names its domain, so give it with --domain")
    expect run_command("old new -d example.com")
      == refusal(`new:2: "nowhere" isn't an IPv4 address`)
    expect run_command("old old -d a..b")
      == refusal(`--domain: each part of the name "a..b" needs 1 to 63 characters`)
    expect run_command("old").exit_code == 2
  })
}

test "a record that's pasted onto a signing record's line is refused" with scenarios {
  old_file = "$ORIGIN ex.com.\n@ A 192.0.2.1\n"
  with_files(old_file, old_file + "@ DNSKEY 257 3 13 AAAA www A 192.0.2.2\n", () => {
    expect run_command("old new")
      == refusal(`new:3: "192.0.2.2" can't be part of the DNSKEY record's key`)
  })
}

test "a mistake in the accept list exits with 2" with scenarios {
  new_file = "$ORIGIN ex.com.\n@ A 192.0.2.10\n"
  with_files(new_file + "cpanel A 192.0.2.10", new_file, () => {
    expect run_command("old new --accept accept") == refusal("accept: no such file or folder")

    write_file("accept", "cpanel A\nwhm\n")
    expect run_command("old new --accept accept")
      == refusal("accept:2: expected a name and a type, such as cpanel A")

    write_file("accept", "# never compared\n\n@ SOA\n")
    expect run_command("new new --accept accept")
      == refusal(`accept:3: "SOA" isn't a type of record that can be compared`)
  })
}

test "a mistake in any table or list names its own file and line" with scenarios {
  (option, good, problem) = each(
    ("--moves", "::1 -> ::2", "expected a move, such as 192.0.2.1 -> 198.51.100.1"),
    ("--accept", "whm A", "expected a name and a type, such as cpanel A"),
  )
  with_files("", "", () => {
    write_file("good", "{good}\n{good}\n{good}")
    write_file("bad", "{good}\nwhm")
    (first, second) = each(("good", "bad"), ("bad", "good"))
    expect run_command("old new -d ex.com {option} {first} {option} {second}")
      == refusal("bad:2: {problem}")
  })
}
