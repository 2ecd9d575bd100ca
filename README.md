# movecheck

When a domain moves to a new provider, its name records are written out again, and a slip can lose its mail
or its website. movecheck compares the old and new zone files by the answers that they would give, following
aliases, wildcards and delegated subdomains. It groups the changed answers under the record that caused them,
and puts lost mail delivery first. It reads only the files that you name, and never uses the network.

## Checking a move

Build the program, and give it the two zone files. From the top of this project, run:

    stet build -o tmp/movecheck
    tmp/movecheck example/old.zone example/new.zone --moves example/moves.txt

In this example the new file has lost the mail server's address, so the report begins:

    example.com: 2 findings from 56 trial lookups
    2 answers changed as the table of moves intends

    == Lost mail delivery ==

    1. mail.example.com A was removed
       old file, line 8: 192.0.2.25
       mail is lost for example.com, www.example.com
       lookup mail.example.com A
         old: 192.0.2.25
         new: no answer

    == Senders no longer allowed ==

    example.com: 192.0.2.25 gets fail

Each numbered entry is a *finding*. Its heading names a record, and under it are the lookups whose answers
changed. A report goes on with other changes to mail, then lost, changed and new answers, accepted findings,
alias loops and warnings.

| Exit code | Meaning |
|-|-|
| 0 | The check passed, though there may be accepted findings and warnings. See [Limits](#limits). |
| 1 | A finding isn't accepted, a sender is no longer allowed, or the new file has an alias loop. |
| 2 | The command line or a file is wrong. A mistake in a file comes with its line. |
| 3 | The report couldn't be written. |
| 141 | The report's reader went away, as `head` does. |

### Servers that are meant to move

Give `--moves FILE` a table with a line for each server that moves. An address moves to others of its family,
and a host to other hosts:

    192.0.2.80 -> 198.51.100.80    # the web server
    mx.oldhost.example -> mx1.newhost.example mx2.newhost.example

A change that the table wholly explains isn't a finding, unless mail is lost by it. That includes an SPF
policy in which only the moved servers have changed. A record that still points at an old server gets a warning.

### Findings that you've already looked at

Give `--accept FILE` a list with the name and type from each such finding's heading. A name may be relative to
the domain, or copied in full from the report:

    cpanel A    # the old control panel
    default._domainkey TXT

Those findings move to the section "Accepted", and no longer give exit code 1. A line that matches no finding
does no harm, so one list can serve many domains. Lost mail delivery is never accepted. Nor is a finding that
leaves an alias, MX, SRV or NS record pointing at a host with no address, unless that address was glue.

You can give `--moves` and `--accept` several times. All the tables are read as one, and so are all the lists.

### Senders

The program also works out which addresses each SPF policy allowed in the old file. Each of them has to be
allowed in the new file too, wherever the table moves it. One that isn't gets a line, and so does a policy that
now gives everyone else an error:

    blog.ex.com: other senders get permerror
    ex.com: 198.51.100.25 (moved from 192.0.2.25) gets fail; not checked: include:spf.mailer.example

The two files can't settle every term of a policy, such as an `include` of another domain. So a real mail
server may allow an address whose line says "not checked", and a sender that only such a term allowed is missed.

### Zone files

The files are in the standard format that providers export (RFC 1035). If they leave any doubt about their
domain, you're asked to add `--domain example.com`. The types compared are A, AAAA, AFSDB, ALIAS (or ANAME),
CAA, CERT, CNAME, DHCID, DS, HINFO, HTTPS, KX, LOC, MX, NAPTR, NS, OPENPGPKEY, PTR, RP, SMIMEA, SPF, SRV,
SSHFP, SVCB, TLSA, TXT and URI. Times to live, SOA, the domain's own NS records and the records that sign a zone
aren't compared. Any other type (such as DNAME), `$INCLUDE` and `$GENERATE` are refused, since skipping them
could hide a change.

[NOTES.md](NOTES.md) has the finer rules for all of these.

## What's proved, and what's tested

The proofs start from the records that were read, and end before the report is printed. They cover runs that
don't panic. They trust the program's own lookups, and take a host outside the domain or under a delegation to
have what it needs. Within those bounds, these things are proved for every input:

- **The check ends,** whatever loops the aliases and policies have. Every alias loop is found, and is real.
- **Findings are real.** Each has a lookup, and each of its lookups gets different answers from the two files.
- **No change is missed among the trial lookups,** unless the table of moves explains it. The trials cover the
  domain, and every name in it that a record has or points at.
- **Lost mail comes first.** If a tried name loses its mail by the rules in NOTES.md, a finding says so, even if
  the table explains the change or the list has its record.
- **A move excuses little else.** It excuses no lost host or text that it doesn't move, and no change in a
  policy but to the moved servers. At a record's own name, it passes no new MX, SRV or NS host with no address.
- **Only listed findings are accepted,** and all of those are, but for the exceptions above. No list or table
  passes an alias, MX, SRV or NS record whose host has lost its address.
- **Just the right senders are listed,** given the names and addresses to try, and the policies as they were read.
- **A name's own records beat a wildcard.**
- **Record order is forgotten** as records are stored, and so is the letter case of their names and hosts.

These parts are only tested:

- Reading the files, choosing the domain, taking two spellings of a value alike, and counting two policies as two.
- Which wildcard or delegation answers for a name, which hosts are written as addresses, and that the trial
  lookups stand for all others.
- Which record heads a finding. So it isn't proved that a listed record caused all that's accepted with it.
- That the changes which the table explains are in fact left out, and that no mail is wrongly called lost.
- Reading a policy's terms, and choosing which names and senders to try.
- The warnings, the printed report and the exit code, that order and case don't change them, that each loop is
  listed once, and that no run panics.

Random tests compare the check with a plain name server and a plain reading of the rules, which share no code
with the program. Only examples test the finer points of the file formats and of SPF, which of several changed
records heads a finding, most warnings, and the report's wording. The program hasn't been compared with a real
name server or SPF checker.

## Limits

A zone of 200,000 records takes about 5 seconds and 400 MB. These are slower:

| Zone | Cost |
|-|-|
| A chain of 2,000 aliases, growing with the square of its length | 15 s |
| 50,000 policies and 50,000 addresses | 5 to 10 s more, or 157 s if all include one list of 2,000 |
| 200,000 records in 40,000 delegations | 15 s |
| 200,000 very deep names, as in an IPv6 reverse zone | over 2 minutes, and 14 GB |
| 200,000 hosts that give way to a wildcard alias, with eight types of record | 13 s and 5 GB |
| One changed range that refuses 5,000 senders at each of 5,000 names | 28 s and 9 GB, for 25 million lines |

**This harm can still pass with exit code 0,** and only a lost key gets a warning:

- **Signing.** The domain loses a key. A delegation moves and keeps its old DS record. A record that has slipped
  onto a signing record's line vanishes if its words could be part of that record, as `www CNAME web` could
  after a key.
- **The files.** A `--domain` above the real one makes every record seem delegated, so even lost mail passes.
  An alias whose target lacks its final dot is dropped. Both files have the same fault, such as two policies.
- **Hosts.** The domain's own name servers, or an HTTPS record's moved host, have no address. An HTTPS hint
  keeps an old address. An MX or NS host becomes an alias. An alias that moves gains records, such as CAA.
- **Senders.** An outside policy doesn't allow a server's new address, or adds too many lookups. A policy
  goes over SPF's limit of two empty lookups.
- **Accepting.** All that's under a listed heading passes: a wildcard that a new name hides, a new address
  in an alias's place, a name server's lost or mistyped glue, or mail that an alias now sends out of the domain.
