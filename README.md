# movecheck

Compares a domain's old and new zone files by the answers they would give, following aliases,
wildcards and delegated subdomains. It groups the changed answers under the record that caused them,
and puts lost mail delivery first. It reads only the files that you name, and never uses the network.

    stet build -o tmp/movecheck
    tmp/movecheck example/old.zone example/new.zone --moves example/moves.txt

That report begins:

    example.com: 2 findings from 56 trial lookups
    2 answers changed as the table of moves intends

    == Lost mail delivery ==

    1. mail.example.com A was removed
       old file, line 8: 192.0.2.25
       mail is lost for example.com, www.example.com
       lookup mail.example.com A
         old: 192.0.2.25
         new: no answer

It goes on with other changes to mail, lost, changed and new answers, alias loops, and warnings. A
lookup such as `*.apps.example.com` stands for all the unlisted names that it would cover.

| Exit code | Meaning |
|-|-|
| 0 | No findings, and no alias loop in the new file. There may be warnings. |
| 1 | There are findings, or the new file has an alias loop. |
| 2 | The command line or a file is wrong. A mistake in a file comes with its line. |
| 3 | The report couldn't be written. |

## Input

**Zone files** are in the standard format that providers export (RFC 1035). If neither names its
domain by an SOA record or an opening `$ORIGIN`, add `--domain example.com`. The types compared are A,
AAAA, AFSDB, ALIAS (or ANAME), CAA, CERT, CNAME, DHCID, DS, HINFO, HTTPS, KX, LOC, MX, NAPTR, NS,
OPENPGPKEY, PTR, RP, SMIMEA, SPF, SRV, SSHFP, SVCB, TLSA, TXT and URI. Times to live, SOA, the domain's
own NS records and the records that sign a zone aren't compared. Any other type (such as DNAME),
`$INCLUDE` and `$GENERATE` are refused, since skipping them could hide a change.

**The table of moves** has a line for each server that's meant to move. A change that it wholly
explains isn't a finding, unless mail is lost by it.

    192.0.2.80 -> 198.51.100.80    # an address moves to another of its family
    mx.oldhost.example -> mx1.newhost.example mx2.newhost.example

A zone of 200,000 records takes about 5 seconds and 400 MB. The time grows with the square of an alias
chain's length, so a chain of 2,000, far more than any resolver follows, takes about 15 seconds.

## What's proved, and what's tested

Proved, for any check that finishes:

- Every finding has a lookup, and each of its lookups gets different answers from the two sides.
- Every trial lookup whose answers differ is in a finding, unless the moves are judged to explain it.
- Findings are sorted worst first. A changed lookup that was found to lose mail gets the worst rating,
  whatever the moves say.
- The records chosen to answer for a listed name are its own or a delegation's, never a wildcard's.
- A name never holds a capital letter once it has been read.

The rest is only tested. On random zones, against a plain name server that shares no code with it:
that lookups get the right answers, that the trials cover every other name, that lost mail and loops
are found, that the blamed record differs between the files, and that record order and letter case
change only the report's line numbers. By examples: reading the files, which record is blamed, which
changes a move explains, and the report's wording. It hasn't been compared with a real name server.
