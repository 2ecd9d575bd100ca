# Reviews

## 2027-01-08, at 4161e67

I found no panic, and nothing wrong in how `--accept` reads its list or rearranges the report. There are
three bugs: one of speed, and two small ones. The gaps under "For the owner" matter more.

**What I tried:** odd accept lists (escapes, quotes, line ends, case, names copied from a report); accepted
records that aliases, wildcards, MX, SRV and SPF rely on; each gap that README.md and NOTES.md name; a
folder, `-` and a full disk in place of files; and zones of up to 200,000 records in eight shapes. I also ran
52,000 random pairs of zones with tables of moves and odd policies. Shuffling the records or changing the
case of their names altered only line numbers, and a random accept list moved just what NOTES.md says.

Below, `|` parts lines, and each file begins with `$ORIGIN ex.com.` unless it gives its own. BASE is
`@ A 192.0.2.1 | @ MX 10 mail | mail A 192.0.2.25`.

### Bugs, worst first

1. **Some zones of 200,000 records take minutes, or many gigabytes.** README.md gives about 5 seconds and
   400 MB for that size, and names only long alias chains and many policies as exceptions.
   - An IPv6 reverse zone, compared with itself, took **135 s and 14 GB** to report 0 findings. With 10,000
     records it took 7.5 s and 800 MB. This writes the large one:

         python3 -c 'import random
         print("$ORIGIN 8.b.d.0.1.0.0.2.ip6.arpa.")
         for i in range(200000):
             print(".".join("%016x" % random.getrandbits(64)) + ".0.0.0.0.1.0.0.0 PTR h%d.ex.com." % i)'

   - The old file has 200,000 `hN A` records, and the new one has `* CNAME out.example.` in their place.
     Both have one record each of A, MX, TXT, CAA, SRV, SSHFP, TLSA and HTTPS besides. That took 13 s and
     **5 GB**, for a report of 92 MB.
2. **A domain with no MX record isn't ranked as a mail server when its address changes.** Old:
   `@ A 192.0.2.1`. New: `@ A 192.0.2.2`. It should be under "Other changes to mail", since NOTES.md makes
   such a domain "its own mail server", and puts changes to old mail servers' addresses second. It's under
   "Changed answers". With `@ MX 0 @` in both files, it's ranked as mail.
3. **Case counts in a policy that has no terms.** Old: `x TXT "V=SPF1"`. New: `x TXT "v=spf1"`. There
   should be no finding, since NOTES.md says that in a policy only the case of a macro's letter counts. It
   reports `x.ex.com TXT was changed`, with exit code 1.

### For the owner to decide

Each of these follows README.md or NOTES.md, but could hurt. All but the first give **exit code 0 and no
warning**.

1. **An alias to the domain can't be accepted when it's dropped.** Old: BASE and `cpanel CNAME @`. New: BASE.
   List: `cpanel CNAME`. It stays under "Lost mail delivery", with exit code 1, because `cpanel.ex.com` had the
   domain's MX record through the alias. The ticket would accept it. So the first open question in NOTES.md
   costs more than it says: it takes in any `ftp`, `webmail` or `www` that's written this way.
2. **Accepting a record accepts all that breaks with it,** which matters when one list serves every customer.
   With `cpanel A` listed and dropped, each of these passes:
   - `www CNAME cpanel` in both files. The website is gone, which shows only under "Accepted".
   - `@ MX 0 cpanel` beside BASE's backup server, or `_imaps._tcp SRV 0 0 993 cpanel`, in both files. The
     report never mentions the MX or SRV record that now points at nothing.

   Likewise, with `* A 192.0.2.1` in both files, adding a listed `_acme-challenge.shop TXT` takes away
   `shop`'s address, and passes.
3. **A move can break an SPF policy whose senders are outside the domain.** Table:
   `spf.old.example -> a.new.example b.new.example`. Old: `@ TXT "v=spf1 redirect=spf.old.example"`. New:
   `@ TXT "v=spf1 redirect=a.new.example redirect=b.new.example"`. The new file alone shows that every sender
   gets `permerror`, yet the change is called intended. So is a move that turns ten `include` terms into eleven.
4. **An accepted heading can cover a record that isn't listed.** Old: `webmail CNAME mail`. New:
   `webmail A 203.0.113.6`. List: `webmail CNAME`. The heading says that the alias "was removed", and the new
   address passes with it. Listing `sub NS` for a changed delegation passes mistyped glue in the same way.
5. **Mail that's sent out of the domain isn't called lost, so it can be accepted.** Old: BASE and
   `shop MX 10 mail`. New: BASE and `shop CNAME shops.example.net.`. List: `shop CNAME`.
6. **HTTPS records aren't checked after a move.** A stale `ipv4hint=192.0.2.1` passes though the table moves that
   address. So does `@ HTTPS 0 cdn.old.example.` becoming `@ HTTPS 0 cdn`, with that move in the table and no
   record for `cdn`.
7. **A moved mail server may no longer be allowed to send.** Both files have
   `@ TXT "v=spf1 include:spf.old.example -all"`, and `mail` moves to `198.51.100.25`, as the table says. The old
   host's policy is unlikely to allow the new address, and nothing says that it wasn't checked.
8. **SPF's limit of two empty lookups isn't applied.** Drop and accept three hosts that an unchanged policy names
   by `a:` terms, ahead of `mx`. The mail server is taken to pass, though RFC 7208 advises `permerror`.
9. **A record on a signing record's line can vanish,** as README.md warns:
   `@ DNSKEY 256 3 13 abcd www CNAME web`.
