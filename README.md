# Names Down the Zones

A full-screen terminal program that reads saved DNS zone files, and explains the answer that any name
would get from them: each handoff, alias and wildcard on the way, label by label. It only reads the
files that you name and what's beneath `--root`, and never uses the network.

    stet build
    tmp/main sample        # or any zone files, or folders of them

Then type `/www.shop.test` and Enter, to follow an alias to a wildcard in another zone. Try also
`eu.shop.test` (no such type), `x.eu.shop.test` (no such name), `pay.shop.test` (unknown) and
`shop.test MX`.

| Key | What it does |
|-|-|
| ↑ ↓ or k j | Select a row, or scroll the explanation. Page Up, Page Down, Home and End work too |
| → or l or Enter | Go down into the selected name, or from another list to that row's name |
| ← or h or Backspace | Go up |
| / | Type any name, and perhaps a record type after it |
| t, T | Ask for the next record type, or the one before |
| Tab | Move between the list and the explanation |
| 1 | The names, from the top |
| 2, 3, 4 | The filters: alias loops, missing server addresses, and parents that disagree with their children |
| 5 | The files, and why any wasn't loaded or was passed over |
| 6 | One more filter, dead ends: the records that point at nothing |
| q | Quit |

Files are in the usual format of RFC 1035, as BIND reads it and `dig AXFR` prints it. `$GENERATE`
works in any file, and `$INCLUDE` needs `--root`. NOTES.md has the finer rules. A million records take
about 4 seconds to load, and 800 MB. Long names take more: 100,000 hosts in an IPv6 reverse zone take
500 MB.

**One file is used for each zone.** Of those in one folder, it's the one whose SOA has the largest serial,
then the one with the most records, and then the first by name. That's a limit, since a backup can still
win: serials are compared as plain numbers, so one that was reset or has wrapped round loses, and an SOA
in the `\#` form counts as 0. To pick a file, name it first, as in `tmp/main zones/a.test.old zones`. An
earlier PATH wins over a later one, and any PATH over the configuration.

The zone's other files are *passed over*, which isn't a failure, and the key 5 says which is used instead.
Each step of a lookup names its file, as in `In the zone a.test. from draft/a.db`. So if a draft has a
mistake, you can see that it couldn't be loaded, and that the server's copy answered.

Some mistakes in a file can't be seen, and make names look missing:
- **A file that's cut short.** dig's output is refused if it says that the transfer failed, or has dig's
  heading but neither the closing SOA nor the `;; XFR size:` line. So is an IXFR that had nothing to
  send, which is one SOA and `;; XFR size: 1 records` under that heading. Any other file is taken as
  whole, since a zone file has no mark at its end.
- **A missing last dot.** It's forgiven only in the SOA's own name, with no `$ORIGIN` above it. Until its
  first `$ORIGIN`, such a file is refused at a record named like `ftp.example.com` in example.com,
  which could be meant either way. Anywhere else, as in a record's data, a name with no last dot is
  completed by the origin, and becomes `ftp.example.com.example.com.` Dead ends finds that slip in
  a CNAME, MX or SRV record's target, unless a wildcard answers for the longer name.
- **A stray blank before a host that's named like a type.** An indented `key A 192.0.2.1` refuses the
  file, and so does any A, AAAA or CNAME record of a host named like a type whose data is shown as
  written. To keep such a line as that type's data, put `IN` before it. Other such lines can't be told
  from real data, and become records of the name above. That goes for `key TXT hello`, and for some
  records of hosts called rp, minfo, nsec, px, svcb or https, since those types' data holds names.

## Dead ends
The key 6 follows each CNAME, MX and SRV record's target through any aliases, and lists the record as:
- **no such name,** if the target comes to a name that doesn't exist
- **no address,** if it's an MX or SRV record, and that name has neither an A nor an AAAA record

So in a.test., `@ MX 10 mail.a.test` gives this row:

    a.test.
      MX no such name: mail.a.test.a.test.

Its page says what's wrong and explains the target's lookup, and Enter opens the record itself. Rows
that would read the same are one. These aren't listed:
- an MX or SRV target of `.`, which means "no service"
- a target that loops, grows too long or is given up on. The key 2 lists the aliases at fault, but may
  miss a DNAME that makes only some names too long
- a target that ends in a zone that wasn't loaded, since it may well work
- a record that its own zone hides, by a handoff or a DNAME, since it's never served
- a record in a zone that's never asked, because its loaded parent doesn't hand off to it, or it's
  reached only through such a zone. The key 4 lists the missing handoff

Dead ends are found as the zones load. 50,000 take under a second, and a million add about 5 seconds
and 1 GB. It's slow if tens of thousands of different targets lie beneath one name, other than a zone's
apex, or match one wildcard, that itself has tens of thousands of records.

A loop of DNAMEs doesn't slow loading: 200,000 records that lead into one take about 2 seconds. But a chain
of DNAMEs that some names do get out of is followed afresh for each target, so 20,000 different targets
behind a chain of 100 take about 4.

## A server's zones
To see what a BIND server loads, copy its files into a folder, laid out as they are on the server.
`--root` names the folder that stands for its `/`, `--config` its configuration, and `--view` one view
if it has several.

    tmp/main --root sample_server --config sample_server/etc/named.conf --view inside

Press 5 for a row for each zone, what it included, and a key file that was left out. Then
`/www.ofice.test` follows an alias to 10.0.0.2, and `/pc07.lab.office.test` finds a generated host.
With `--view outside`, the first is 192.0.2.80, and the second doesn't exist. Any PATHs load first, so
a draft can replace the server's copy of a zone. Give it an `$ORIGIN`, or name it after its zone.

The limits:
- **BIND's raw format isn't read,** and secondaries save their zones in it by default. Convert such a
  file with `named-compilezone -f raw -F text`. Journals (`.jnl`) aren't read either, so a zone's
  latest dynamic updates may be missing.
- Only primary and secondary zones of the class IN are loaded, and only from a `file`. Templates,
  catalog zones, databases and zones that `rndc addzone` added aren't followed, and no policy changes
  an answer.
- An `include` names one file, and not a pattern such as `*.conf`. Statements that are skipped are only
  checked for braces, quotes and semicolons, even in a `dyndb` or a `plugin`.
- A path that leads out of the folder can't be read. So a link to an absolute path on the server, such
  as /var/named/x, has to be made relative. Hard links and mounts count as inside.
- A zone may have 1,000 inclusions and 1,000,000 generated records. `$GENERATE` lacks BIND's bases `n`
  and `N`.

## What's proved
These hold whatever zones are loaded, unless memory runs out.

**A lookup**
- It always ends, and never by a crash. The proof leaves out one sum, of the bytes in a name, which
  is checked for overflow as it runs.
- It starts at the highest loaded zone that holds the name, and follows the handoffs down. What a
  parent holds beneath a handoff is never the answer.
- A wildcard never answers for a name that exists, even one that exists only because names lie
  beneath it. Only the wildcard under the nearest existing name can stand in.
- A name is reported missing only if the zone that was reached has neither it, nor anything beneath
  it, nor that wildcard. A type is reported missing only if the name or its wildcard is there with
  neither that type nor a CNAME.
- The answer is unknown exactly when a handoff leads to a zone that wasn't loaded, or no loaded zone
  holds the name or an alias's target. The zone that's named is the first that was lacking.
- An alias loop is reported only if a name really comes round again, and a name is too long only if
  a DNAME takes it past 255 bytes. A lookup gives up only after more than 256 DNAME rewrites in a row.
  Within those limits, it follows the aliases to their end.

**A name's page**
- Its first line announces that lookup's outcome: ANSWER, NO SUCH TYPE, NO SUCH NAME, UNKNOWN, ALIAS
  LOOP, NAME TOO LONG or GAVE UP. The missing zone that it names is the right one, and so is the name
  that comes round again.
- It warns of every missing address and disagreement of a zone at or above the name, or above any name
  that an alias leads to. That includes stale glue for such a zone's server, wherever the server is
  named.

**The filters.** Each search ends. Unless it crashes, it lists every fault of its kind, as NOTES.md
defines them, and nothing else. A filter may use a loaded zone that lies beyond one that wasn't loaded,
so it can list a fault whose lookup says UNKNOWN.
- Alias loops lists exactly the aliases whose lookup for an A record loops, makes a name too long or
  gives up. A DNAME is tried with just one name, the `*` beneath it, so it isn't listed if only longer
  names grow too long.
- A server is said not to exist, to have no address or to be an alias only on the word of a loaded
  zone. Missing glue, and a server that's out of reach, are judged from the loaded parents' handoffs.
- A disagreement is only ever between two loaded zones.
- Each dead end, as defined above, has a row under its record's name. There's no other row, and no two
  read the same. In particular, a record is listed only if a lookup of its own name gets to its zone.
  Picking the target out of an MX or SRV record's data is only tested.

What a fault's row says is only tested. So is the zone that a missing address or a disagreement is
listed under, which decides the pages that warn of it.

**A file**
- It's accepted only if it and each file that it includes were read to the end, and no entry in them
  had a mistake. That a good file is accepted is only tested.
- Its zone has every record that was read or generated, with the type that was written, and no others.
  The exceptions are NSEC3 hashes and a transfer's TSIG lines, which are dropped silently, and records
  outside the zone, which each get a remark.
- A `$GENERATE` makes as many records as its range has numbers, and leaves the name that an indented
  line inherits as it was.
- A file, included or not, is never accepted if a line begins `; Transfer failed`. One with dig's
  heading is accepted only if it has dig's `;; XFR size:` line, or its list of records ends with a
  repeat of an SOA. It's never accepted if that line says `1 records` and its one record is an SOA.
- A file that's accepted is either used whole, or passed over for another of its zone. Any other changes
  no zone, and is listed as refused. Which of a zone's files wins is only tested.
- Each zone has just one file that's listed as loaded, and the path that's kept for the zone is that
  file's. That the way down then prints it is only tested.

**A configuration,** once its statements have been read
- Each primary or secondary zone that the chosen view declares has a row under its name. All that was
  read for it is loaded under that name, or else the row says that it's refused or passed over, and no
  zone changes. It isn't listed as refused if its file was accepted.
- No zone is loaded from it that the chosen view doesn't declare, and only `in-view` gives one a path
  that this view didn't name. That the right file is then read is only tested.
- That an `in-view` zone gets a row, and gets the other view's file, is only tested.

The compiler also checks that the code that follows `include`, `file` and `$INCLUDE` reads only through
`--root`'s folder, by calls that can't leave it.

## What's only tested
- What a file's text means: splitting it into entries and words, reading names and data, `$ORIGIN`,
  an SOA's name with no last dot, inherited owners and TTLs, which lines are TSIG lines or signatures
  of NSEC3 hashes, and which other mistakes refuse it. Random zones are written in many styles and
  read back, and again with a bad line at each place. Finding and reading the files is tested on a
  disk that fails.
- What `$INCLUDE` and `$GENERATE` mean: which file a path and its links lead to, what's put back
  afterwards, the names and data that are generated, and both limits.
- What a configuration's text means, which mistakes make it malformed, and that no secret is shown,
  which is tried with random slips in it.
- That a file's list of records is in the order written, that a complete transfer loads, and which
  line is blamed for one that broke off. Random transfers are cut at every byte.
- The rest of a page: the other names in its first line, the records under it, the way down, and that
  it has no warning from elsewhere. So are a fault's page, the order of a filter's rows, that each
  filter is under its own tab, and that the top line fits.
- That the screen shows the page for the question that was asked, the list of names, and what the
  keys do. So are the rows and pages of the files, and the line that counts them, which are tried on
  random folders full of versions of a zone.
- That the rest of the program doesn't crash. Its indexes and arithmetic are checked as it runs.
- Speed and memory. A script drives the built program through 200,000 records, through as many dead
  ends, through as many records that lead into a loop of DNAMEs, and through a server with 50,000 zones,
  one of them at both limits. Names of up to 120 labels are loaded under a limit on memory, and random
  loops of DNAMEs under a limit on work.

Whole lookups and the four filters are also compared with a plain resolver, in random worlds of zones.
Nothing has been compared with a real name server.
