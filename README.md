# Names Down the Zones

When a domain name fails to resolve, this program shows you what its published records actually imply.
You give it saved DNS zone files, and it explains the answer that any name would get from them, label by
label. It also gathers the faults that it finds, such as alias loops and records that point at nothing.
It fills the terminal and reads single keys. It reads only the files that you name and what's beneath
`--root`, and it never uses the network.

These words are used here and on the screen:
- A **zone** is the list of records for one part of the naming tree, such as shop.test.
- A **handoff,** or delegation, is where a parent zone's NS records say that a name and all that's beneath
  it belong to a child zone, and name that zone's servers.
- **Glue** is an address that the parent gives for one of those servers. It's needed when the server's
  name lies inside the child zone, since nobody could look that name up without it.
- An **alias** sends a lookup on to another name. A CNAME record does so for its own name, and a DNAME
  record for every name beneath it.
- A **wildcard,** such as `*.shop.test`, stands in for names that don't exist.

## Looking up a name
Build the program, and give it zone files or folders of them. The folder sample has four made-up zones.

    stet build
    tmp/main sample

Then type `/www.shop.test` and press Enter. The list on the left moves to that name, and this page comes
up on the right:

    ANSWER: shop.edge.cdn.test. has 2 records.
      A     203.0.113.80  (TTL 60)
      A     203.0.113.81  (TTL 60)

    Faults on the way
     ! ns3.cdn.test., a name server for shop.test., doesn't exist.
     ! test. and shop.test. disagree on name servers: only the parent lists
     ns2.shop.test. and only the child lists ns3.cdn.test.
     ! test. has the glue 198.51.100.1 for ns1.shop.test., but shop.test. has
     198.51.100.53.
     ! test. has the glue 198.51.100.2 for ns2.shop.test., but shop.test. has
     198.51.100.10.

    Down to www.shop.test.
     In the zone . from sample/root.zone
       ↓ test is handed off to
         ns.nic.test.  192.0.2.1
     In the zone test. from sample/test.zone
       ↓ shop is handed off to
         ns1.shop.test.  198.51.100.1
         ns2.shop.test.  198.51.100.2
     In the zone shop.test. from sample/shop.test.zone
       ↓ www is an alias (CNAME) for shop.edge.cdn.test.

    Then from the top to shop.edge.cdn.test.
     In the zone . from sample/root.zone
       ↓ test is handed off to
         ns.nic.test.  192.0.2.1
     In the zone test. from sample/test.zone
       ↓ cdn is handed off to
         ns.cdn.test.  203.0.113.1
     In the zone cdn.test. from sample/cdn.test.zone
       ↓ edge exists, only because names lie beneath it
       ↓ shop doesn't exist
         The wildcard *.edge.cdn.test. stands in, and has 2 A records

    Listed at this name in the zone shop.test.
     CNAME shop.edge.cdn.test.  (TTL 3600)

The answer comes first. It supposes that each zone's servers can be reached, so any faults that say
otherwise come next, and then the way down. Try also `/eu.shop.test`, which exists but has no A record,
`/x.eu.shop.test`, which doesn't exist, and `/pay.shop.test`, which is unknown because it leads into a zone
that wasn't loaded. To ask for another type, put it after the name, as in `/shop.test MX`.

| Key | What it does |
|-|-|
| ↑ ↓ or k j | Select a row, or scroll the explanation. Page Up, Page Down, Home and End work too |
| → or l or Enter | Go down into the selected name, or from another list to that row's name |
| ← or h or Backspace | Go up |
| / | Type any name, and perhaps a record type after it |
| t, T | Ask for the next record type, or the one before |
| Tab | Move between the list and the explanation |
| 1 | List the names, from the top |
| 2, 3, 4, 6 | Show one of the filters below |
| 5 | List the files, and why any wasn't loaded or was passed over |
| q | Quit |

## Finding faults
Each filter lists one kind of fault in all the zones that are loaded. NOTES.md has the finer rules.
- **Loops** (key 2) has the aliases that a lookup can't follow to an answer.
- **Addresses** (key 3) has the name servers whose addresses a resolver couldn't get.
- **Disagreements** (key 4) has the parents and children that differ about a handoff or its glue.
- **Dead ends** (key 6) has the CNAME, MX and SRV records that point at nothing.

Dead ends follows each record's target from the top, through any aliases. It says **no such name** if the
target comes to a name that doesn't exist. For an MX or SRV record, it says **no address** if that name has
neither an A nor an AAAA record. So in a.test., `@ MX 10 mail.a.test`, which lacks its last dot, gives
this row:

    a.test.
      MX no such name: mail.a.test.a.test.

Its page says what's wrong and explains the target's lookup, and Enter opens the record itself. Rows that
would read the same are one. Dead ends leaves out:
- an MX or SRV target of `.`, which means "no service"
- a target that loops, grows too long or is given up on, since key 2 lists the aliases at fault
- a target that ends in a zone that wasn't loaded, since it may well work
- a record that its own zone hides, by a handoff or a DNAME, since it's never served
- a record in a zone that's never asked, because its loaded parent doesn't hand off to it, or it's
  reached only through such a zone. Key 4 lists the missing handoff

## Loading files
Files are in the usual format of RFC 1035, as BIND reads it and `dig AXFR` prints it. `$GENERATE` works in
any file, and `$INCLUDE` needs `--root`. A file that has a mistake is refused whole, and the other files
are still used. Key 5 gives the reason.

**One file is used for each zone.** An earlier PATH on the command line wins over a later one, and any PATH
wins over a server's configuration. Within one folder, the winner is the file whose SOA has the largest
serial, then the one with the most records, and then the first by name. To pick a file yourself, name it
first, as in `tmp/main zones/a.test.old zones`.

The zone's other files are *passed over*, which isn't a failure, and key 5 says which is used instead. Each
step of a lookup names its file. So if a draft has a mistake, you can see that it couldn't be loaded, and
that the server's copy answered.

**A transfer that didn't finish is refused.** That's a file with a line that begins `; Transfer failed`, or
one that has dig's heading but neither the closing SOA nor the `;; XFR size:` line. An IXFR that had
nothing to send is refused too. It has dig's heading, no record but one SOA, and
`;; XFR size: 1 records`. A lone SOA loads if dig counted more than 1 record.

## Loading a server's zones
To see what a BIND server loads, copy its files into a folder, laid out as they are on the server.
`--root` names the folder that stands for its `/`, `--config` names its configuration, and `--view` picks
one view if it has several.

    tmp/main --root sample_server --config sample_server/etc/named.conf --view inside

Press 5 for a row for each zone, what it included, and a key file that was left out. Then
`/www.ofice.test` follows an alias to 10.0.0.2, and `/pc07.lab.office.test` finds a generated host.
With `--view outside`, the first is 192.0.2.80, and the second doesn't exist. To try a draft in place of
the server's copy of a zone, add it as a PATH. Give it an `$ORIGIN`, or name it after its zone.

## Limits
**Some mistakes in a file can't be seen, and make names look missing.**
- A file that's cut short is taken as whole unless it's dig's output, since a zone file has no mark at its
  end.
- A name with no last dot is completed by the origin, so in example.com, `ftp.example.com` becomes
  `ftp.example.com.example.com.` Only the SOA's own name is forgiven, as NOTES.md describes. Dead ends
  finds that slip in a CNAME, MX or SRV record's target, unless a wildcard answers for the longer name.
- `$ORIGIN a.test`, with no last dot, is completed by the origin too, and nothing warns of it.
- A stray blank before a host that's named like a type can turn its line into a record of the name above.
  An indented `key A 192.0.2.1` is caught, and refuses the file. To keep such a line as KEY data, put `IN`
  before it. But `key TXT hello` can't be told from real data, and nor can some records of hosts called rp,
  minfo, nsec, px, svcb or https, since those types' data holds names.
- A backup can still win in a folder. Serials are compared as plain numbers, so one that was reset or has
  wrapped round loses, and an SOA in the `\#` form counts as 0.

**Some zones can't be read.**
- A zone can't be piped to standard input.
- The types AVC, NINFO and NSAP-PTR, an empty APL record, and a KEY beside a CNAME each refuse the zone,
  though they're legal.
- BIND's raw format isn't read, and secondaries save their zones in it by default. Convert such a file
  with `named-compilezone -f raw -F text`. Journals (`.jnl`) aren't read either, so a zone's latest dynamic
  updates may be missing.
- A zone may have 1,000 inclusions and 1,000,000 generated records. `$GENERATE` lacks BIND's bases `n`
  and `N`.
- A file that's read as a zone and begins `secret "…";` is refused with that secret quoted in its reason.

**Only part of a server's configuration is followed.**
- Only primary and secondary zones of the class IN are loaded, and only from a `file`. Templates,
  catalog zones, databases and zones that `rndc addzone` added aren't followed, and no policy changes
  an answer.
- An `include` names one file, and not a pattern such as `*.conf`. Statements that are skipped are only
  checked for braces, quotes and semicolons, even in a `dyndb` or a `plugin`.
- A path that leads out of `--root`'s folder can't be read. So a link to an absolute path on the server,
  such as /var/named/x, has to be made relative. Hard links and mounts count as inside.

**The filters can miss a fault, or list one that does no harm.**
- Key 2 may miss a DNAME that makes only some names too long.
- Glue for a server that only a hidden NS record names still counts under key 4. An NS record is hidden
  if it lies beneath another handoff or a DNAME in its own zone.

**Large or odd input takes time and memory.**
- A million records take about 4 seconds to load, and 800 MB. Long names take more, so 100,000 hosts in an
  IPv6 reverse zone take 500 MB.
- The limits on `$GENERATE` don't bound memory, since each record that it makes can be very long.
- A configuration's `include`s have no limit, so files that each include the next twice can keep the
  program from starting.
- Dead ends are found as the zones load. 50,000 take under a second, and a million add about 5 seconds
  and 1 GB. It's slow if tens of thousands of dead ends or different targets lie beneath one name, other
  than a zone's own, or match one wildcard, that itself has tens of thousands of records.
- A chain of DNAMEs that some names get out of is followed afresh for each target, so 20,000 different
  targets behind a chain of 100 take about 4 seconds. A loop of DNAMEs doesn't slow loading, and 200,000
  records that lead into one take about 2 seconds.

## What's proved
The compiler proves the statements in this section, so they hold whatever zones are loaded, unless memory
runs out. `stet prove` checks them again.

**A lookup**
- It always ends, and never by a crash. The proof leaves out one sum, of the bytes in a name, which
  is checked for overflow as it runs.
- It starts at the highest loaded zone that holds the name, and follows the handoffs down. What a
  parent holds beneath a handoff is never the answer.
- A wildcard never answers for a name that exists, even one that exists only because names lie
  beneath it. Only the wildcard under the nearest existing name can stand in.
- A name is reported missing only if the zone that was reached has neither it, nor anything beneath
  it, nor that wildcard. A type is reported missing only if the name or its wildcard is there with
  neither that type nor a CNAME.
- The answer is unknown exactly when a handoff leads to a zone that wasn't loaded, or no loaded zone
  holds the name or an alias's target. The zone that's named is the first that was lacking.
- An alias loop is reported only if a name really comes round again, and a name is too long only if
  a DNAME takes it past 255 bytes. A lookup gives up only after more than 256 DNAME rewrites in a row.
  Within those limits, it follows the aliases to their end.

**A name's page**
- Its first line announces that lookup's outcome: ANSWER, NO SUCH TYPE, NO SUCH NAME, UNKNOWN, ALIAS
  LOOP, NAME TOO LONG or GAVE UP. The missing zone that it names is the right one, and so is the name
  that comes round again.
- It warns of every missing address and disagreement of a zone at or above the name, or above any name
  that an alias leads to. That includes stale glue for such a zone's server, wherever the server is
  named.

**The filters.** Each search ends. Unless it crashes, it lists every fault of its kind, as this page and
NOTES.md define them, and nothing else. A filter may use a loaded zone that lies beyond one that wasn't
loaded, so it can list a fault whose lookup says UNKNOWN.
- Alias loops lists exactly the aliases whose lookup for an A record loops, makes a name too long or
  gives up. A DNAME is tried with just one name, the `*` beneath it, so it isn't listed if only longer
  names grow too long.
- A server is said not to exist, to have no address or to be an alias only on the word of a loaded
  zone. Missing glue, and a server that's out of reach, are judged from the loaded parents' handoffs.
- A disagreement is only ever between two loaded zones.
- Each dead end, as defined above, has a row under its record's name. There's no other row, and no two
  read the same. In particular, a record is listed only if a lookup of its own name gets to its zone.
  Picking the target out of an MX or SRV record's data is only tested.

What a fault's row says is only tested. So is the zone that a missing address or a disagreement is
listed under, which decides the pages that warn of it.

**A file**
- It's accepted only if it and each file that it includes were read to the end, and no entry in them
  had a mistake. That a good file is accepted is only tested.
- Its zone has every record that was read or generated, with the type that was written, and no others.
  The exceptions are NSEC3 hashes and a transfer's TSIG lines, which are dropped silently, and records
  outside the zone, which each get a remark.
- A `$GENERATE` makes as many records as its range has numbers, and leaves the name that an indented
  line inherits as it was.
- A file, included or not, is never accepted if a line begins `; Transfer failed`. One with dig's
  heading is accepted only if it has dig's `;; XFR size:` line, or its list of records ends with a
  repeat of an SOA. It's never accepted if that line says `1 records` and its one record is an SOA.
- A file that's accepted is either used whole, or passed over for another of its zone. Any other changes
  no zone, and is listed as refused. A file that's listed as loaded stays so when a later PATH is loaded.
  Which of a folder's files wins is only tested.
- Each zone has just one file that's listed as loaded, and the path that's looked up for the zone is that
  file's. That the way down then prints it is only tested.

**A configuration,** once its statements have been read
- Each primary or secondary zone that the chosen view declares has a row under its name. All that was
  read for it is loaded under that name, or else the row says that it's refused or passed over, and no
  zone changes. It isn't listed as refused if its file was accepted.
- No zone is loaded from it that the chosen view doesn't declare, and only `in-view` gives one a path
  that this view didn't name. That the right file is then read is only tested.
- That an `in-view` zone gets a row, and gets the other view's file, is only tested.

The compiler also checks that the code that follows `include`, `file` and `$INCLUDE` reads only through
`--root`'s folder, by calls that can't leave it.

## What's only tested
The rest is checked by tests, which `stet test --scripts` runs.
- **What a file's text means** is only tested. That covers splitting it into entries and words, reading
  names and data, `$ORIGIN`, an SOA's name with no last dot, inherited owners and TTLs, which lines are
  TSIG lines or signatures of NSEC3 hashes, and which other mistakes refuse it. Random zones are written in
  many styles and read back, and again with a bad line at each place. Finding and reading the files is
  tested on a disk that fails.
- **For `$INCLUDE` and `$GENERATE`,** tests check which file a path and its links lead to, what's put back
  afterwards, the names and data that are generated, and both limits.
- **For a configuration,** they check what its text means and which mistakes make it malformed. They put
  random slips in it, and check that no secret is shown.
- **For a transfer,** they check that its list of records is in the order written, that a complete one
  loads, and which line is blamed for one that broke off. Random transfers are cut at every byte.
- **For a name's page,** they check the other names in its first line, the records under it, the way down,
  and that it has no warning from elsewhere. They also compare the page above with the program's.
- **For the screen,** they check that it shows the page for the question that was asked, the list of names,
  what the keys do, and that the top line fits. They check a fault's page, the order of a filter's rows,
  and that each filter is under its own tab. The rows and pages of the files, and the line that counts
  them, are tried on random folders full of versions of a zone.
- **That the rest of the program doesn't crash** is only tested. Its indexes and arithmetic are checked as
  it runs.
- **Speed and memory** are only tested. A script drives the built program through 200,000 records, through
  as many dead ends, through as many records that lead into a loop of DNAMEs, and through a server with
  50,000 zones, one of them at both limits. Names of up to 120 labels are loaded under a limit on memory,
  and random loops of DNAMEs under a limit on work.

Whole lookups and the four filters are also compared with a plain resolver, in random worlds of zones.
Nothing has been compared with a real name server.
