# Notes

## Rules that must always hold
1. A wildcard never answers for a name that exists, even one that exists only because names lie
   beneath it.
2. I'm told that a name is missing only if it is. If it's there without the type that I asked for,
   I'm told that instead.
3. If the way to an answer leads into a zone that I didn't load, the answer is unknown. What a
   parent holds beneath a handoff is never passed off as the answer.
4. Every lookup ends, and I'm told of an alias loop only if a name really comes round again.
5. The filters list every fault of their kind, and never blame a zone that I didn't load.
6. A zone file is used whole or not at all, so a line that couldn't be read never makes a name look
   missing.
7. A file that shows that its transfer didn't finish is never used for any answer or filter, and a
   complete transfer loads.
8. Each zone that the configuration gives me is loaded under its name, answering as if all its
   records were written out, or else I'm told why not. Views are never mixed.
9. Nothing is read but what I name and what lies beneath `--root`'s FOLDER.
10. Reading a configuration never shows a key's secret.
11. Every dead end is listed once, and a record that works never is. Nor is a record in a zone that's
    never asked.
12. I can always see which file an answer came from, and "couldn't be loaded" never counts a file that's
    only passed over.

## Other rules
**Files**
- A folder gives the files directly in it, apart from hidden ones. A link that leads out of it is
  refused, so name that file itself.
- A file that's refused is listed with its reason, and the rest are still used. If no zone loads,
  the program prints the reasons and exits with 1.
- A file is refused for what a server would refuse: a malformed line, no SOA or two, a CNAME beside
  other data, two DNAMEs at a name, or an NS at a wildcard. So is one with a class other than IN, or
  with `\#` data in an A, AAAA, NS, CNAME or DNAME record, or with a carriage return in the middle
  of a line, outside quotes.
- Nothing is checked but what's listed here, since some providers allow more than a server would. So
  a zone with no NS records loads, and so does one with a mistake in data that's shown as written,
  such as a TXT string of over 255 bytes.
- A transfer didn't finish if a line begins `; Transfer failed`. Nor did it if a line begins
  `; <<>> DiG`, unless the last record repeats the SOA, whatever its TTL and TSIG lines aside, or a
  line begins `;; XFR size:`. The file is refused at the first line that says it failed, or else at
  dig's first heading.
- An IXFR had nothing to send if the file has dig's heading, a line that begins `;; XFR size: 1 records`,
  and no record but one SOA that isn't repeated, TSIG lines aside. It's refused at the first heading.
  A lone SOA loads if dig counted more than 1 record, as `dig +onesoa` does.
- Of the files for one zone that aren't refused, an earlier PATH's wins, and a PATH's over the
  configuration's. Within a folder, the one with the largest serial is used, as a plain number, and an
  SOA in the `\#` form counts as 0. On a tie it's the one with the most records, as its page counts
  them, and then the first by name, byte by byte.
- The others are passed over, even the same file named twice. A file that has a mistake is refused,
  whether or not it would have won. The list of files has the refused ones first, and then those that
  were passed over. The line at the bottom counts the refused ones, or if there are none, the others.
- The way down names each zone's own file, even for a record that the file includes from another.
- Until the first `$ORIGIN`, the origin is the SOA's name, wherever in the file that is. If that
  is `@`, or is inherited from a name that needs an origin, it's the file's name, less `.zone`, `.db`,
  `.txt` or a leading `db.`, with `root` for the root, and the list of files says so.
- With no `$ORIGIN` above it, any other name on an SOA's line is complete, with or without its last
  dot. That goes for a line that repeats the SOA too. If the dot is missing, the file's page says so.
  Until its first `$ORIGIN`, that file is then refused at any other record, above or below the SOA,
  whose own name has no last dot and is the zone's name, or ends in its labels.
- As on a server, a record outside its zone is ignored (with a remark, and unless it's an SOA), a
  repeated record counts once, and NSEC3 hashes aren't names. DNSSEC isn't validated, and the TSIG
  lines that dig prints for a signed transfer are skipped.
- Data that holds a name, as in MX, SRV and HTTPS, is checked, and the name is completed by the
  origin. Other data is shown as written, and so is all of RRSIG, SIG, HIP, IPSECKEY, AMTRELAY
  and A6. A byte that can't be shown becomes `\DDD`. Such a record is a repeat only if it's spelled
  the same, so `TXT a` and `TXT "a"` count as two.
- An indented line may have a stray blank, and refuses the file, if its first word is a type whose data
  is shown as written, and the rest is a well-formed A, AAAA or CNAME record, with or without a TTL
  and `IN`. A quoted word is never a type.

**A server's files**
- `--root FOLDER` stands for the server's `/`. A relative path starts at the `directory` option once
  that's been read, and otherwise at FOLDER. One that leads out, by `..` or a link, can't be read, even
  if it comes back in. Nor can a pipe or a device. A link to an absolute path doesn't start at FOLDER.
- `--config` needs `--root`, and `--view` needs `--config`. The whole configuration is read first, then
  the PATHs, and then its zones. So a draft replaces the server's copy, and its `$INCLUDE` starts at
  `directory` too.
- `include`, `directory` (in `options`), `view` and `zone` are followed. Comments and other statements
  are skipped, with all that's in their braces.
- Each `primary`, `master`, `secondary` or `slave` zone of the class IN is loaded from its `file`, and
  `in-view` takes the other view's zone. Other types and classes are skipped. Each zone that isn't
  skipped has a row in the list of files, which names it. One with no `type` or `file`, or whose
  `in-view` leads to no zone, is listed as not loaded.
- The zone's name is its file's first origin, as if an `$ORIGIN` gave it. An SOA at another name
  refuses it. One file may serve many zones.
- If `--view` matches no view, or isn't given and there are several, the program prints their names
  and exits with 2. Case matters in a view's name. A view of another class is skipped, and doesn't
  count.
- A configuration that's malformed, includes itself, or has both views and zones outside them prints
  `PATH: line N: reason`, and exits with 1. The reason quotes nothing from it. An `include` that can't
  be read is only listed as not loaded, whichever view it's in.
- It's malformed if a file's braces, quotes, comments or semicolons don't add up, or a statement that's
  followed has the wrong form or is in the wrong block. So is a second view of one name, a second
  `directory`, or a zone that says twice where its records come from.

**`$INCLUDE` and `$GENERATE`**
- Included and generated records meet every rule that written ones do.
- `$INCLUDE path [origin]` needs `--root`, and reads that file as if its text stood there. An origin
  counts as an `$ORIGIN` at its top. Afterwards, the origin and the name that an indented line inherits
  are put back, but not the TTL. The zone's page in the list of files names all that it included.
- The zone is refused if an included file can't be read, has a mistake or includes itself, and the
  reason gives the file and line. So it is after 1,000 inclusions, counting each time that a file is
  read. Whether a transfer finished is judged for each file by its own lines.
- `$GENERATE start-stop[/step] name [TTL] [IN] type data` makes a record for each number, and doesn't
  change the name that an indented line inherits. In the name and data, `$` is the number, and `\$` or
  `$$` is a dollar sign, reading from the left. `${offset[,width[,base]]}` adds the offset, pads with
  zeros, and writes in base `d`, `o`, `x` or `X`.
- Data of several words is in quotes. They're dropped, `\"` becomes a quote, and the rest is read as
  if written out, so a bare `;` begins a comment.
- A backward range, a zero step, a number that comes out negative or past 63 bits, a width past the
  65,535 bytes that a record can hold, or any other form refuses the zone. So do over 1,000,000
  generated records, counting repeats and those of included files.

**Lookups**
- A typed name is always absolute, and case doesn't matter. An international one has to be in its
  xn-- form.
- A lookup starts at the highest loaded zone that holds the name, and says that it takes the handoffs
  above that on trust. Once a loaded zone hands off to one that wasn't loaded, the answer is unknown.
  If a deeper zone was loaded, what that would answer is shown too, but only as a condition.
- A loaded zone that its loaded parent doesn't hand off to is never asked.
- A DS record is asked of the parent. A question for a CNAME doesn't follow it.
- CNAME chains have no limit. A lookup follows up to 256 DNAME rewrites in a row, counting again
  after each CNAME. At one more it gives up, and says so.
- If several zones on the way weren't loaded, the first is named.
- The answer supposes that each zone's servers can be reached. Faults that say otherwise are shown
  under it.

**Filters**
- Alias loops has every alias that a lookup can't follow to an answer. That includes one that only
  leads into a loop, makes a name too long or is given up on, and its page says which. A DNAME is
  listed as `*.` and its name.
- The filter of addresses is for name servers alone. Dead ends checks the targets of MX and SRV records.
- A server's address is missing if it lacks needed glue, doesn't exist, has no A or AAAA, is an
  alias, or can only be fetched from zones that can't themselves be reached. A zone can't be
  reached if its handoff has no glue, and every server that it names has a missing address. Only a
  parent's list of servers is checked for glue and reach.
- A parent and child disagree if their NS names differ, if glue isn't exactly the child's addresses,
  or if the parent doesn't hand off to the child. TTLs aren't compared. Glue that differs is listed
  once, under the zone that holds the server's name.
- Dead ends follows a target through any aliases, from the top. It lists a CNAME, MX or SRV record whose
  target comes to a name that doesn't exist, and an MX or SRV record whose target comes to one with no
  A or AAAA. It leaves out an MX or SRV target of `.`, and any target that loops, grows too long, is
  given up on, or ends in a zone that wasn't loaded.
- It checks only the records that a lookup gets to. So it leaves out a zone that its loaded parent doesn't
  hand off to, any zone that's reached only through that one, and a record that its own zone hides by a
  handoff or a DNAME. MX or SRV data in the `\#` form is checked too, if it's well formed.
- Dead ends that would read the same are one row, whose page explains the first one's target, for an A
  record. Rows are in order of name, and then of text. They add no warning to a name's page.
- Filters use loaded zones that lie beyond one that wasn't, as if it handed off to them. But glue
  isn't compared with a zone that lies beyond one. A dead end whose target is missing from such a zone
  is listed, and its page says UNKNOWN, and gives the fault as a condition.

**The screen**
- If the top line doesn't fit, its longest titles are shortened, so that no key or count is cut off at
  80 columns.
