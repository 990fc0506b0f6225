# Notes

## Rules that must always hold
1. A wildcard never answers for a name that exists, even one that exists only because names lie
   beneath it.
2. I'm told that a name is missing only if it is. If it's there without the type that I asked for,
   I'm told that instead.
3. If the way to an answer leads into a zone that I didn't load, the answer is unknown. What a
   parent holds beneath a handoff is never passed off as the answer.
4. Every lookup ends, and I'm told of an alias loop only if a name really comes round again.
5. The filters list every fault of their kind, and never blame a zone that I didn't load. A dead end is
   listed once, and a record that works, or is in a zone that's never asked, is never one.
6. A zone file is used whole or not at all, so a line that couldn't be read, or a transfer that shows that
   it didn't finish, never makes a name look missing or reaches a filter. A complete transfer loads.
7. Each zone that the configuration gives me is loaded under its name, answering as if all its
   records were written out, or else I'm told why not. Views are never mixed.
8. Nothing is read but what I name and what lies beneath `--root`'s FOLDER.
9. Reading a configuration never shows a key's secret.
10. I can always see which file an answer came from, and "couldn't be loaded" never counts a file that's
    only passed over.

## Other rules
These are the ones that neither SPEC.md nor README.md gives.

**Files**
- A folder gives the files directly in it, apart from hidden ones. A link that leads out of it is
  refused, so name that file itself.
- If no zone loads, the program prints each file's reason and exits with 1.
- A file is refused for what a server would refuse: a malformed line, no SOA or two, a CNAME beside
  other data, two DNAMEs at a name, or an NS at a wildcard. So is one with a class other than IN, or
  with `\#` data in an A, AAAA, NS, CNAME or DNAME record, or with a carriage return in the middle
  of a line, outside quotes.
- Nothing is checked but what's listed here or in README.md, since some providers allow more than a server
  would. So a zone with no NS records loads, and so does one with a mistake in data that's shown as
  written, such as a TXT string of over 255 bytes.
- dig's words count only at the start of a line, and its heading is `; <<>> DiG`. The closing SOA has to be
  the last record, and repeat the SOA, whatever its TTL. The TSIG lines of a signed transfer are skipped.
- A transfer is refused at the first line that says it failed, or else at dig's first heading. Each
  included file is judged by its own lines.
- A folder's files are ranked by the records that their pages count, and by their names byte by byte. A
  file that's named twice is passed over the second time. One that has a mistake is refused, whether or
  not it would have won.
- The list of files has the refused ones first, and then those that were passed over. The line at the
  bottom counts the refused ones, or if there are none, those that were passed over.
- Until the first `$ORIGIN`, the origin is the SOA's name, wherever in the file that is. If that
  is `@`, or is inherited from a name that needs an origin, it's the file's name, less `.zone`, `.db`,
  `.txt` or a leading `db.`, with `root` for the root, and the list of files says so.
- With no `$ORIGIN` above it, any other name on an SOA's line is complete, with or without its last
  dot. That goes for a line that repeats the SOA too. If the dot is missing, the file's page says so.
  Until its first `$ORIGIN`, that file is then refused at any other record, above or below the SOA,
  whose own name has no last dot and is the zone's name, or ends in its labels.
- As on a server, a record outside its zone is ignored (with a remark, and unless it's an SOA), a
  repeated record counts once, and NSEC3 hashes aren't names. DNSSEC isn't validated.
- Data that holds a name, as in MX, SRV and HTTPS, is checked, and the name is completed by the
  origin. Other data is shown as written, and so is all of RRSIG, SIG, HIP, IPSECKEY, AMTRELAY
  and A6. A byte that can't be shown becomes `\DDD`. Such a record is a repeat only if it's spelled
  the same, so `TXT a` and `TXT "a"` count as two.
- A stray blank is caught if an indented line's first word is a type whose data is shown as written, and
  the rest is a well-formed A, AAAA or CNAME record, with or without a TTL and `IN`. A quoted word is
  never a type.

**A server's files**
- A relative path starts at the `directory` option once that's been read, and otherwise at `--root`'s
  FOLDER. One that leads out, by `..` or a link, can't be read even if it comes back in. Nor can a pipe or
  a device.
- `--config` needs `--root`, and `--view` needs `--config`. The whole configuration is read before any
  PATH, so a draft's `$INCLUDE` starts at `directory` too.
- `include`, `directory` (in `options`), `view` and `zone` are followed. Comments and other statements
  are skipped, with all that's in their braces.
- `master` and `slave` mean `primary` and `secondary`, and `in-view` takes the other view's zone. Zones
  of other types, and zones and views of other classes, are skipped and don't count. Each other zone has
  a row in the list of files, which names it. One with no `type` or `file`, or whose `in-view` leads to no
  zone, is listed as not loaded. If a zone is declared twice, the first that loads is used.
- The zone's name is its file's first origin, as if an `$ORIGIN` gave it. An SOA at another name
  refuses it. One file may serve many zones.
- If `--view` matches no view, or isn't given and there are several, the program prints their names, and
  any `include` that couldn't be read, and exits with 2. Case matters in a view's name.
- A configuration that's malformed, includes itself, or has both views and zones outside them prints
  `PATH: line N: reason`, and exits with 1. The reason quotes nothing from it. An `include` that can't
  be read is only listed as not loaded, whichever view it's in.
- It's malformed if a file's braces, quotes, comments or semicolons don't add up, or a statement that's
  followed has the wrong form or is in the wrong block. So is a second view of one name, a second
  `directory`, or a zone that says twice where its records come from.

**`$INCLUDE` and `$GENERATE`**
- Included and generated records meet every rule that written ones do.
- `$INCLUDE path [origin]` reads that file as if its text stood there. An origin counts as an `$ORIGIN`
  at its top. Afterwards, the origin and the name that an indented line inherits are put back, but not
  the TTL. The zone's page in the list of files names all that it included, but the way down names only
  the zone's own file.
- The zone is refused if an included file can't be read, has a mistake or includes itself, and the
  reason gives the file and line.
- `$GENERATE start-stop[/step] name [TTL] [IN] type data` makes a record for each number. In the name and
  data, `$` is the number, and `\$` or `$$` is a dollar sign, reading from the left.
  `${offset[,width[,base]]}` adds the offset, pads with zeros, and writes in base `d`, `o`, `x` or `X`.
- Data of several words is in quotes. They're dropped, `\"` becomes a quote, and the rest is read as
  if written out, so a bare `;` begins a comment.
- A backward range, a zero step, a number that comes out negative or past 63 bits, a width past the
  65,535 bytes that a record can hold, or any other form refuses the zone.
- A zone that passes either limit is refused. Inclusions count each time that a file is read, and
  generated records count repeats and those of included files.

**Lookups**
- A typed name is always absolute, and case doesn't matter. An international one has to be in its
  xn-- form.
- A page says that it takes the handoffs above the highest loaded zone on trust. If the answer is unknown
  but a deeper zone was loaded, what that would answer is shown too, but only as a condition.
- A DS record is asked of the parent. A question for a CNAME doesn't follow it.
- CNAME chains have no limit, and each CNAME starts the count of DNAME rewrites again.

**Filters**
- Alias loops also has an alias that only leads into a loop. Each row's page says whether it loops, makes
  a name too long or is given up on. A DNAME is listed as `*.` and its name.
- A server's address is missing if it lacks needed glue, doesn't exist, has no A or AAAA, is an
  alias, or can only be fetched from zones that can't themselves be reached. A zone can't be
  reached if its handoff has no glue, and every server that it names has a missing address. Only a
  parent's list of servers is checked for glue and reach.
- A parent and child disagree if their NS names differ, if glue isn't exactly the child's addresses,
  or if the parent doesn't hand off to the child. TTLs aren't compared. Glue that differs is listed
  once, under the zone that holds the server's name.
- Dead ends checks MX or SRV data in the `\#` form too, if it's well formed.
- If dead ends share a row, its page explains the first one's target, for an A record. Rows are in order
  of name, and then of text. They add no warning to a name's page.
- A loaded zone that lies beyond one that wasn't is used as if that handed off to it, but glue isn't
  compared with it. If a dead end's target is missing from such a zone, its page says UNKNOWN, and gives
  the fault as a condition.

**The screen**
- If the top line doesn't fit, its longest titles are shortened, so that no key or count is cut off at
  80 columns.
