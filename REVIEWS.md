# Reviews

## 2027-01-09, at d452e4d (dead ends and `$$`)
**No bug was found.** I read the code, and drove the built program on a terminal. I tried:
- dead ends through wildcards, DNAMEs, handoffs, unloaded zones, `$INCLUDE`, views and `\#` data, with
  escaped and very long names, and `$$` beside `$`, `\$` and `${…}`
- 120,000 small random files full of odd names and data, none of which made loading or a filter panic
- a configuration whose skipped statements say `zone` and `file`, links that lead out or loop, a pipe
  and a key file as a zone's file, one file given three times, and escape codes in a file
- rows and records taller than the screen, sizes down to 1 by 1, repeated keys, `6` and `q` in the
  prompt, and the top line at 80 columns with three counts of 200,000
- a chain of a million aliases (9 s to load), a million dead SRV records at one name (4 s), 300,000
  handoffs (3 s) and a chain of 50,000 DNAMEs (7 s)

Nothing was compared with a real name server.

### For the owner to decide
Each of these was seen, and could mislead a user, but is deliberate or isn't promised. Every file has
an `$ORIGIN` and an SOA, and the zone is a.test. unless another is named.

1. **A name that works can be listed as a dead end, from a zone that isn't handed off to.** a.test. has
   `www.lab CNAME host.lab` and `host.lab A 192.0.2.1`, and a leftover zone lab.a.test. has
   `www CNAME old`. Dead ends lists www.lab.a.test. with `CNAME no such name: old.lab.a.test.`, but
   Enter shows an ANSWER, the parent's good alias. Or let a.test. have nothing at lab, and lab.a.test.
   have `www CNAME host` and `host A 192.0.2.1`. Then www is listed because host "doesn't exist", though
   one server that loads both zones should answer it. NOTES.md chooses both, and key 4 lists the missing
   handoff, but the dead end's page doesn't mention it. Should such records be left out, as hidden ones
   are, or their page say why?
2. **A broken draft looks like a good one.** With `--config` and a draft of a.test. as a PATH, a bad
   line in the draft means that the server's copy answers instead. The screen says "1 file couldn't be
   loaded", but it says just the same for a good draft, since the server's copy is then the one that's
   refused. Only key 5 shows whose answers they are. Should a replaced copy count as a failure?
3. **A target beyond an unloaded zone is flatly said not to exist.** test. has `a NS ns.example.` and
   `@ MX 1 mail.b.a`, and b.a.test. is loaded, with no `mail`. The row says `no such name`, and the page
   begins "points at mail.b.a.test., which doesn't exist". Only below that does it say UNKNOWN and give
   the condition. If a.test. doesn't hand off to that file's zone, the record may work. This is the
   second open question in NOTES.md. If the row stays, should it and the first line say "may"?
4. **A wildcard hides the slip that Dead ends is for.** With `* A 192.0.2.1`, `www CNAME host.example.net`
   and `@ MX 1 mail.example.net`, every filter shows 0, and the mail goes to the wildcard's host.
   README.md says so. Is a warning wanted for a target that looks like a whole name?
5. **An MX or SRV target that grows too long is in no filter.** Take `d DNAME X.X.X.example.` and
   `@ MX 1 X.d`, where X is 63 letters. The target's page says NAME TOO LONG, but Dead ends leaves it
   out, as the ticket asks, and Loops is 0 too, since it only tries `*.d`. README.md said that this was
   for key 2, and is corrected.
6. **Two slips in a file make names look missing, with no warning,** as README.md says. A file that's cut
   short at a line's end loads, and its lost hosts now show as dead ends too. And an indented
   `key TXT hello` loads as a KEY record, so key.a.test. is NO SUCH NAME.
7. **The slow case is a little wider than README.md says.** 60,000 different targets beneath a name with
   60,000 records take 11 s. So, nearly, do 60,000 dead CNAMEs beneath that name with just one target:
   `$GENERATE 1-60000 x TXT t$` and `$GENERATE 1-60000 c$.x CNAME gone` take 9.5 s. No real zone is
   likely to have either.
8. **A zone can't be piped in.** `cat zone | tmp/main /dev/stdin` exits with 1, and says only "can't use
   the terminal: the path or the operation is invalid". `tmp/main <(cat zone)` works.

## 2027-01-09, at 3aba75b (a second look)
**One bug was found, and it's one of speed.** No wrong answer turned up. I drove the built program on a
terminal, and looked where the review above didn't:
- 150 random servers, with views, `in-view`, nested `$INCLUDE` and `$GENERATE`. All 4,500 verdicts, and
  the counts under keys 2 and 6, agreed with a resolver that I wrote for the purpose
- a file in the style of dnssec-signzone, DS at and beneath a handoff, IXFR output, IPv4-mapped
  addresses, rare types, and odd characters in names and TXT data
- folders that hold a backup, a file that another includes, a secret and a 20 MB word
- pasting, editing, resizing and Ctrl-Z in the prompt, names of 255 and 256 bytes, keys with either
  pane in focus, Ctrl-C while loading, and closing the terminal
- many aliases behind a DNAME, large IPv6 reverse zones, and 200 views of 10,000 zones (4 s)

Nothing was compared with a real name server. Below, every file has an `$ORIGIN` and an SOA, and the
zone is a.test. unless another is named.

### Bug: a loop of two DNAMEs makes a large zone take minutes to load
The input is these lines:

    old DNAME new
    new DNAME old
    $GENERATE 1-1000000 c$ CNAME h$.old

The first screen should come in seconds. README.md gives about 4 for a million records and 5 more for
their dead ends, and this isn't the slow case that it warns of. An alias loop is also just what an
operator opens the program to find. **It took four and a half minutes, with nothing on the screen.**
The count under key 2 was then right.

| Aliases | With the DNAME loop | With `*.new A 192.0.2.1` as the second line |
|-|-|-|
| 50,000 | 18 s | under 1 s |
| 200,000 | 53 s | 1.1 s |
| 1,000,000 | 269 s | 6.3 s |

A million aliases that lead into a loop of wildcard CNAMEs take only 5.5 s. Two other slips of one line
are as slow:
- **A rename that points both ways.** old.test. has `@ DNAME new.test.`, and new.test. has
  `$GENERATE 1-200000 c$ CNAME h$` and `$GENERATE 1-200000 h$ A 192.0.2.1`. That loads in 1.6 s. With
  `@ DNAME old.test.` added to new.test., it takes 49 s.
- **A DNAME that points beneath itself.** `@ DNAME v2` and `$GENERATE 1-200000 c$ CNAME h$` take 50 s.

### For the owner to decide
Each of these was seen. The numbers go on from the list above.

9. **In a folder, a backup or a fragment can take the place of the real zone.** With a.test.old beside
   a.test.zone, the old one comes first by name and answers, so a new host is NO SUCH NAME. So does an
   a.test.head with only the SOA and NS, which a.test.zone includes, and then every host is missing.
   NOTES.md says that the first file is used, and the screen says "1 file couldn't be loaded". But a
   name's page never says which file answered, and the refusal says only "an earlier file". Should they
   name it, and should a file that another includes be left out?
10. **The last dot can be left off `$ORIGIN` with no warning.** Take `$ORIGIN a.test`, an SOA that's
    written at `a.test.`, and `www A 192.0.2.1`. The origin becomes a.test.a.test., so www.a.test. is
    NO SUCH NAME, and the file's page has no remark. That follows README.md's rule. With the SOA at `@`,
    in a.test.zone, the zone is a.test.a.test., and the remark wrongly says "It has no $ORIGIN".
11. **An IXFR that had nothing to send loads as an empty zone.** dig's output for a serial that's up to
    date has its heading, one SOA and `;; XFR size: 1 records`. That counts as a finished transfer, as
    NOTES.md says, so every name beneath the apex is NO SUCH NAME. Should it be refused?
12. **A hidden NS record counts under key 4.** test. has `a NS ns.a`, `ns.a A 192.0.2.1`, `x.a NS old.a`
    and `old.a A 192.0.2.7`. a.test. has `@ NS ns` and `ns A 192.0.2.1`. Key 4 lists
    `glue differs: old.a.test.`, and a.test.'s pages warn of it, though only the hidden record at x.a
    names that server. Without that record there's no row. The first open question in NOTES.md says that
    the other filters leave hidden records out. Which is wanted?
13. **A secret can be shown from a folder.** A file that begins `secret "…";`, as a `key` statement
    might include, is refused with the secret quoted in the reason. Rule 10 covers only reading a
    configuration, but an operator may well give BIND's own folder as a PATH.
14. **A few legal records refuse the whole zone,** each with its line and reason: the types AVC, NINFO and
    NSAP-PTR, an APL record with an empty list (RFC 3123), and a KEY beside a CNAME (RFC 4035, 2.5).
15. **The limits on `$GENERATE` don't bound memory.** `$GENERATE 1-10000 h$ TXT ${0,65535}` takes 1.3 GB,
    and they allow a hundred times that, which I didn't run. No real zone is likely to have it.
