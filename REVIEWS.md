# Reviews

## 2027-01-09, at d452e4d (dead ends and `$$`)
**No bug was found.** I read the code, and drove the built program on a terminal. I tried:
- dead ends through wildcards, DNAMEs, handoffs, unloaded zones, `$INCLUDE`, views and `\#` data, with
  escaped and very long names, and `$$` beside `$`, `\$` and `${…}`
- 120,000 small random files full of odd names and data, none of which made loading or a filter panic
- a configuration whose skipped statements say `zone` and `file`, links that lead out or loop, a pipe
  and a key file as a zone's file, one file given three times, and escape codes in a file
- rows and records taller than the screen, sizes down to 1 by 1, repeated keys, `6` and `q` in the
  prompt, and the top line at 80 columns with three counts of 200,000
- a chain of a million aliases (9 s to load), a million dead SRV records at one name (4 s), 300,000
  handoffs (3 s) and a chain of 50,000 DNAMEs (7 s)

Nothing was compared with a real name server.

### For the owner to decide
Each of these was seen, and could mislead a user, but is deliberate or isn't promised. Every file has
an `$ORIGIN` and an SOA, and the zone is a.test. unless another is named.

1. **A name that works can be listed as a dead end, from a zone that isn't handed off to.** a.test. has
   `www.lab CNAME host.lab` and `host.lab A 192.0.2.1`, and a leftover zone lab.a.test. has
   `www CNAME old`. Dead ends lists www.lab.a.test. with `CNAME no such name: old.lab.a.test.`, but
   Enter shows an ANSWER, the parent's good alias. Or let a.test. have nothing at lab, and lab.a.test.
   have `www CNAME host` and `host A 192.0.2.1`. Then www is listed because host "doesn't exist", though
   one server that loads both zones should answer it. NOTES.md chooses both, and key 4 lists the missing
   handoff, but the dead end's page doesn't mention it. Should such records be left out, as hidden ones
   are, or their page say why?
2. **A broken draft looks like a good one.** With `--config` and a draft of a.test. as a PATH, a bad
   line in the draft means that the server's copy answers instead. The screen says "1 file couldn't be
   loaded", but it says just the same for a good draft, since the server's copy is then the one that's
   refused. Only key 5 shows whose answers they are. Should a replaced copy count as a failure?
3. **A target beyond an unloaded zone is flatly said not to exist.** test. has `a NS ns.example.` and
   `@ MX 1 mail.b.a`, and b.a.test. is loaded, with no `mail`. The row says `no such name`, and the page
   begins "points at mail.b.a.test., which doesn't exist". Only below that does it say UNKNOWN and give
   the condition. If a.test. doesn't hand off to that file's zone, the record may work. This is the
   second open question in NOTES.md. If the row stays, should it and the first line say "may"?
4. **A wildcard hides the slip that Dead ends is for.** With `* A 192.0.2.1`, `www CNAME host.example.net`
   and `@ MX 1 mail.example.net`, every filter shows 0, and the mail goes to the wildcard's host.
   README.md says so. Is a warning wanted for a target that looks like a whole name?
5. **An MX or SRV target that grows too long is in no filter.** Take `d DNAME X.X.X.example.` and
   `@ MX 1 X.d`, where X is 63 letters. The target's page says NAME TOO LONG, but Dead ends leaves it
   out, as the ticket asks, and Loops is 0 too, since it only tries `*.d`. README.md said that this was
   for key 2, and is corrected.
6. **Two slips in a file make names look missing, with no warning,** as README.md says. A file that's cut
   short at a line's end loads, and its lost hosts now show as dead ends too. And an indented
   `key TXT hello` loads as a KEY record, so key.a.test. is NO SUCH NAME.
7. **The slow case is a little wider than README.md says.** 60,000 different targets beneath a name with
   60,000 records take 11 s. So, nearly, do 60,000 dead CNAMEs beneath that name with just one target:
   `$GENERATE 1-60000 x TXT t$` and `$GENERATE 1-60000 c$.x CNAME gone` take 9.5 s. No real zone is
   likely to have either.
8. **A zone can't be piped in.** `cat zone | tmp/main /dev/stdin` exits with 1, and says only "can't use
   the terminal: the path or the operation is invalid". `tmp/main <(cat zone)` works.
