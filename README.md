# Names Down the Zones

A full-screen terminal program that reads saved DNS zone files, and explains the answer that any name
would get from them: each handoff, alias and wildcard on the way, label by label. It only reads the
files that you name, and never uses the network.

    stet build
    tmp/main sample        # or any zone files, or folders of them

Then type `/www.shop.test` and Enter, to follow an alias to a wildcard in another zone. Try also
`eu.shop.test` (no such type), `x.eu.shop.test` (no such name), `pay.shop.test` (unknown) and
`shop.test MX`.

| Key | What it does |
|-|-|
| ↑ ↓ or k j | Select a row, or scroll the explanation. Page Up, Page Down, Home and End work too |
| → or l or Enter | Go down into the selected name, or from another list to that row's name |
| ← or h or Backspace | Go up |
| / | Type any name, and perhaps a record type after it |
| t, T | Ask for the next record type, or the one before |
| Tab | Move between the list and the explanation |
| 1 | The names, from the top |
| 2, 3, 4 | The filters: alias loops, missing server addresses, and parents that disagree with their children |
| 5 | The files, and why any wasn't loaded |
| q | Quit |

Files are in the usual format of RFC 1035, as BIND reads it and `dig AXFR` prints it, but without
`$INCLUDE` or `$GENERATE`. NOTES.md has the finer rules. A million records take about 4 seconds to load,
and 800 MB.

## What's proved
These hold for every lookup that returns, whatever zones are loaded:
- A wildcard never answers for a name that exists, even one that exists only because names lie
  beneath it. Only the wildcard under the nearest existing name can stand in.
- A name is reported missing only if the zone that was reached has neither it, nor anything beneath it,
  nor that wildcard. A type is reported missing only if the name or its wildcard is there without it.
- The answer is unknown exactly when a handoff leads to a zone that wasn't loaded, or no loaded zone
  holds the name or an alias's target.
- What a parent holds beneath a handoff is never the answer.
- An alias loop is reported only if a name really comes round again.

## What's only tested
- That every lookup ends, and starts at the highest loaded zone. Whole lookups and the three filters
  are compared with a plain resolver, in random worlds of zones.
- Reading names and zone files, and refusing a bad file whole.
- The wording of an explanation, the screen and the keys. A script drives the built program through
  200,000 records.
