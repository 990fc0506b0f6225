// Judges a zone transfer that was saved as dig printed it. A zone file has no mark at its end, but
// dig's output has, so it can show that names are missing.
import ./entries { Entry, Mistake }
import ./records
import ./rows { Row }

const unfinished = "the transfer didn't finish, so names may be missing"
const empty = "the transfer has only an SOA, so names may be missing"

// Says why one file, which gave these rows, can't be trusted to have the whole zone. That's blamed
// on the line that says that the transfer failed, or else on dig's heading.
pub fn flaw_in(bytes: [u8], rows: [Row]) -> Mistake? {
  claim if result is none {
    not shows_break(bytes, rows) and not sent_only_soa(bytes, rows)
  }

  if entries.find_line(bytes, "; Transfer failed") is some(line) {
    return Mistake { line, message: unfinished }
  }

  heading = try entries.find_line(bytes, "; <<>> DiG")
  if not ends_with_soa_again(rows) and entries.find_line(bytes, ";; XFR size:") is none {
    return Mistake { line: heading, message: unfinished }
  }

  // To an IXFR whose serial is up to date, a server sends just its SOA (RFC 1995, 2). A larger
  // count is let through, since `dig +onesoa` prints that for a whole zone with no other records.
  if rows is [only]
      and only.is_soa()
      and entries.find_line(bytes, ";; XFR size: 1 records") is not none {
    return Mistake { line: heading, message: empty }
  }

  none
}

fn ends_with_soa_again(rows: [Row]) -> Bool {
  first = rows.find_where(row => row.is_soa()) else return false
  last = rows.size - 1
  first < last
    and rows[last].owner == rows[first].owner
    and rows[last].record.data == rows[first].record.data
}

// If a transfer needed a key, dig prints a TSIG line after each message. It's no part of the zone.
pub fn is_signature(entry: Entry) -> Bool {
  [_, "0", class, kind, ..] = entry.words else return false
  not entry.is_indented and class.equals_no_case_ascii("ANY") and kind.equals_no_case_ascii("TSIG")
}

// dig says that the transfer failed, or began it and gives no sign of its end.
pub spec fn shows_break(bytes: [u8], rows: [Row]) -> Bool {
  entries.has_line(bytes, "; Transfer failed")
    or (entries.has_line(bytes, "; <<>> DiG")
      and not entries.has_line(bytes, ";; XFR size:")
      and not is_closed(rows))
}

pub spec fn sent_only_soa(bytes: [u8], rows: [Row]) -> Bool {
  entries.has_line(bytes, "; <<>> DiG")
    and entries.has_line(bytes, ";; XFR size: 1 records")
    and rows is [only]
    and only.record.kind() == records.soa
}

// The last record is an SOA that came before.
spec fn is_closed(rows: [Row]) -> Bool {
  rows.last() is some(last)
    and last.record.kind() == records.soa
    and any row in rows[..rows.size - 1] {
      row.owner == last.owner and row.record.data == last.record.data
    }
}
