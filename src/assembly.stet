// Puts a file's records together as a zone, and refuses those that a name server would.
import ./entries { Mistake }
import ./names { Name }
import ./records { Data, Record }
import ./rows { Row }
import ./zone { Zone, held_by, is_under }

// `remarks` tell the user what was guessed or left out. `included` has the path of each file that
// was included, however indirectly.
pub data ZoneFile { zone: Zone, record_count: Int, remarks: List<Text>, included: List<Text> = [] }

// `apex` is the name that the zone has to have, if a configuration gave one.
pub fn assemble(take rows: List<Row>, take remarks: List<Text>, apex: Name?) -> ZoneFile {
  claim if succeeds and apex is some(name) { result.zone.apex == name }
  claim if succeeds {
    every row in old rows { is_accounted_for(row, result.zone, result.remarks) }
  }

  claim if succeeds { comes_from(result.zone, old rows) }

  soa = rows.first_where(row => row.is_soa())
    else fail Mistake { line: 1, message: "there's no SOA record, so this isn't a zone" }

  if apex is some(name) and soa.owner != name {
    fail soa.place.mistake("the SOA is at {soa.owner}, but the zone is {name}")
  }

  var zone = Zone.new(soa.owner, soa.record)
  var seen = Set<(Name, Data)>()
  seen.add((soa.owner, soa.record.data))

  // Aliases go last, so that each can be checked against all else that its name has.
  rows.sort_by(row => row.record.data is :alias(_) | :redirect(_))
  spec sorted = rows
  for at, row in take rows {
    invariant every done in sorted[..at] { is_accounted_for(done, zone, remarks) }
    invariant every pair in seen { holds(zone, pair.0, pair.1) and is_under(pair.0, zone.apex) }
    invariant comes_from(zone, old rows)

    // A second SOA outside the zone isn't ignored, since it means that the file has another zone.
    if not row.owner.is_within(zone.apex) and not row.is_soa() {
      remarks.push(outside_remark(row))
    } else if not is_hashed(row.record) and seen.add((row.owner, row.record.data)) {
      if conflict(zone, row) is some(message) { fail row.place.mistake(message) }
      zone.add(row.owner, row.record)
    }
  }

  ZoneFile { zone, record_count: seen.size, remarks }
}

// The record is in the zone, unless it's a hash, or it's outside the zone and the user is told so.
pub spec fn is_accounted_for(row: Row, zone: Zone, remarks: [Text]) -> Bool {
  if is_under(row.owner, zone.apex) {
    is_hashed(row.record) or holds(zone, row.owner, row.record.data)
  } else {
    remarks.has(outside_remark(row))
  }
}

// Nothing in the zone is made up.
spec fn comes_from(zone: Zone, rows: [Row]) -> Bool {
  every owner: Name {
    every record in held_by(zone.nodes, owner) {
      any row in rows { row.owner == owner and row.record == record }
    }
  }
}

spec fn holds(zone: Zone, owner: Name, data: Data) -> Bool {
  any record in held_by(zone.nodes, owner) { record.data == data }
}

fn outside_remark(row: Row) -> Text {
  of_file = if row.place.inclusion is some(inclusion) { " of {inclusion.path}" } else { "" }
  "Line {row.place.line}{of_file} is ignored, because {row.owner} is outside the zone."
}

// The owner of an NSEC3 record is a hash, and not a name that exists (RFC 5155, 7.2.8).
fn is_hashed(record: Record) -> Bool {
  // The claims that every record is kept let these off, so no other type may count as one.
  claim if result {
    record.kind() == records.nsec3 or record.kind() == records.rrsig
  }

  record.kind() == records.nsec3
    or (record.data is :signature(covered, _) and covered == records.nsec3)
}

// Says why a name server would refuse to add this record to the zone.
fn conflict(zone: Zone, row: Row) -> Text? {
  held = zone.records_at(row.owner)
  match row.record.data {
    :alias(_) if not held.all(record => is_dnssec(record)) =>
      "{row.owner} has a CNAME record, so it can't have any other"
    :redirect(_) if held.any(record => record.data is :redirect(_) | :alias(_)) =>
      "{row.owner} has a DNAME record, so it can't have another alias"
    :server(_) if row.owner.is_wildcard() => "a wildcard can't have an NS record"
    _ if row.is_soa() => "a zone can't have a second SOA record"
    else => none
  }
}

fn is_dnssec(record: Record) -> Bool {
  record.kind() == records.rrsig or record.kind() == records.nsec
}
