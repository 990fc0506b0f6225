// The name that a CNAME, MX or SRV record points at.
import codec
import ./names { Name }
import ./records { Record }

// Returns none for any other type, and for data in the \# form that's malformed.
pub fn target_of(record: Record) -> Name? {
  claim if record.data is :alias(target) { result == target }
  claim if result is not none { [records.cname, records.mx, records.srv].has(record.kind()) }

  match record.data {
    :alias(target) => target
    :other(kind, text) if kind == records.mx => name_after(1, text)
    :other(kind, text) if kind == records.srv => name_after(3, text)
    else => none
  }
}

// The data is some 16-bit numbers and then a name, which `fields.read_data` has written in full.
fn name_after(number_count: Size, text: Str) -> Name? {
  generic = text.strip_prefix(`\#`) else {
    printed = text.words().get(number_count) else panic("the data has all its fields")
    return names.parse(printed) catch _ { panic("a name that's printed reads back") }
  }

  // This form has the data's size, and then its bytes in hex (RFC 3597, 5).
  (size, digits) = generic.trim().cut(' ')
  bytes = try codec.from_hex((try digits).replace(" ", ""))
  if size.parse_digits(10) != bytes.size { return none }
  names.decode(try bytes.slice(2 * number_count, bytes.size))
}
