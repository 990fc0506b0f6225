// What the filters gather.
import ./names { Name }
import ./question { Question }
import ./records { Kind }

pub table Filter   | title: Str                 | tab_title: Str {
  alias_loops      | "Alias loops"              | "Loops"
  server_addresses | "Missing server addresses" | "Addresses"
  disagreements    | "Parent against child"     | "Disagreements"
  dead_ends        | "Dead ends"                | "Dead ends"
}

// Why a name gives no address, in the words of a row and of a page.
pub table Lack | label: Str     | predicate: Str {
  no_name      | "no such name" | "doesn't exist"
  no_address   | "no address"   | "has no A or AAAA record"
}

// A fault is listed under `subject`, and `evidence` is the lookup that shows it. If the fault is in
// one of the subject's records, `record_kind` is its type.
pub data Fault {
  subject: Name,
  label: Text,
  sentence: Text,
  evidence: Question,
  record_kind: Kind? = none,
}
