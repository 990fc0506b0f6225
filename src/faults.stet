// What the filters gather.
import ./names { Name }
import ./question { Question }
import ./records { Kind }

// A filter's rows are in order of their subjects, and `ties` says how one subject's are.
pub table Filter   | title: Str                 | tab_title: Str  | ties: Ties | long_label: LongLabel {
  alias_loops      | "Alias loops"              | "Loops"         | :as_found  | :clipped
  server_addresses | "Missing server addresses" | "Addresses"     | :as_found  | :clipped
  disagreements    | "Parent against child"     | "Disagreements" | :as_found  | :clipped
  dead_ends        | "Dead ends"                | "Dead ends"     | :by_label  | :wrapped
}

pub type Ties = as_found | by_label

// A dead end's label is wrapped, since the name at its end is what shows the slip.
pub type LongLabel = clipped | wrapped

// Why a name gives no address, in the words of a row and of a page.
pub table Lack | label: Str     | predicate: Str {
  no_name      | "no such name" | "doesn't exist"
  no_address   | "no address"   | "has no A or AAAA record"
}

// A fault is listed under `subject`, whose page for the type `kind` is where its row leads.
// `evidence` is the lookup that shows it.
pub data Fault { subject: Name, kind: Kind, label: Text, sentence: Text, evidence: Question }
