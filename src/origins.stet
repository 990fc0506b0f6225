// Completes the names that have no $ORIGIN above them.
import ./entries { Mistake }
import ./fields { BadField, bad }
import ./names { Name }
import ./places { Place }
import ./records { Kind }

// The origin wherever none was given.
pub type ImpliedOrigin {
  basis: Basis,
  has_dotless_soa: Bool = false,
  // The first name that could be meant either way, if the SOA's has no last dot. The SOA may be
  // below it.
  doubt: Mistake? = none,
  // These tell the user what was guessed or forgiven.
  pub readonly remarks: List<Text> = [],
}

// A file's name is only used, and remarked on, once a name needs it.
type Basis = known(Name) | file_name(Text)

pub fn ImpliedOrigin.of(take origin: Name) -> ImpliedOrigin {
  ImpliedOrigin { basis: :known(origin) }
}

pub fn ImpliedOrigin.from_file_name(file_name: Str) -> ImpliedOrigin {
  ImpliedOrigin { basis: :file_name(file_name) }
}

pub fn ImpliedOrigin.read_name(edit self, word: [u8]) -> Name { fields.name_in(word, () => @get()) }

// Some providers leave the last dot off the SOA's name. That name is complete all the same, but
// then another that ends in it may have lost its dot too.
pub fn ImpliedOrigin.read_owner(edit self, word: [u8], kind: Kind, place: Place) -> Name {
  if word == "@" { return @get() }

  var is_dotless = false
  owner = fields.name_in(word, () => {
    is_dotless = true
    if kind == records.soa { names.root() } else { @get() }
  })

  if not is_dotless { return owner }

  :known(origin) = @basis else return owner
  if kind == records.soa {
    // A second SOA with another name is a mistake of its own.
    if origin == owner and not @has_dotless_soa {
      @has_dotless_soa = true
      @remarks.push("The SOA's name has no last dot, so it was taken as {owner}")
    }
  } else if @doubt is none and owner.ends_twice_in(origin) {
    complaint = "has no last dot, like the SOA's name, so it could be complete or could be {owner}"
    @doubt = place.mistake(bad(word, complaint).message)
  }

  owner
}

// Fails once both a doubtful name and an SOA's name with no last dot have been read.
pub fn ImpliedOrigin.refuse_doubt(self) {
  if @has_dotless_soa and @doubt is some(mistake) { fail mistake }
}

fn ImpliedOrigin.get(edit self) -> Name {
  guess = match @basis {
    :known(origin) => return origin
    :file_name(file_name) => origin_from(file_name)
      else fail BadField { message: "this needs an $ORIGIN above it" }
  }

  @remarks.push("It has no $ORIGIN, so {guess} was taken from the file's name.")
  @basis = :known(guess)
  guess
}

// A server is told each file's origin by its configuration, but files are usually named after it.
fn origin_from(file_name: Str) -> Name? {
  stem = file_name.strip_suffix(".zone")
    else file_name.strip_suffix(".db")
    else file_name.strip_suffix(".txt")
    else file_name.strip_prefix("db.")
    else file_name

  if stem == "root" { return names.root() }
  names.parse(stem) catch _ { none }
}
