// Where a line is, among a zone's own file and those that it includes.
import ./entries { Mistake }

// `top_line` is the line of the zone's own file that led to this one.
pub data Inclusion { path: Text, top_line: Int }

// `inclusion` is none for a line of the zone's own file.
pub data Place { inclusion: Frozen<Inclusion>?, line: Int }

pub fn Place.mistake(self, message: Str) -> Mistake {
  inclusion = @inclusion else return Mistake { line: @line, message }
  Mistake { line: inclusion.top_line, message: "in {inclusion.path}: line {@line}: {message}" }
}
