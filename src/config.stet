// Reads BIND's configuration, as far as it says which zones there are and where their files are. No
// message here quotes it, since any word of it could be a key's secret.
import ./entries { Mistake }
import ./names { Name }
import ./root { Root }
import ./statements { Part, Statement, Token }

// `zones` are those outside any view. There are none of those if there are views.
pub data Config {
  zones: List<Declaration> = [],
  views: Map<Text, List<Declaration>> = Map(),
  unread: List<Unread> = [],
}

// `path` and `line` are where the zone is declared.
pub data Declaration { name: Name, path: Text, line: Int, supply: Supply }

// Where a zone's records come from.
pub type Supply = file(Text) | in_view(Text) | lacking(Text) | other_type

// An `include` that couldn't be read.
pub data Unread { path: Text, reason: Text }

pub data Malformed { path: Text, line: Int, message: Text }

type Block = top | options | view | zone

table follows(block: Block, keyword: Str) -> Bool {
  _        | "include"                     => true
  :top     | "options" or "view" or "zone" => true
  :options | "directory"                   => true
  :view    | "zone"                        => true
  :zone    | "type" or "file" or "in-view" => true
  _        | _                             => false
}

const loaded_types: List<Str> = ["primary", "master", "secondary", "slave"]

type Reader {
  config: Config = Config {},
  // The text of each file that's still being read.
  unfinished: List<List<u8>> = [],
  has_directory: Bool = false,
  // These two count every class.
  has_view: Bool = false,
  has_outer_zone: Bool = false,
  // The zones of the view that's being read, and the `type`, `file` and `in-view` of the zone.
  view_zones: List<Declaration> = [],
  terms: Map<Text, Text> = Map(),
}

// Leaves the root with the configuration's `directory`.
pub fn read(edit root: Root, path: Str, bytes: [u8]) -> Config {
  claim never uses files except [Root.read]

  var reader = Reader {}
  reader.read_file(edit root, path, bytes, :top)
  take reader.config
}

fn Reader.read_file(edit self, edit root: Root, path: Str, bytes: [u8], block: Block) {
  @unfinished.push(copy bytes)
  @read_block(edit root, path, statements.tokens_of(bytes), block) catch Mistake(e) {
    fail Malformed { path, line: e.line, message: e.message }
  }

  _ = @unfinished.pop()
}

fn Reader.read_block(edit self, edit root: Root, path: Str, tokens: [Token], block: Block) {
  for statement in statements.split(tokens) {
    keyword = keyword_of(statement.parts[0]) else fail wrong(statement, "a keyword is missing")
    if not follows(block, keyword) {
      check_skipped(statement, keyword, block)
      continue
    }

    match keyword {
      "include" => @include(edit root, statement, block)
      "options" => {
        [_, :block(inner)] = statement.parts else fail wrong(statement, "options takes one block")
        @read_block(edit root, path, inner, :options)
      }
      "directory" => {
        if @has_directory { fail wrong(statement, "directory is given twice") }
        root.set_directory(only_value(statement, keyword))
        @has_directory = true
      }
      "view" => @read_view(edit root, path, statement)
      "zone" => @read_zone(edit root, path, statement, block)
      else => {
        if @terms.has(keyword) { fail wrong(statement, "{keyword} is given twice") }
        @terms[keyword] = only_value(statement, keyword)
      }
    }

    if @has_view and @has_outer_zone {
      fail wrong(statement, "there are both views and zones outside them")
    }
  }
}

// A misplaced brace or a lost semicolon could hide a zone in a statement that's skipped.
fn check_skipped(statement: Statement, keyword: Str, block: Block) {
  if keyword is "view" | "zone" { fail wrong(statement, "a {keyword} can't be in this block") }

  // A keyword may be a name, as in `key zone { … }`, or a last value.
  for at in 2..statement.parts.size - 1 {
    if keyword_of(statement.parts[at]) is some(later) and follows(block, later) {
      fail wrong(statement, "a ; is missing between this statement and the next {later}")
    }
  }
}

fn Reader.include(edit self, edit root: Root, statement: Statement, block: Block) {
  written = only_value(statement, "include")
  path = root.name_of(written)
  bytes = root.read(written) catch e {
    return @config.unread.push(Unread { path, reason: e.reason })
  }

  // Files are compared by their text, since the first one's path wasn't written beneath the root.
  if @unfinished.has(bytes) { fail wrong(statement, "the configuration includes itself") }
  @read_file(edit root, path, bytes, block)
}

fn Reader.read_view(edit self, edit root: Root, path: Str, statement: Statement) {
  heading = heading_of(statement, "view")
  @has_view = true
  @read_block(edit root, path, heading.body, :view)
  zones = replace(edit @view_zones, [])
  if not heading.is_internet { return }

  if @config.views.has(heading.name) { fail wrong(statement, "an earlier view has this name") }
  @config.views[heading.name] = zones
}

fn Reader.read_zone(edit self, edit root: Root, path: Str, statement: Statement, block: Block) {
  heading = heading_of(statement, "zone")
  name = names.parse(heading.name) catch e {
    fail wrong(statement, "the zone's name is wrong: {e.message}")
  }

  @read_block(edit root, path, heading.body, :zone)
  terms = replace(edit @terms, Map())
  if terms.has("in-view") and terms.size > 1 {
    fail wrong(statement, "a zone with in-view can't have a type or a file")
  }

  if block is :top { @has_outer_zone = true }
  if not heading.is_internet { return }

  edit zones = if block is :top { @config.zones } else { @view_zones }
  zones.push(Declaration { name, path, line: statement.line, supply: supply_of(terms) })
}

fn supply_of(terms: Map<Text, Text>) -> Supply {
  if terms.get("in-view") is some(view) { return :in_view(view) }

  kind = terms.get("type") else return :lacking("the zone has no type")
  if not loaded_types.has(kind.lower_ascii()) { return :other_type }
  if terms.get("file") is some(file) { :file(file) } else { :lacking("the zone has no file") }
}

data Heading { name: Text, is_internet: Bool, body: [Token] }

fn heading_of(statement: Statement, keyword: Str) -> Heading {
  form = wrong(statement, "{keyword} takes a name, perhaps a class, and a block")
  (name, class, body) = match statement.parts {
    [_, name, :block(body)] => (name.value(), some("IN"), body)
    [_, name, class, :block(body)] => (name.value(), class.value(), body)
    else => fail form
  }

  is_internet = (class else fail form).upper_ascii() is "IN" | "CLASS1"
  Heading { name: name else fail form, is_internet, body }
}

fn only_value(statement: Statement, keyword: Str) -> Text {
  if statement.parts is [_, part] and part.value() is some(value) { return value }
  fail wrong(statement, "{keyword} takes one value, and then a ;")
}

fn keyword_of(part: Part) -> Text? {
  if part is :word(text) { text.lower_ascii() } else { none }
}

fn wrong(statement: Statement, message: Str) -> Mistake {
  Mistake { line: statement.line, message }
}
