// Reads a $GENERATE directive, and writes out the entry for each of its numbers.
import ./entries
import ./fields { BadField, bad }
import ./records

type Step = Int where it >= 1

// `words` are those of a whole record: its name, any TTL and class, its type and its data.
pub type Generator { start: Int, stop: Int, step: Step, words: List<List<Piece>> }
  where 0 <= start <= stop

type Piece = literal(List<u8>) | number(Format)

// A record holds at most 65,535 bytes, so no wider number could be in one.
data Format { offset: Int = 0, width: u16 = 0, base: Base = :decimal }

table Base  | letter: Str | radix: Int {
  decimal   | "d"         | 10
  octal     | "o"         | 8
  lower_hex | "x"         | 16
  upper_hex | "X"         | 16
}

const usage =
  "takes start-stop[/step] name [TTL] [IN] type data, with quotes around data of several words"

pub fn Generator.new(words: [[u8]]) -> Generator {
  if not 5 <= words.size <= 7 { fail bad(words[0], usage) }

  (start, stop, step) = read_range(words[1])
  terms = words[3..words.size - 1]
  if not is_type_last(terms) { fail bad(words[0], usage) }

  // The name keeps the backslash of a \$, or it could be taken for a directive.
  var patterns: List<List<Piece>> = [pieces_of(words[2], `\$`)]
  for term in terms { patterns.push([:literal(term)]) }
  for word in data_words(words[words.size - 1]) { patterns.push(pieces_of(word, "$")) }
  Generator { start, stop, step, words: patterns }
}

// Returns how many numbers come after the first.
pub fn Generator.last_index(self) -> Int {
  // Every number in the range is reached, and none beyond it.
  claim result >= 0 and @start + result * @step <= @stop < @start + (result + 1) * @step

  (@stop - @start) / @step
}

// Returns the words of one record, counting from 0.
pub fn Generator.words_at(self, index: Int) -> List<List<u8>> {
  number = @start + index * @step
  @words.map(pieces => fill_in(pieces, number))
}

fn read_range(word: [u8]) -> (Int, Int, Step) {
  (start, stop, stride) = numbers_in_range(word) else fail bad(word, "isn't a range such as 1-9/2")
  if stop < start { fail bad(word, "runs backward") }
  (start, stop, Step.of(stride) else fail bad(word, "has a step of zero"))
}

fn numbers_in_range(word: [u8]) -> (Int, Int, Int)? {
  (ends, step) = word.cut('/')
  (start, stop) = ends.cut('-')
  (
    try start.parse_digits(10),
    try (try stop).parse_digits(10),
    try (step else "1".bytes).parse_digits(10),
  )
}

// Returns whether these words are a type, with nothing before it but what may be a TTL or a class.
// Those are checked as each record is read.
fn is_type_last(terms: [[u8]]) -> Bool {
  terms.find_where(term => records.parse_kind(term) is not none) == terms.size - 1
}

fn data_words(word: [u8]) -> List<List<u8>> {
  text = entries.unquoted(word) else fail bad(word, "has more after its closing quote")
  found = entries.words_in(text) catch e { fail BadField { message: e.message } }
  found.map(each => copy each)
}

// `dollar_sign` is what a \$ or a $$ becomes.
fn pieces_of(word: [u8], dollar_sign: Str) -> List<Piece> {
  var pieces = List<Piece>(), literal = List<u8>(), at = 0
  while at < word.size {
    pair = word[at..].first_items(2)
    if pair == `\$` or pair == "$$" {
      literal.extend(dollar_sign)
      at += 2
      continue
    }

    if word[at] == '$' {
      pieces.push(:literal(replace(edit literal, [])))
      pieces.push(:number(read_format(word, edit at)))
      continue
    }

    next = word[at..].first_items(if word[at] == '\\' { 2 } else { 1 })
    literal.extend(next)
    at += next.size
  }

  pieces + [:literal(literal)]
}

// Moves `at` past a $, and any braces after it.
fn read_format(word: [u8], edit at: Int) -> Format {
  at += 1
  if word.get(at) != '{' { return Format {} }

  (inside, after) = word[at + 1..].cut('}')
  at += inside.size + 2
  if after is not none and format_of(inside) is some(format) { return format }
  fail bad(word, `needs the form ${offset[,width[,base]]}, with the base d, o, x or X`)
}

fn format_of(inside: [u8]) -> Format? {
  (offset, rest) = inside.cut(',')
  (width, letter) = (rest else "0".bytes).cut(',')
  Format {
    offset: try offset.to_int(),
    width: try u16.of(try width.parse_digits(10)),
    base: try Base.all.first_where(base => base.letter == (letter else "d".bytes)),
  }
}

fn fill_in(pieces: [Piece], number: Int) -> List<u8> {
  var word = List<u8>()
  for piece in pieces {
    match piece {
      :literal(bytes) => word.extend(bytes)
      :number(format) => word.extend(format.write(number))
    }
  }

  word
}

fn Format.write(self, number: Int) -> Text {
  value = number.checked_add(@offset)
    else fail BadField { message: "{number} with the offset {@offset} is too large" }
  if value < 0 {
    fail BadField { message: "{number} with the offset {@offset} is negative" }
  }

  digits = value.to_radix(@base.radix, @width)
  if @base is :upper_hex { digits.upper_ascii() } else { digits }
}
