// Splits a zone file into entries and their words (RFC 1035, 5.1). An entry is one line, or several
// if it has parentheses.

// An indented entry has no owner of its own. A word keeps its quotes and backslashes.
pub data Entry { line: Int, is_indented: Bool, words: List<[u8]> }

// An indented line is never a directive.
pub fn Entry.is_directive(self, directive: Str) -> Bool {
  not @is_indented and @words[0].equals_no_case_ascii(directive)
}

pub data Mistake { line: Int, message: Text }

pub type Reader { bytes: [u8], at: Int = 0, line: Int = 1 }

pub const byte_order_mark = "\u{feff}"
const line_ends = ascii_set("\r\n")
const word_ends = ascii_set(" \t\r\n;()")

pub fn Reader.new(bytes: [u8]) -> Reader {
  Reader { bytes: bytes.strip_prefix(byte_order_mark) else bytes }
}

// Returns the number of the first line that begins like this, even if it's a comment.
pub fn find_line(bytes: [u8], start: Str) -> Int? {
  claim (result is not none) == has_line(bytes, start)

  var number = 0
  for line in Reader.new(bytes).bytes.split('\n') {
    number += 1
    if line.starts_with(start) { return number }
  }

  none
}

pub spec fn has_line(bytes: [u8], start: Str) -> Bool {
  Reader.new(bytes).bytes.split('\n').any(line => line.starts_with(start))
}

// Splits part of one line into words.
pub fn words_in(text: [u8]) -> List<[u8]> {
  var reader = Reader { bytes: text }
  if text.is_empty() { [] } else { reader.read_entry().words }
}

// Returns what's between a word's quotes, where \" stands for a quote, or the word itself if it
// doesn't begin with one. Returns none if anything follows the closing quote.
pub fn unquoted(word: [u8]) -> List<u8>? {
  if not word.starts_with("\"") { return copy word }

  (text, size) = try read_quoted(word)
  if size == word.size { text } else { none }
}

// Reads from the quote that these bytes begin with. Returns the text, and its size as written, or
// none if the quote is never closed. A backslash is kept, unless it's before a quote.
pub fn read_quoted(bytes: [u8]) -> (List<u8>, Int)? {
  var text = List<u8>(), at = 1
  while (try bytes.get(at)) != '"' {
    if bytes[at] == '\\' {
      at += 1
      if (try bytes.get(at)) != '"' { text.push('\\') }
    }

    text.push(bytes[at])
    at += 1
  }

  (text, at + 1)
}

// Returns the next entry that has any words, or none at the end of the file.
pub fn Reader.next_entry(edit self) -> Entry? {
  claim if succeeds and result is none { @at >= @bytes.size }

  while @at < @bytes.size {
    entry = @read_entry()
    if not entry.words.is_empty() { return entry }
  }

  none
}

fn Reader.read_entry(edit self) -> Entry {
  var entry = Entry { line: @line, is_indented: @bytes[@at] is ' ' | '\t', words: [] }
  var open_count = 0
  while @at < @bytes.size {
    byte = @bytes[@at]
    if not word_ends.has(byte) {
      entry.words.push(@read_word())
      continue
    }

    @at += 1
    match byte {
      ';' => @at += @bytes[@at..].find_in_or_end(line_ends)
      // Some programs end a line here. Taken for a space, it would turn the next record into this
      // one's data, or into a comment.
      '\r' if @bytes.get(@at) is some(next) and not line_ends.has(next) => fail Mistake {
        line: @line,
        message: "a carriage return has no line feed after it",
      }
      '(' => open_count += 1
      ')' if open_count == 0 => fail Mistake { line: @line, message: "a ) has no ( before it" }
      ')' => open_count -= 1
      '\n' => {
        @line += 1
        if open_count == 0 { break }
      }
      else => {}
    }
  }

  if open_count > 0 {
    fail Mistake { line: entry.line, message: "a ( is never closed" }
  }

  entry
}

fn Reader.read_word(edit self) -> [u8] {
  start = @at
  var is_quoted = false
  while @bytes.get(@at) is some(byte) and byte != '\n' and (is_quoted or not word_ends.has(byte)) {
    if byte == '"' { is_quoted = not is_quoted }
    if byte == '\\' {
      @at += 1
      if @bytes.get(@at) is none | some('\r' | '\n') {
        fail Mistake { line: @line, message: "the line ends in a backslash" }
      }
    }

    @at += 1
  }

  if is_quoted {
    fail Mistake { line: @line, message: "a quote is never closed" }
  }

  @bytes[start..@at]
}
