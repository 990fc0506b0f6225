// Splits a file of BIND's configuration into statements. No message here quotes the file, since any
// word of it could be a key's secret.
import system
import ./entries { Mistake }

pub type Symbol = word(Text) | quoted(Text) | open | close | semicolon
pub data Token { line: Int, symbol: Symbol }

// A block is kept as its tokens, so that deep ones need no recursion to skip.
pub type Part = word(Text) | quoted(Text) | block([Token])
pub data Statement { line: Int, parts: List<Part> }

const word_ends = ascii_set(" \t\r\n\{};\"")

// Returns the tokens of a whole file, in which every brace is matched and every statement is ended.
pub fn tokens_of(contents: [u8]) -> List<Token> {
  bytes = contents.strip_prefix(entries.byte_order_mark) else contents
  var tokens = List<Token>(), at = 0, line = 1
  while at < bytes.size {
    (symbol, size) = read_symbol(bytes[at..], line)
    if symbol is some(found) { tokens.push(Token { line, symbol: found }) }
    line += bytes[at..at + size].count(byte => byte == '\n')
    at += size
  }

  check_punctuation(tokens)
  tokens
}

// Returns what `rest` begins with, or none for a blank or a comment, and its size.
fn read_symbol(rest: [u8], line: Int) -> (Symbol?, Int) {
  if rest.starts_with("/*") {
    end = rest[2..].find_bytes("*/") else fail Mistake { line, message: "a /* is never closed" }
    return (none, end + 4)
  }

  if begins_comment(rest) { return (none, rest.find_or_end('\n')) }

  match rest[0] {
    ' ' | '\t' | '\r' | '\n' => (none, 1)
    '{' => (:open, 1)
    '}' => (:close, 1)
    ';' => (:semicolon, 1)
    '"' => {
      (text, size) = entries.read_quoted(rest)
        else fail Mistake { line, message: "a quote is never closed" }
      (:quoted(system.decode_file_name(text)), size)
    }
    else => {
      var size = 1
      while size < rest.size
          and not word_ends.has(rest[size])
          and not begins_comment(rest[size..]) {
        size += 1
      }

      (:word(system.decode_file_name(rest[..size])), size)
    }
  }
}

fn begins_comment(rest: [u8]) -> Bool {
  rest.starts_with("#") or rest.starts_with("//") or rest.starts_with("/*")
}

fn check_punctuation(tokens: [Token]) {
  // `unended` is the latest line of a statement that has had no semicolon yet.
  var open_lines = List<Int>(), unended: Int? = none
  for token in tokens {
    line = token.line
    match token.symbol {
      :open => open_lines.push(line)
      :close => {
        _ = open_lines.pop() else fail Mistake { line, message: "a } has no \{ before it" }
        if unended is some(last) { fail missing_semicolon(last) }
      }
      :semicolon if unended is none => fail Mistake { line, message: "a ; has nothing before it" }
      :semicolon | :word(_) | :quoted(_) => {}
    }

    unended = if token.symbol is :open | :semicolon { none } else { line }
  }

  if open_lines.last() is some(line) { fail Mistake { line, message: "a \{ is never closed" } }
  if unended is some(last) { fail missing_semicolon(last) }
}

fn missing_semicolon(line: Int) -> Mistake { Mistake { line, message: "a ; is missing" } }

// `tokens` are those of a whole file, or of a block in one.
pub fn split(tokens: [Token]) -> List<Statement> {
  var found = List<Statement>(), parts = List<Part>(), first = 0, opened = 0, depth = 0
  for at, token in tokens {
    match token.symbol {
      :open => {
        if depth == 0 { opened = at }
        depth += 1
      }
      :close => {
        depth -= 1
        if depth == 0 { parts.push(:block(tokens[opened + 1..at])) }
      }
      _ if depth > 0 => {}
      :word(text) => parts.push(:word(text))
      :quoted(text) => parts.push(:quoted(text))
      :semicolon => {
        found.push(Statement { line: tokens[first].line, parts: replace(edit parts, []) })
        first = at + 1
      }
    }
  }

  found
}

// Returns a word's text, whether or not it's in quotes. One that spans lines is no name or path. It
// has lost a quote, and may have swallowed a secret.
pub fn Part.value(self) -> Str? {
  match self {
    :word(text) | :quoted(text) => if text.has('\n') { none } else { text }
    :block(_) => none
  }
}
