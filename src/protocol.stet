// Reads a line as a request. README.md describes the commands.
import json
import ./document { Document, Field, Id }
import ./ranking { PageSize }
import ./refusal { Refusal }
import ./tokens { Seconds, Token }
import ./view { Format }

pub const max_line_size = 1 << 20

pub type Request =
  | begin
  | put(Document)
  | delete(Id)
  | commit
  | abort
  | open
  | search(query: Text)
  | page(offset: Size, size: PageSize, format: Format)
  | get(Id)
  | close
  | keep(Seconds)
  | resume(Token)
  | release(Token?)
  | kept

pub fn parse(line: [u8]) -> Request fails Refusal {
  text = line.utf8() else fail Refusal.unknown_command
  match first_word(text) {
    ("BEGIN", "") => :begin
    ("PUT", rest) => :put(parse_document(rest))
    ("DELETE", id) => :delete(parse_id(id))
    ("COMMIT", "") => :commit
    ("ABORT", "") => :abort
    ("OPEN", "") => :open
    ("SEARCH", query) => :search(query)
    ("PAGE", rest) => parse_page(rest) else fail Refusal.bad_page
    ("GET", id) => :get(parse_id(id))
    ("CLOSE", "") => :close
    ("KEEP", rest) => parse_keep(rest) else fail Refusal.bad_keep
    ("RESUME", token) => :resume(Token.of(token) else fail Refusal.gone)
    ("RELEASE", token) => :release(Token.of(token))
    ("KEPT", "") => :kept
    else => fail Refusal.unknown_command
  }
}

// This needs no memory, so it can be asked about a line that there was no room to parse.
pub fn is_resume(line: [u8]) -> Bool {
  line.utf8() is some(text) and first_word(text).0 == "RESUME"
}

// Returns the text before the first space, and the rest.
fn first_word(text: Str) -> (Str, Str) {
  (word, rest) = text.trim().cut(' ')
  (word, (rest else "").trim())
}

fn parse_id(text: Str) -> Id {
  if text.chars.any(c => c.is_space()) { fail Refusal.bad_id }
  Id.of(text) else fail Refusal.bad_id
}

fn parse_document(text: Str) -> Document {
  (id, body) = first_word(text)
  fields = json.decode_strict<Map<Text, Text>>(body) catch _ { fail Refusal.bad_document }
  if fields.any((name, _) => name.size > document.max_field_name_size) { fail Refusal.bad_document }
  Document { id: parse_id(id), fields: fields.map((name, value) => Field { name, text: value }) }
}

fn parse_page(text: Str) -> Request? {
  (offset, rest) = first_word(text)
  (size, option) = first_word(rest)
  format: Format = match option {
    "" => :plain
    "html" => :html
    else => return none
  }

  :page(
    try Size.of(try offset.parse_digits(10)),
    try PageSize.of(try size.parse_digits(10)),
    format,
  )
}

fn parse_keep(text: Str) -> Request? { :keep(try Seconds.of(try text.parse_digits(10))) }
