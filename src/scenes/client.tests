// Talks to the server that a scene runs. Each connection has a name, and stays open once it's used.
import json
import server/scenarios { write_bytes, write_bytes_until }
import ../view { Page }

// ## Requests

// Returns the reply, which is empty if there wasn't one.
pub fn send(connection: Str, request: Str) -> Text {
  write_bytes(connection, "{request}\n", 10s).bytes().utf8_lossy().trim_end()
}

// Sends requests without waiting, and returns all of their replies.
pub fn send_all(connection: Str, requests: List<Text>) -> Text {
  reply = write_bytes_until(connection, "{requests.join("\n")}\n", 30s, arrived => {
    arrived.bytes().count(byte => byte == '\n') == requests.size
  })

  reply.bytes().utf8_lossy().trim_end()
}

// ## Writing

pub fn put(id: Str, body: Str) -> Text { "PUT {id} \{\"body\":{json.quote(body)}}" }

pub const fox = `PUT fox {"body":"red fox"}`
pub const wolf = `PUT wolf {"body":"grey wolf"}`

// Sends a whole transaction at once. Returns the reply to its COMMIT, which is empty if there
// wasn't one.
pub fn commit(connection: Str, edits: List<Text>) -> Text {
  send_all(connection, ["BEGIN"] + edits + ["COMMIT"]).lines().get(edits.size + 1) else ""
}

// ## Reading

pub fn start_search(connection: Str, query: Str) {
  expect send(connection, "SEARCH {query}").starts_with("OK ")
}

pub fn page(connection: Str, offset: Int, size: Int) -> Page {
  json.decode<Page>(send(connection, "PAGE {offset} {size}").trim_prefix("OK "))
}

// Returns the ids on the first page of a search, in the connection's view.
pub fn search(connection: Str, query: Str) -> List<Text> {
  start_search(connection, query)
  page(connection, 0, 100).hits.map(hit => hit.id)
}

// The same, with each hit's highlights, as in `a 0-3 4-7`.
pub fn highlighted(connection: Str, query: Str) -> List<Text> {
  start_search(connection, query)
  page(connection, 0, 100).hits.map(hit => {
    excerpt = hit.excerpt else panic("a hit has an excerpt")
    "{hit.id} {excerpt.highlights.map(span => "{span.start}-{span.end}").join(" ")}"
  })
}

// Returns the token. The view has to have this version and this many documents.
pub fn keep(connection: Str, seconds: Int, version: Int, documents: Int) -> Text {
  reply = send(connection, "KEEP {seconds}")
  token = reply.trim_prefix(`OK {"token":"`).first_bytes(32)
  expect reply == "OK \{\"token\":\"{token}\",\"version\":{version},\"documents\":{documents}}"
  expect token.chars.all(c => c is '0'..='9' | 'a'..='f')
  token
}
