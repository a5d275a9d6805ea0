test "PUT keeps the fields in order, with their exact text" {
  fields: List<Field> = [Field { name: "z", text: " a\n" }, Field { name: "a", text: "é" }]
  expect parse(`PUT a/1 {"z": " a\n", "a": "\u00e9"}`) == :put(Document { id: "a/1", fields })
}

test "a document has to be an object of strings" {
  body = each("", "[]", `"text"`, `{"a":1}`, `{"a":null}`, `{"a":"x"} more`, `{"a":"\ud800"}`)
  expect parse("PUT a {body}") fails :bad_document
}

expect parse(`PUT a {"a":"x","a":"y"}`) fails :bad_document
expect parse("PUT {"x".repeat(1_024)} \{}") is :put(_)
expect parse("PUT {"x".repeat(1_025)} \{}") fails :bad_id
expect parse("PUT a \{\"{"x".repeat(1_024)}\":\"\"}") is :put(_)
expect parse("PUT a \{\"{"x".repeat(1_025)}\":\"\"}") fails :bad_document
expect parse("PUT a\tb \{}") fails :bad_id
expect parse("") fails :unknown_command
expect parse([0xff]) fails :unknown_command
expect parse("DELETE") fails :bad_id
expect parse("DELETE a b") fails :bad_id
expect parse("COMMIT now") fails :unknown_command
expect parse("PAGE 0 100") == :page(0, 100, :plain)
expect parse("PAGE 0 100 html") == :page(0, 100, :html)
expect parse("PAGE  0  100  html\r") == :page(0, 100, :html)

test "a page needs an offset and a size that are in range" {
  rest = each("", "1", "0 0", "0 101", "-1 5", "1 2 3", "99999999999999999999 1")
  expect parse("PAGE {rest}") fails :bad_page
}

test "only html may follow a page's size" {
  rest = each("0 1 HTML", "0 1 plain", "0 1 html html", "0 1html", "0 1\thtml", "0 html", "html")
  expect parse("PAGE {rest}") fails :bad_page
}

expect parse("KEPT 1") fails :unknown_command
expect parse("KEEP 1") == :keep(1)
expect parse("KEEP 86400") == :keep(86_400)
expect parse("KEEP 005") == :keep(5)

test "KEEP needs a whole number of seconds that's in range" {
  rest = each("", "0", "86401", "1.5", "-1", "+5", "5s", "5 5", "99999999999999999999")
  expect parse("KEEP {rest}") fails :bad_keep
}
