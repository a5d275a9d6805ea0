// Writes a query in a standard form, with the words of each phrase joined by underscores.
fn read_back(text: Str) -> Text {
  query = parse(text)
  sought = query.sought.map(term => {
    "{if term.role is :required { "+" } else { "" }}{term.phrase.join("_")}"
  })

  (sought + query.excluded.map(phrase => "-{phrase.join("_")}")).join(" ")
}

expect read_back(`Fox +"deep  snow" -wolf -"big, bad"`) == "fox +deep_snow -wolf -big_bad"
expect read_back(`“red fox”den"+a -b"`) == "red_fox den a_b"
expect read_back("e-mail\u{3000}+東京 don't") == "e_mail +東_京 don_t"
expect read_back(`rock - paper & "" + -`) == "rock paper"
expect read_back("fox FOX +fox fox -fox") == "+fox -fox"

expect parse(`fox "deep snow`) fails :unclosed_quote
expect parse("") fails :empty_query
expect parse("-wolf ...") fails :empty_query
expect read_back("a ".repeat(64)) == "a"
expect parse("a ".repeat(65)) fails :query_too_long
expect parse("a".repeat(4_097)) fails :query_too_long

test "any text is either refused or has something to look for" (text: Text) {
  query = parse(text) catch _ { return }
  expect not query.sought.is_empty()
}
