// A word is found and highlighted in the spellings that README.md lists, and not in others.
import server/scenarios
import ../main { with_view_of }
import ./client { highlighted, put, search, send }

with scenarios

const odd_spellings: List<Text> = [
  put("a", "A hy\u{ad}phen here"),
  put("g", "CO₂ levels"),
  put("c", "Acme Co"),
  put("k", "\u{2fa6}魚"),
  put("v", "葛\u{e0100}飾"),
  put("t", "İstanbul, Diyarbakır"),
  put("f", "Zeta™ theory¹ holds, ab\u{200c}cd"),
]

test "a soft hyphen or a variation selector doesn't hide its word" {
  with_view_of(odd_spellings, () => {
    expect highlighted("reader", "hyphen") == ["a 2-9"]
    expect highlighted("reader", "hy\u{ad}phen") == ["a 2-9"]
    expect highlighted("reader", `"a hyphen here"`) == ["a 0-1 2-9 10-14"]
    expect search("reader", "phen").is_empty()
    expect send("reader", "GET a") == "OK \{\"body\":\"A hy\u{ad}phen here\"}"
    expect highlighted("reader", "葛飾") == ["v 0-2 2-3"]
  })
}

test "a subscript counts as its digit" {
  with_view_of(odd_spellings, () => {
    expect highlighted("reader", each("CO2", "CO₂")) == ["g 0-3"]
    expect highlighted("reader", "co") == ["c 5-7"]
    expect search("reader", "CO₃").is_empty()
  })
}

test "a Kangxi radical counts as the character that it looks like" {
  with_view_of(odd_spellings, () => {
    expect highlighted("reader", each("金魚", "\u{2fa6}魚")) == ["k 0-1 1-2"]
  })
}

test "Turkish case is ignored" {
  with_view_of(odd_spellings, () => {
    expect highlighted("reader", "istanbul") == ["t 0-8"]
    expect highlighted("reader", "DİYARBAKIR") == ["t 10-20"]
  })
}

test "a superscript, a symbol or a zero-width non-joiner only separates words" {
  with_view_of(odd_spellings, () => {
    expect highlighted("reader", `"zeta theory holds"`) == ["f 0-4 6-12 14-19"]
    expect highlighted("reader", "cd") == ["f 24-26"]
    expect search("reader", "abcd").is_empty()
  })
}

test "a superscript letter is part of its word" {
  with_view_of([put("a", "Aspirin\u{1d43} helps")], () => {
    expect search("reader", "aspirin").is_empty()
    expect highlighted("reader", "aspirina") == ["a 0-8"]
  })
}
