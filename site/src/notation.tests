test "blank lines part paragraphs, but not code" {
  expect blocks("One\ntwo\n\n\nThree\n```sql\na\n\n  b\n```\nFour") == [
    :paragraph("One\ntwo"),
    :paragraph("Three"),
    :code("sql", "a\n\n  b"),
    :paragraph("Four"),
  ]
  expect blocks(" \n").is_empty()
}

test "a careless fence or backtick loses no words" {
  expect blocks("```\nx = 1") == [:code("", "x = 1")]
  expect blocks("```x = 1```") == [:paragraph("```x = 1```")]
  expect spans("```x = 1```") == [:code("x = 1")]
  expect spans("`a` isn`t") == [:code("a"), :plain(" isn`t")]
}

test "a link ends before the sentence's punctuation, and code has no links" {
  expect spans("(see https://a.example/Kiln_(oven)).")
    == [:plain("(see "), :link("https://a.example/Kiln_(oven)"), :plain(").")]
  expect spans("`https://a.example`") == [:code("https://a.example")]
}

test "nothing but backticks is dropped from a paragraph" (picks: List<u8>) {
  pieces: [Str] = ["https://", "é", "`", " ", "(", ")", ".", "\n", "a"]
  paragraph = picks.map(pick => Text(pieces[Int(pick) % pieces.size])).join("")
  shown = spans(paragraph).map(span => match span {
    :plain(text) | :code(text) | :link(text) => copy text
  })

  expect shown.join("").replace("`", "") == paragraph.replace("`", "")
}

// What's left of a text without its backticks and white space.
fn ink(text: Str) -> Text {
  var left = ""
  for c in text.chars {
    if c != '`' and not c.is_space() { left.push_char(c) }
  }

  left
}

test "every word of a post is in its blocks, once and in order" (picks: List<u8>) {
  pieces: [Str] = ["\n```", "\n```", "\n", "\r\n", "```", "`", " ", "\t", "\u{a0}", "a", "é", "."]
  post = picks.map(pick => Text(pieces[Int(pick) % pieces.size])).join("")
  shown = blocks(post).map(block => match block {
    :paragraph(text) => copy text
    :code(label, text) => "{label} {text}"
  })

  expect ink(shown.join(" ")) == ink(post)
}

test "a link can be followed by as many brackets as a post can hold" {
  brackets = ")".repeat(9_980)
  expect spans("https://a.example{brackets}") == [:link("https://a.example"), :plain(brackets)]
}
