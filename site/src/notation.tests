import unicode

test "blank lines part paragraphs, but not code" {
  expect blocks("One\ntwo\n\n\nThree\n```sql\na\n\n  b\n```\nFour") == [
    :paragraph("One\ntwo"),
    :paragraph("Three"),
    :code("sql", "a\n\n  b"),
    :paragraph("Four"),
  ]
  expect blocks(" \n").is_empty()
}

test "a careless fence or backtick loses no words" {
  expect blocks("```\nx = 1") == [:code("", "x = 1")]
  expect blocks("```x = 1```") == [:paragraph("```x = 1```")]
  expect spans("```x = 1```") == [:code("x = 1")]
  expect spans("`a` isn`t") == [:code("a"), :plain(" isn`t")]
}

test "a link ends before the sentence's punctuation, and code has no links" {
  expect spans("(see https://a.example/Kiln_(oven)).")
    == [:plain("(see "), :link("https://a.example/Kiln_(oven)"), :plain(").")]
  expect spans("`https://a.example`") == [:code("https://a.example")]
}

test "nothing but backticks is dropped from a paragraph" (picks: List<u8>) {
  pieces: [Str] = ["https://", "é", "`", " ", "(", ")", ".", "\n", "a"]
  paragraph = picks.map(pick => Text(pieces[Int(pick) % pieces.size])).join("")
  shown = spans(paragraph).map(span => match span {
    :plain(text) | :code(text) | :link(text) => copy text
  })

  expect shown.join("").replace("`", "") == paragraph.replace("`", "")
}

// What's left of a text without its backticks and white space.
fn ink(text: Str) -> Text {
  var left = ""
  for c in text.chars {
    if c != '`' and not c.is_space() { left.push_char(c) }
  }

  left
}

test "every word of a post is in its blocks, once and in order" (picks: List<u8>) {
  pieces: [Str] = ["\n```", "\n```", "\n", "\r\n", "```", "`", " ", "\t", "\u{a0}", "a", "é", "."]
  post = picks.map(pick => Text(pieces[Int(pick) % pieces.size])).join("")
  shown = blocks(post).map(block => match block {
    :paragraph(text) => copy text
    :code(label, text) => "{label} {text}"
  })

  expect ink(shown.join(" ")) == ink(post)
}

test "a link can be followed by as many brackets as a post can hold" {
  brackets = ")".repeat(9_980)
  expect spans("https://a.example{brackets}") == [:link("https://a.example"), :plain(brackets)]
}

fn links(paragraph: Str) -> List<Text> {
  spans(paragraph).filter_map(span => if span is :link(address) { copy address } else { none })
}

// The characters beyond ASCII in one of Unicode's classes.
fn members_of(class: Str) -> List<Char> {
  ranges = unicode.category_ranges(class) else panic("no such class")
  var found = List<Char>()
  for range in ranges.chunks(2) {
    for code in max(range[0], 128)..=range[1] { found.push(Char(code)) }
  }

  found
}

test "beyond ASCII, every space and punctuation mark ends a link, and no letter, mark or digit does" {
  for c in members_of("Z") + members_of("P") + ['\u{85}', '\u{200b}', '\u{feff}'] {
    expect spans("https://a.example/x{c}y") == [:link("https://a.example/x"), :plain("{c}y")]
  }

  // Persian and Sinhala spell some words with a joiner or a non-joiner.
  for c in members_of("L") + members_of("M") + members_of("N") + ['\u{200c}', '\u{200d}'] {
    expect links("https://a.example/{c}") == ["https://a.example/{c}"]
  }
}

test "an address is linked whole and alone, whatever brackets and quotes are put around it" (
  parts: List<u8>,
  wrappers: List<u8>,
) {
  pieces: [Str] = ["a", "ü", "窯", "(b)", "[]", "[(c)]", ".d", "/"]
  address = "https://a.example/" + parts.map(pick => Text(pieces[Int(pick) % pieces.size])).join("")
  pairs: [(Str, Str)] = [
    ("(", ")"), ("[", "]"), ("“", "”"), ("「", "」"), ("'", "'"), ("", "."), ("", "…"), ("", "!"),
  ]
  var sentence = copy address
  for pick in wrappers {
    (before, after) = pairs[Int(pick) % pairs.size]
    sentence = "{before}{sentence}{after}"
  }

  expect links("See {sentence} for more.") == [address]
}
