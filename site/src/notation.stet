// The little notation that a post can use: code between backticks, and web addresses.
import unicode

pub type Block = paragraph(Text) | code(language: Text, text: Text)
pub type Span = plain(Text) | code(Text) | link(Text)

const fence = "```"

// What the lines so far belong to. `label` is the word after the opening fence, and may be empty.
type Within = prose | code(label: Text)

// A blank line ends a paragraph. Code that's never closed runs to the end of the post.
pub fn blocks(post: Str) -> List<Block> {
  var found = List<Block>(), lines = List<Text>(), within = Within.prose
  for line in post.lines() {
    match (within, word_after_fence(line)) {
      (:prose, none) if line.is_blank() => end_block(edit found, edit lines, within)
      (_, none) => lines.push(line)
      (:prose, some(label)) => {
        end_block(edit found, edit lines, within)
        within = :code(label)
      }
      (:code(_), some(first_word)) => {
        end_block(edit found, edit lines, within)
        within = :prose
        if not first_word.is_empty() { lines.push(first_word) }
      }
    }
  }

  end_block(edit found, edit lines, within)
  found
}

// Returns the word that follows a fence, which may be empty, or none if the line isn't a fence.
fn word_after_fence(line: Str) -> Text? {
  word = (try line.trim().strip_prefix(fence)).trim()
  if word.has('`') or word.has(' ') { none } else { Text(word) }
}

fn end_block(edit found: List<Block>, edit lines: List<Text>, within: Within) {
  match within {
    :prose if not lines.is_empty() => found.push(:paragraph(lines.join("\n")))
    :code(label) if not lines.is_empty() => found.push(:code(label, lines.join("\n")))
    // With no code to label, the word after the fence is the code.
    :code(label) if not label.is_empty() => found.push(:code("", label))
    else => {}
  }

  lines.clear()
}

pub fn spans(paragraph: Str) -> List<Span> {
  var found = List<Span>(), rest = paragraph
  while rest.cut('`') is (before, some(opened)) and opened.cut('`') is (code, some(after)) {
    add_words(edit found, before)
    if not code.is_empty() { found.push(:code(code)) }
    rest = after
  }

  add_words(edit found, rest)
  found
}

fn add_words(edit found: List<Span>, text: Str) {
  var rest = text
  while rest.find_bytes("https://") is some(start) {
    address = address_at(rest[start..])
    if start > 0 { found.push(:plain(rest[..start])) }
    found.push(:link(address))
    rest = rest[start + address.size..]
  }

  if not rest.is_empty() { found.push(:plain(rest)) }
}

// ASCII's other punctuation can be part of an address. Unicode doesn't count the two spaces that
// have no width as white space.
fn ends_address(c: Char) -> Bool {
  if u32(c) < 128 { return c is ' ' | '\t' | '\n' | '<' | '>' | '"' }
  c.is_space() or c is '\u{200b}' | '\u{feff}' or unicode.category(c).label.starts_with("P")
}

const punctuation = ascii_set(".,;:!?'")

// Leaves out the sentence's own punctuation, but not a bracket that the address opened.
fn address_at(text: Str) -> Str {
  var address = unicode.split_prefix_where(text, c => not ends_address(c)).0
  var stray_round = unopened(address, '(', ')'), stray_square = unopened(address, '[', ']')
  while address.bytes.last() is some(last) {
    if last == ')' and stray_round > 0 {
      stray_round -= 1
    } else if last == ']' and stray_square > 0 {
      stray_square -= 1
    } else if not punctuation.has(last) {
      break
    }

    address = address[..address.size - 1]
  }

  address
}

fn unopened(text: Str, opening: u8, closing: u8) -> Int {
  text.bytes.count(c => c == closing) - text.bytes.count(c => c == opening)
}
