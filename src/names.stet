// What a reader sees of a name or a title. Letters that only look alike are still different here.
import unicode
import server/store
import ./state { UserName }

pub data NameIndexes { key: store.Index<Text> }

// The key isn't unique, since older accounts and the settings' admins can share one.
pub NameIndexes is store.Indexes<Text, UserName> {
  fn add_keys(edit self, _id: Text, name: UserName) { @key.add(key(name)) }
}

// Two names are the same if their keys are.
pub fn key(name: Str) -> Text {
  // What's invisible goes first, or it would keep an accent from joining its letter.
  var visible = ""
  for c in name.chars {
    if is_visible(c) { visible.push_char(c) }
  }

  unicode.name_key(visible)
}

pub fn shows_something(text: Str) -> Bool { not key(text).is_empty() }

// Unicode counts these as letters, marks or symbols, but they're drawn as a gap: the empty Braille
// cell, the mark for a missing object, two blank hieroglyphs, Khitan's filler and the null
// notehead.
const blanks: [Char] = ['\u{2800}', '\u{FFFC}', '\u{13441}', '\u{13442}', '\u{16FE4}', '\u{1D159}']

fn is_visible(c: Char) -> Bool {
  not (c.is_space()
    or unicode.is_default_ignorable(c)
    or unicode.category(c) is :control | :format
    or blanks.has(c))
}
