// How the words of a post show on its screen.
import random
import test_tabs { BrowserTab, css }
import server/scenarios
import ./account { joined }
import ./main { play }
import ./posts { AnswerText }
import ./scenes { asks, replies }

// Ann's tab, once Bo has posted each of these as an answer.
fn reading(answers: [Str]) -> BrowserTab {
  (ann, bo) = (joined("ann"), joined("bo"))
  id = asks(ann)
  for text in answers { replies(bo, id, AnswerText(text)) }
  ann.open_tab("/questions/{id}")
}

test "a word that directly follows three backticks shows" with scenarios, test_tabs {
  play(() => {
    tab = reading([
      "```\nmake clean\n```Twice.",
      "Run this:\n```git-bisect\n```",
      "```reboot",
      "```sql\nselect 1\n```",
    ])

    // A block of code reads as its label, its button and its text.
    expect List.filled_by(4, i => tab.texts(css("#answer-{i + 1} .prose > *"))) == [
      ["Copy make clean", "Twice."],
      ["Run this:", "Copy git-bisect"],
      ["Copy reboot"],
      ["sql Copy select 1"],
    ]
  })
}

// Numbers its words, as in "w0_ w1_", and puts notation between them.
fn drawn_post(edit rng: random.Rng, word_count: Int) -> Text {
  gaps: [Str] = ["\n```", "\n```", "\n```\n", "\n```\n```", "\n", "\n\n", " ", "`", " https://"]
  List.filled_by(word_count, i => "{gaps[rng.below(gaps.size)]}w{i}_").join("")
}

test "every word of a drawn answer shows on its screen" with scenarios, test_tabs {
  seed = each(0..4)
  play(() => {
    var rng = random.new(u64(seed))
    answers = List.filled_by(10, _ => drawn_post(edit rng, 12))
    tab = reading(answers.map(text => text[..]))
    for number in 1..=10 {
      shown = tab.texts(css("#answer-{number} .prose")).join("")
      for i in 0..12 { expect shown.contains("w{i}_") }
    }
  })
}

test "a link ends with its address, and the rest is plain text" with scenarios, test_tabs {
  cases: [(Str, Str)] = [
    ("“https://example.com/q.”", "https://example.com/q"),
    ("https://example.com/z…", "https://example.com/z"),
    ("https://example.com/a\u{a0}next word", "https://example.com/a"),
    (
      "詳しくはhttps://example.com/kiln、それから温度を確認してください。",
      "https://example.com/kiln",
    ),
    ("[https://example.com/b]", "https://example.com/b"),
    ("https://example.com/Ofen_für_Ton", "https://example.com/Ofen_für_Ton"),
    ("https://example.com/?a[]", "https://example.com/?a[]"),
  ]

  play(() => {
    tab = reading(cases.map(it => it.0))
    for i, (typed, address) in cases {
      link = css("#answer-{i + 1} .prose a")
      expect tab.texts(link) == [address] and tab.attribute(link, "href") == address
      expect tab.texts(css("#answer-{i + 1} .prose")) == [typed.replace("\u{a0}", " ")]
    }
  })
}
