// How the words of a post show on its screen.
import test_tabs { BrowserTab, css }
import server/scenarios
import ./account { joined }
import ./main { play }
import ./posts { AnswerText }
import ./scenes { asks, replies }

// Ann's tab, once Bo has posted each of these as an answer.
fn reading(answers: [Str]) -> BrowserTab {
  (ann, bo) = (joined("ann"), joined("bo"))
  id = asks(ann)
  for text in answers { replies(bo, id, AnswerText(text)) }
  ann.open_tab("/questions/{id}")
}

test "a word that directly follows three backticks shows" with scenarios, test_tabs {
  play(() => {
    tab = reading([
      "```\nmake clean\n```Twice.",
      "Run this:\n```git-bisect\n```",
      "```reboot",
      "```sql\nselect 1\n```",
    ])

    // A block of code reads as its label, its button and its text.
    expect List.filled_by(4, i => tab.texts(css("#answer-{i + 1} .prose > *"))) == [
      ["Copy make clean", "Twice."],
      ["Run this:", "Copy git-bisect"],
      ["Copy reboot"],
      ["sql Copy select 1"],
    ]
  })
}
