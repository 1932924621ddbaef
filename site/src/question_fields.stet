// The fields of a question that's being written.
import editing { Draft }
import text_search
import widgets/combobox { MultiSelect, Option }
import ../../src/posts { Wording }
import ../../src/topics
import ./layout { Field }
import ./prose { notation_hint }

pub view QuestionFields(edit wording: Draft<Wording>) {
  var typed = ""
  live in_use = Server.topics.list()
  live offered = (@in_use else []).filter(it => text_search.contains(it.topic, @typed))

  <Field label="Question" value={edit @wording.title} required/>
  <div>
    <label>
      "Details"
      <textarea
        value={edit @wording.details}
        placeholder="What have you tried, and what would a good answer settle?"
      ></textarea>
    </label>
    <small class="muted">{notation_hint}</small>
  </div>
  <div class="topics-field">
    <label for="topics">"Topics"</label>
    <MultiSelect
      id="topics"
      placeholder="Up to four"
      allows_custom={true}
      options={@offered[..min(@offered.size, 20)].map(it => as_option(it.topic))}
      chosen={@wording.topics.map(topic => as_option(topic.text()))}
      on.search={@typed = value}
      on.change={
        @wording.topics.clear()
        for option in value { editing.enter(edit @wording.topics.add(), option.value) }
      }
    />
  </div>
}

fn as_option(topic: Str) -> Option { Option { value: topic, label: topic } }
