// The fields of a question that's being written.
import editing { Draft }
import text_search
import widgets/combobox { MultiSelect, Option }
import ../../src/posts { Wording }
import ../../src/topics { TopicCount }
import ./layout { Field }
import ./prose { notation_hint }

pub view QuestionFields(edit wording: Draft<Wording>) {
  var typed = ""
  live in_use = Server.topics.list()

  <Field label="Question" value={edit @wording.title} required/>
  <div>
    <label>
      "Details"
      <textarea
        value={edit @wording.details}
        placeholder="What have you tried, and what would a good answer settle?"
      ></textarea>
    </label>
    <small class="muted">{notation_hint}</small>
  </div>
  <div class="topics-field">
    <label for="topics">"Topics"</label>
    <MultiSelect
      id="topics"
      placeholder="Up to four"
      allows_custom={true}
      options={offered(@typed.trim(), @in_use else [])}
      chosen={@wording.topics.map(topic => as_option(topic.text()))}
      on.search={@typed = value}
      on.change={
        @wording.topics.clear()
        for option in value { editing.enter(edit @wording.topics.add(), option.value) }
      }
    />
  </div>
}

// Enter picks the first option, so that's what was typed. Otherwise "east" would become "yeast".
fn offered(typed: Str, in_use: [TopicCount]) -> List<Option> {
  matching = in_use.filter(it => it.topic != typed and text_search.contains(it.topic, typed))
  var options = matching.map(it => as_option(it.topic))
  if not typed.is_empty() { options.insert(0, as_option(typed)) }
  options.truncate(20)
  options
}

fn as_option(topic: Str) -> Option { Option { value: topic, label: topic } }
