// The text of a post.
import extra/code_view
import ./notation

pub const notation_hint =
  "Put code in `backticks`, or between lines of ```. An https address becomes a link."

pub view Prose(text: Str) {
  <div class="prose">
    for i, block in notation.blocks(text) key i {
      match block {
        :paragraph(words) => <p><Words text={words}/></p>
        :code(language, code) => <code_view.Code
          text={code}
          language={language}
          line_numbers={false}
        />
      }
    }
  </div>
}

pub view Words(text: Str) {
  for i, span in notation.spans(text) key i {
    match span {
      :plain(words) => "{words}"
      :code(code) => <code>{code}</code>
      :link(address) => <a href={safe_href(address)} rel="nofollow noreferrer ugc">{address}</a>
    }
  }
}
