// Who has won the most, and one member's record.
import avatar { Avatar }
import extra/data_table
import ../../src/standings { AnswerLink }
import ./layout { Shell, Stat }

view MembersScreen() at "/members" in Shell {
  live members = await Server.standings.list()
  live columns = [
    data_table.column("name", "Member", cell_class: "wrap"),
    data_table.column("won", "Points won"),
    data_table.column("rewarded_answers", "Rewarded answers"),
    data_table.column("answers", "Answers"),
  ]
  live table = data_table.table(@members, member => member.id, @columns, default_sort: "-won")

  <title>"Members"</title>
  <header>
    <hgroup><h1>"Members"</h1><p>"Whose answers have helped the most."</p></hgroup>
    <data_table.Search table={@table}/>
  </header>
  <data_table.Table table={@table} label="Members">
    view cell(member, field) {
      match field {
        "name" => <a class="row name" href="/members/{member.id}">
          <Avatar name={member.name}/><span class="full-name">{member.name}</span>
        </a>
        else => "{@table.cell_text(member, field)}"
      }
    }
  </data_table.Table>
  <data_table.Footer table={@table}/>
}

view ProfileScreen(id: Text) at "/members/{id}" in Shell {
  live profile = await Server.standings.profile(id)
  live standing = @profile.standing

  <title>{@standing.name}</title>
  <h1>{@standing.name}</h1>
  <dl class="stats">
    <Stat label="Points won" value={@standing.won}/>
    <Stat label="Rewarded answers" value={@standing.rewarded_answers}/>
    <Stat label="Answers" value={@standing.answers}/>
    <Stat label="Questions" value={@profile.questions.size}/>
  </dl>
  <div class="columns">
    <section>
      <h2>"Answered"</h2>
      <AnswerLinks answers={@profile.answers}/>
    </section>
    <section>
      <h2>"Asked"</h2>
      if @profile.questions.is_empty() { <p class="muted">"No questions yet."</p> }
      <ul class="tally asked">
        for question in @profile.questions key question.id {
          <li><a href="/questions/{question.id}">{question.title}</a></li>
        }
      </ul>
    </section>
  </div>
}

view AnswerLinks(answers: [AnswerLink]) {
  if answers.is_empty() { <p class="muted">"No answers yet."</p> }
  <ul class="tally answered">
    for answer in answers key (answer.question.id, answer.number) {
      <li>
        <a href="/questions/{answer.question.id}#answer-{answer.number}">{answer.question.title}</a>
        " "
        if answer.won > 0 { <span class="points">"Won {answer.won.with_commas()}"</span> }
      </li>
    }
  </ul>
}
