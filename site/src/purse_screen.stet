// A member's own points.
import locale
import extra/data_table
import ../../src/ledger { Reason }
import ../../src/purse { Line, OpenPledge }
import ./layout { Shell, Stat }

view PurseScreen() at "/purse" in Shell {
  live statement = await Server.purse.statement()
  live pledges = await Server.purse.open_pledges()

  <title>"Your points"</title>
  <h1>"Your points"</h1>
  <dl class="stats">
    <Stat label="In your purse" value={@statement.purse}/>
    <Stat label="Pledged, undecided" value={@statement.undecided}/>
    <Stat label="Won by your answers" value={@statement.won}/>
    <Stat label="Given to answers" value={@statement.given}/>
  </dl>
  <section>
    <h2>"Yours to award"</h2>
    if @pledges.is_empty() {
      <p class="muted">
        "You have no undecided pledges. " <a href="/">"Find a question to back."</a>
      </p>
    } else {
      <OpenPledges pledges={@pledges}/>
    }
  </section>
  <section>
    <h2>"Statement"</h2>
    <StatementTable lines={@statement.lines}/>
  </section>
}

pub view OpenPledges(pledges: [OpenPledge]) {
  <ul class="tally open-pledges">
    for pledge in pledges key pledge.question.id {
      choices = pledge.answers_to_choose_from
      <li>
        <div>
          <a href="/questions/{pledge.question.id}">{pledge.question.title}</a>
          <p>
            <small>
              if choices == 0 {
                "Waiting for an answer"
              } else {
                <b>"{choices.with_noun("answer", "answers")} to judge"</b>
              }
              " · can close from {locale.moment_date(pledge.closes_from, :month_and_day)}"
            </small>
          </p>
        </div>
        <span class="points">{pledge.points.with_commas()}</span>
      </li>
    }
  </ul>
}

table describe(reason: Reason) -> Str {
  :joined   => "Starting purse"
  :pledged  => "Pledge"
  :awarded  => "Award from a backer"
  :shared   => "Share at closing"
  :returned => "Pledge returned"
}

view StatementTable(lines: [Line]) {
  live columns = [
    data_table.column("reason", "What"),
    data_table.column("title", "Question", cell_class: "wrap"),
    data_table.column("at", "When"),
    data_table.column("points", "Points"),
    data_table.column("balance", "Purse", sortable: false),
  ]
  live table = data_table.table(lines.reversed(), line => "{line.number}", @columns)

  <data_table.Table table={@table} label="Statement">
    view cell(line, field) {
      match field {
        "reason" => "{describe(line.reason)}"
        "title" => if line.question_id is some(id) { <a href="/questions/{id}">{line.title}</a> }
        "at" => "{locale.moment_date(line.at)}"
        "points" if line.points > 0 => <b class="success">"+{line.points.with_commas()}"</b>
        else => "{@table.cell_text(line, field)}"
      }
    }
  </data_table.Table>
  <data_table.Footer table={@table}/>
}
