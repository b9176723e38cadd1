// The planners' list of every permission and closure that isn't over yet.
import extra/data_table { DataTable, FilterOption }
import ../../share/answer { Choice }
import ../../share/grid
import ../../src/reports { ListedAnswer }
import ./days
import ./layout { Shell }
import ./parts { ChoiceBadge }

view AnswersScreen() at "/answers" in Shell {
  live answers = await Server.reports.current_answers()
  live choices = Choice.all.map(choice => FilterOption { value: choice.name, label: choice.label })
  live columns = [
    data_table.column("owner_name", "Owner", filter: true),
    data_table.column("choice", "Answer", filter: true, options: @choices),
    data_table.column("first_day", "Days"),
    data_table.column("squares", "Squares", sortable: false, cell_class: "note", searchable: false),
    data_table.column("note", "Note", sortable: false, cell_class: "note"),
  ]
  live table = data_table.table(@answers, answer => answer.id, @columns, default_sort: "first_day")

  <title>"Answers"</title>
  <header>
    <hgroup>
      <h1>"Answers"</h1>
      <p>"What the owners have said about the days ahead. Where two overlap, the closure wins."</p>
    </hgroup>
  </header>
  <DataTable table={@table} label="Answers" empty="Nobody has answered for the days ahead.">
    view cell(answer, field) {
      match field {
        "choice" => <ChoiceBadge choice={answer.choice}/>
        "first_day" => "{days.span(answer.first_day, answer.last_day)}"
        "squares" => <SquaresCell answer={answer}/>
        else => "{@table.cell_text(answer, field)}"
      }
    }
  </DataTable>
}

view SquaresCell(answer: ListedAnswer) {
  if not answer.squares.is_empty() {
    <span tabindex="0" data-tip={answer.squares.map(grid.name).join(" ")}>
      {grid.names(answer.squares)}
    </span>
  }
  if not answer.lapsed.is_empty() {
    <p><small class="warning">"No longer counts for {grid.all_names(answer.lapsed)}."</small></p>
  }
}
