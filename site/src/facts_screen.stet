// A chief's table of all the facts.
import fields
import icons { Icon }
import extra/data_table { DataTable }
import ../../src/posts { Post }
import ../../src/results { FactSummary }
import ./layout { Empty, Shell }
import ./scope_text { describe_scope }

data FactRow {
  id: Text,
  heading: Text,
  text: Text,
  applies_to: Text,
  passed: Text,
  wrong_tries: Int,
  version: Int,
  is_withdrawn: Bool,
}

FactRow is fields.Fields

fn row_for(summary: FactSummary, route: [Post]) -> FactRow {
  fact = summary.fact
  FactRow {
    id: fact.id,
    heading: fact.details.wording.heading,
    text: fact.details.wording.text,
    applies_to: if fact.is_withdrawn {
      "Withdrawn"
    } else {
      describe_scope(fact.details.scope, route)
    },
    passed: "{summary.passed_by} of {summary.needed_by}",
    wrong_tries: summary.wrong_tries,
    version: fact.version,
    is_withdrawn: fact.is_withdrawn,
  }
}

view FactsScreen() at "/facts" in Shell {
  live summaries = await Server.results.summaries()
  live route = await Server.posts.list()
  live rows = @summaries.map(summary => row_for(summary, @route)).sorted_by(row => row.is_withdrawn)
  live columns = [
    data_table.column("heading", "Fact", cell_class: "wrap", also_shows: ["text"]),
    data_table.column("applies_to", "Applies to", cell_class: "wrap"),
    data_table.column("passed", "Passed by", numeric: true),
    data_table.column("wrong_tries", "Wrong tries"),
    data_table.column("version", "Version"),
  ]
  live table = data_table.table(@rows, row => row.id, @columns)

  <title>"Facts"</title>
  <header>
    <hgroup>
      <h1>"Facts"</h1><p>"What marshals have to know, each with a question to check it."</p>
    </hgroup>
    <a class="button primary" href="/facts/new"><Icon name={icons.plus}/>"Write a fact"</a>
  </header>
  if @rows.is_empty() {
    <Empty title="No facts yet">
      <p>"Start with what every marshal needs, such as whom to call in an emergency."</p>
    </Empty>
  } else {
    <DataTable table={@table} label="Facts">
      view cell(row, field) {
        match field {
          "heading" => <div>
            <a class="row-link" href="/facts/{row.id}">{row.heading}</a>
            <small class="note">{row.text}</small>
          </div>
          "applies_to" => <span class.badge={row.is_withdrawn}>{row.applies_to}</span>
          else => "{@table.cell_text(row, field)}"
        }
      }
    </DataTable>
  }
}
