// Where a chief picks someone to move to a post.
import calls
import fields
import router
import extra/data_table
import widgets/toasts
import ../../src/cover { Candidate }
import ../../src/readiness { PostStatus }
import ./layout { BackLink, Shell }
import ./person_controls { move_or_warn }
import ./route_map { BriefedCount, ReadinessBadge }

data CandidateRow { id: Text, name: Text, email: Text, post: Text, questions: Int, notices: Int }

CandidateRow is fields.Fields

view CoverScreen(id: Text) at "/readiness/{id}" in Shell {
  live found = await Server.cover.for_post(id)
  live rows = @found.candidates.map(person => CandidateRow {
    id: person.id,
    name: person.name,
    email: person.email,
    post: person.post_name else "No post",
    questions: person.questions,
    notices: person.notices,
  })

  // The server's order is its advice, so no column sorts.
  live columns = [
    data_table.column("name", "Name", sortable: false, cell_class: "wrap", also_shows: ["email"]),
    data_table.column("post", "Post now", sortable: false, cell_class: "wrap"),
    data_table.column("questions", "Questions", sortable: false, searchable: false),
    data_table.column("notices", "Notices", sortable: false, searchable: false),
    data_table.actions_column("Choose", width: 130),
  ]
  live table = data_table.table(@rows, row => row.id, @columns)

  <title>"Cover for {@found.post.name}"</title>
  <BackLink href="/readiness">"All posts"</BackLink>
  <hgroup>
    <h1>"Cover for {@found.post.name}"</h1>
    <p>"Spare people come first. The questions and notices are what they'd have here."</p>
  </hgroup>
  <div class="row">
    <ReadinessBadge readiness={@found.post.readiness}/>
    <BriefedCount post={@found.post}/>
  </div>
  <data_table.Search table={@table}/>
  <data_table.Table table={@table} label="Cover" empty="There's nobody else to move here.">
    view cell(row, field) {
      person = @found.candidates.first_where(it => it.id == row.id) else return
      match field {
        "name" => <Identity person={person}/>
        "actions" => <MoveButton person={person} post={@found.post}/>
        else => "{@table.cell_text(row, field)}"
      }
    }
  </data_table.Table>
  <data_table.Footer table={@table}/>
}

view Identity(person: Candidate) {
  <div>
    <span class="name">{person.name}</span>
    " "
    if person.is_spare {
      <span class="badge success">"Spare"</span>
    } else {
      <span class="badge warning">"Not spare"</span>
    }
    if person.is_invited { " " <span class="badge">"Invited"</span> }
    <small class="note">{person.email}</small>
  </div>
}

view MoveButton(person: Candidate, post: PostStatus) {
  live decision = calls.deciding_on(person.posting)

  // This leaves the list, so that a second tap can't land on whoever takes this row's place.
  fn choose() {
    if not await move_or_warn(person.name, @decision.seen, post.id) { return }
    toasts.show("{person.name} is now at {post.name}.", kind: :success)
    router.return_to("/readiness")
  }

  <button aria-label="Move here: {person.name}, {person.email}" on.click={await choose()}>
    "Move here"
  </button>
}
