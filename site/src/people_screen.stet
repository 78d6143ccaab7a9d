// A chief's table of everyone who has an account, and where they stand.
import avatar { Avatar }
import fields
import icons { Icon }
import extra/data_table { DataTable }
import ../../src/people { Person }
import ../../src/posts
import ./layout { Shell }
import ./person_controls { AccountActions, InviteDialog, PostPicker, post_name }
import ./standing { NoticesBadge, ProgressBar }

data PersonRow { id: Text, name: Text, email: Text, post: Text, standing: Text }

PersonRow is fields.Fields

fn describe_standing(person: Person) -> Text {
  if person.progress.is_briefed { return "Briefed" }
  if person.progress.passed < person.progress.total { return "Questions open" }
  if person.progress.notices > 0 { "Notices to confirm" } else { "Nothing to answer" }
}

view PeopleScreen() at "/people" in Shell {
  live everyone = await Server.people.list()
  live route = await Server.posts.list()
  live rows = @everyone.map(person => PersonRow {
    id: person.id,
    name: person.name,
    email: person.email,
    post: post_name(person.posting, @route),
    standing: describe_standing(person),
  })

  live columns = [
    data_table.column("name", "Name", also_shows: ["email"]),
    data_table.column("post", "Post", filter: true),
    data_table.column("standing", "Briefing", filter: true, width: 240),
    data_table.actions_column("Account"),
  ]
  live table = data_table.table(@rows, row => row.id, @columns, default_sort: "name")
  var is_inviting = false

  <title>"Marshals"</title>
  <header>
    <hgroup>
      <h1>"Marshals"</h1>
      <p>"Move anyone at any time. They confirm the move, and only answer what's new to them."</p>
    </hgroup>
    <button class="primary" on.click={@is_inviting = true}>
      <Icon name={icons.user_plus}/>"Invite someone"
    </button>
  </header>
  <DataTable table={@table} label="Marshals">
    view cell(row, field) {
      person = @everyone.first_where(it => it.id == row.id) else return
      match field {
        "name" => <Identity person={person}/>
        "post" => <PostPicker name={person.name} posting={person.posting} route={@route}/>
        "standing" => <div>
          if person.progress.total > 0 {
            <ProgressBar progress={person.progress}/>
          } else {
            <span class="note">"Nothing to answer"</span>
          }
          <NoticesBadge progress={person.progress}/>
        </div>
        else => if person.may_change { <AccountActions person={person}/> }
      }
    }
  </DataTable>
  if @is_inviting { <InviteDialog on.close={@is_inviting = false}/> }
}

view Identity(person: Person) {
  <div class="person">
    <Avatar name={person.name}/>
    <div>
      <a class="name" href="/people/{person.id}">{person.name}</a>
      if person.role is :chief { " " <span class="badge primary">"Chief"</span> }
      if person.is_invited { " " <span class="badge">"Invited"</span> }
      if person.is_disabled { " " <span class="badge danger">"Disabled"</span> }
      <small class="note">{person.email}</small>
    </div>
  </div>
}
