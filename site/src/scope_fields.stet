// The fields for the posts that a fact applies to, and what's checked of them before it's saved.
import editing { Draft }
import text_search
import unicode
import widgets/combobox { MultiSelect, Option }
import widgets/dialog
import ../../src/facts { FactDetails }
import ../../src/plan { Scope }
import ../../src/posts { Post }

pub view ScopeFields(edit scope: Draft<Scope>, route: [Post]) {
  <div class="card stack">
    <h2>"Who needs it"</h2>
    <label><input type="radio" value="every_post" checked={edit @scope}/>"Every post"</label>
    <label><input type="radio" value="chosen" checked={edit @scope}/>"Only some posts"</label>
    if @scope.chosen.is_on() { <PostsField scope={edit @scope} route={route}/> }
  </div>
}

// This is a view of its own so that `search` goes when the box does, and is always what it shows.
view PostsField(edit scope: Draft<Scope>, route: [Post]) {
  var search = ""
  live options = route.map(post => Option { value: post.id, label: post.details.name })
  live chosen_ids = @scope.chosen.filter_map(id => id.value())

  // A post that another chief has just removed still gets a chip, so that it can be taken off.
  live chosen = @chosen_ids.map(id => {
    @options.first_where(option => option.value == id)
      else Option { value: id, label: "A removed post" }
  })

  // MultiSelect gives a form only what's picked, so the hidden field gives it what's typed, as an
  // `Unpicked`.
  <fieldset name="unpicked">
    <MultiSelect
      aria-label="Choose posts"
      placeholder="Choose posts"
      chosen={@chosen}
      options={@options.filter(option => text_search.contains(option.label, @search))}
      on.search={@search = value}
      on.change={@scope.set(:chosen(value.map(option => option.value)))}
    />
    <input type="hidden" name="unpicked" value={@search}/>
  </fieldset>
}

// What's left typed in the box. A save would leave that post out, so it has to be blank.
pub type Unpicked = Text
  where unicode.trim(it).is_empty(), "Pick a post from the list, or clear this box."

// Pass this `form` before saving, and stop if it returns false. It catches two slips:
// - A post is typed but not picked. A form tests a named field only if a call takes it, so that's
//   what `unpicked` is for. If it doesn't fit, the form shows its message with any others,
//   and never calls this.
// - No post is picked. That's allowed, so the chief is asked.
// allow(unread): the form has tested `unpicked` by now.
pub fn are_posts_as_meant(details: FactDetails, unpicked: Unpicked?) -> Bool {
  if details.scope != :chosen([]) { return true }
  await dialog.confirm(
    "Save this fact for no post?",
    "You haven't picked any, so it won't be on anyone's briefing.",
    accept: "Save for no post",
    decline: "Go back",
  )
}
