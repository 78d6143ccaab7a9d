// The screens where a chief writes a fact, and revises one.
import drafts
import editing { Draft }
import router
import unicode
import widgets/dialog
import widgets/toasts
import ../../src/facts { FactDetails }
import ./fact_fields { ScopeFields, WordingFields }
import ./impact_note { ImpactNote }
import ./layout { Shell }
import ../../src/posts

view NewFactScreen() at "/facts/new" in Shell {
  live route = await Server.posts.list()
  var draft = Draft<FactDetails>.blank().preset((edit blank) => {
    blank.scope.set(:every_post)
    _ = blank.wording.wrong_answers.add()
  })

  <title>"Write a fact"</title>
  <h1>"Write a fact"</h1>
  <form
    class="with-aside"
    edits={edit @draft}
    key={1}
    on.submit={
      if not await confirm_posts(form) { return }
      _ = await Server.facts.add(form)
      form.reset()
      toasts.show("The fact has been added.", kind: :success)
      router.push("/facts")
    }
  >
    <WordingFields wording={edit @draft.wording}/>
    <aside>
      <ScopeFields scope={edit @draft.scope} route={@route}/>
      if @draft.value() is some(details) { <ImpactNote id={none} details={details}/> }
      <drafts.Autosave name="new fact"/>
      <button class="primary">"Add fact"</button>
      <button
        type="button"
        on.click={
          form.reset()
          router.push("/facts")
        }
      >
        "Cancel"
      </button>
    </aside>
  </form>
}

view ReviseFactScreen(id: Text) at "/facts/{id}/edit" in Shell {
  live fact = await Server.facts.one(id)
  live route = await Server.posts.list()
  var draft = Draft.of(@fact.details)

  <title>"Revise a fact"</title>
  <h1>"Revise a fact"</h1>
  <form
    class="with-aside"
    edits={edit @draft}
    key={id}
    on.submit={
      // allow(unchecked-edit): this only looks at the draft, and the next call saves it.
      if not await confirm_posts(form) { return }
      await Server.facts.revise(id, form)
      router.push("/facts/{id}")
    }
  >
    <WordingFields wording={edit @draft.wording}/>
    <aside>
      <ScopeFields scope={edit @draft.scope} route={@route}/>
      if @draft.value() is some(details) { <ImpactNote id={id} details={details}/> }
      <drafts.Autosave name="revision"/>
      <button class="primary">"Save"</button>
      <button
        type="button"
        on.click={
          form.reset()
          router.push("/facts/{id}")
        }
      >
        "Cancel"
      </button>
    </aside>
  </form>
}

// What's left typed in the box of posts. The form isn't sent unless it fits this type.
type Unpicked = Text
  where unicode.trim(it).is_empty(), "Pick a post from the list, or clear this box."

// A fact may be for no post, but that's easy to do by mistake. Returns false if the chief declines.
// allow(unread): the form tests `unpicked` as it reads it.
fn confirm_posts(details: FactDetails, unpicked: Unpicked?) -> Bool {
  if details.scope != :chosen([]) { return true }
  await dialog.confirm(
    "Save this fact for no post?",
    "You haven't picked any, so it won't be on anyone's briefing.",
    accept: "Save for no post",
    decline: "Go back",
  )
}
