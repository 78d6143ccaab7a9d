// The screens where a chief writes a fact, and revises one. Each has its own <form>, since Stet
// wants a form's draft and its Autosave in the same view. One form for both would need a draft of
// an optional, and the half-written facts on chiefs' devices are stored by their draft's type.
import drafts
import editing { Draft }
import router
import widgets/toasts
import ../../src/facts { FactDetails }
import ../../src/posts { Post }
import ./impact_note { ImpactNote }
import ./layout { Shell }
import ./scope_fields { ScopeFields, are_posts_as_meant }
import ./wording_fields { WordingFields }

view NewFactScreen() at "/facts/new" in Shell {
  live route = await Server.posts.list()
  var draft = Draft<FactDetails>.blank().preset((edit blank) => {
    blank.scope.set(:every_post)
    _ = blank.wording.wrong_answers.add()
  })

  <title>"Write a fact"</title>
  <h1>"Write a fact"</h1>
  <form
    class="with-aside"
    edits={edit @draft}
    key={1}
    on.submit={
      if not await are_posts_as_meant(form) { return }
      _ = await Server.facts.add(form)
      form.reset()
      toasts.show("The fact has been added.", kind: :success)
      router.push("/facts")
    }
  >
    <WordingFields wording={edit @draft.wording}/>
    <aside>
      <PostsAndPreview id={none} draft={edit @draft} route={@route}/>
      <drafts.Autosave name="new fact"/>
      <SaveOrCancel label="Add fact" back_to="/facts"/>
    </aside>
  </form>
}

view ReviseFactScreen(id: Text) at "/facts/{id}/edit" in Shell {
  live fact = await Server.facts.one(id)
  live route = await Server.posts.list()
  var draft = Draft.of(@fact.details)

  <title>"Revise a fact"</title>
  <h1>"Revise a fact"</h1>
  <form
    class="with-aside"
    edits={edit @draft}
    key={id}
    on.submit={
      // allow(unchecked-edit): this only looks at the draft, and the next call saves it.
      if not await are_posts_as_meant(form) { return }
      await Server.facts.revise(id, form)
      router.push("/facts/{id}")
    }
  >
    <WordingFields wording={edit @draft.wording}/>
    <aside>
      <PostsAndPreview id={id} draft={edit @draft} route={@route}/>
      <drafts.Autosave name="revision"/>
      <SaveOrCancel label="Save" back_to="/facts/{id}"/>
    </aside>
  </form>
}

// `id` is none for a new fact.
view PostsAndPreview(id: Text?, edit draft: Draft<FactDetails>, route: [Post]) {
  <ScopeFields scope={edit @draft.scope} route={route}/>
  if @draft.value() is some(details) { <ImpactNote id={id} details={details}/> }
}

view SaveOrCancel(label: Str, back_to: Href) {
  <button class="primary">{label}</button>
  <button
    type="button"
    on.click={
      form.reset()
      router.push(back_to)
    }
  >
    "Cancel"
  </button>
}
