// A marshal's briefing on one plain page, to print for a post that has no signal.
import locale
import ../../src/card { Entry }
import ./layout { BackLink, Layout }

// This is outside the shell, so that there are no menus to print.
view CardScreen() at "/card" in Layout {
  live mine = await Server.card.mine()

  task live { await Server.follow_changes() }

  <title>"Pocket card"</title>
  <main class="pocket-card">
    <BackLink href="/briefing">"Your briefing"</BackLink>
    if @mine.post is some(post) {
      if @mine.has_notice {
        <p class="to-confirm" role="status">"You have a notice to confirm on your briefing."</p>
      }
      <header>
        <p class="holder">{@mine.name}</p>
        <h1>{post.name}</h1>
        if not post.landmark.is_blank() { <p>{post.landmark}</p> }
        <p class="as-of">
          "As of {locale.date_time(@mine.as_of)}. Check your briefing before you set off."
        </p>
      </header>
      for entry in @mine.entries { <CardEntry entry={entry}/> }
      if @mine.entries.is_empty() { <p>"There's nothing to read yet."</p> }
    } else {
      <h1>"You have no post yet"</h1>
      <p>"Your card will appear here as soon as the chief marshal gives you one."</p>
    }
  </main>
}

view CardEntry(entry: Entry) {
  <article>
    <h2>{entry.heading}</h2>
    <p class="fact-text">{entry.text}</p>
    <div class="reminder">
      <p>{entry.question}</p>
      if entry.answer is some(answer) {
        <p><b>{answer}</b></p>
      } else {
        <p><i>"Pass this question on your briefing to have its answer on your card."</i></p>
      }
    </div>
  </article>
}
