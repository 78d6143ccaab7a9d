// Tells a chief, as they type, what saving a fact would reopen.
import calls
import ../../src/facts { FactDetails }
import ../../src/impact { Impact }

const most_names = 6

pub view ImpactNote(id: Text?, details: FactDetails) {
  var settled = details
  live latest = Server.impact.of_saving(id, @settled)
  live kept = calls.keep_previous(@latest)
  live is_behind = @latest is none or @settled != details

  // The server is asked at each pause in the typing, and not at each key.
  task settle {
    restart on details

    await sleep(300ms)
    @settled = details
  }

  <div class="impact" role="status">
    <h2 class="eyebrow">"If you save this"</h2>
    if @is_behind { <p class="note">"Working out whom it affects…"</p> }

    // An answer about earlier words is hidden, but keeps its room, so that Save stays put.
    <div class.is-behind={@is_behind}>
      if @kept.value is some(effect) { <Consequences effect={effect}/> }
    </div>
  </div>
}

view Consequences(effect: Impact) {
  live waiting = effect.no_longer_ready.filter(name => not effect.left_without_facts.has(name))

  if effect.asked.is_empty() {
    <p>"Nobody gets an extra question."</p>
  } else {
    <p>
      <b>{effect.asked.size.with_noun("marshal", "marshals")}</b>
      " will have to answer it: {shorten(effect.asked)}."
    </p>
  }
  if not effect.notified.is_empty() {
    <p>
      <b>{effect.notified.size.with_noun("marshal", "marshals")}</b>
      " will have to confirm the change: {shorten(effect.notified)}."
    </p>
  }
  if not @waiting.is_empty() {
    <p class="warning">
      <b>{@waiting.size.with_noun("post", "posts")}</b>
      " won't be ready until then: {shorten(@waiting)}."
    </p>
  }
  if not effect.left_without_facts.is_empty() {
    <p class="warning">
      <b>{effect.left_without_facts.size.with_noun("post", "posts")}</b>
      " will have no facts, and so won't be ready: {shorten(effect.left_without_facts)}."
    </p>
  }
}

fn shorten(names: [Text]) -> Text {
  if names.size <= most_names { return names.join(", ") }
  "{names[..most_names].join(", ")} and {names.size - most_names} more"
}

expect shorten(["a", "b", "c", "d", "e", "f"]) == "a, b, c, d, e, f"
expect shorten(["a", "b", "c", "d", "e", "f", "g", "h"]) == "a, b, c, d, e, f and 2 more"
