// Plays generated changes of plan and answers against the server, and compares every briefing, the
// board, the cover lists and the warnings with a plain model. The model has no versions, but
// crosses out passes at a revision.
import calls { Seen }
import server/scenarios { TestClient, kill, start }
import ./briefing
import ./cover
import ./facts
import ./helpers {
  add_fact, add_post, change_fact, change_post, invited, is_briefed, move_marshal, notices_of,
  reword, set_needed, signed_in, still_open, try_move, withdraw,
}
import ./impact
import ./main { play }
import ./notices { Notice }
import ./readiness { Readiness }

// There are two posts and two facts, and this picks one of either.
type Which = Int where 0 <= it <= 1

// Two marshals begin at the first post, and the third has never had one.
type Who = Int where 0 <= it <= 2

const names: List<Text> = ["ann", "bo", "cy"]

type Needed = Int where 1 <= it <= 3

// `place` is what a marshal makes of what's typed.
table Landmark | typed: Str     | place: Str {
  north        | "North bank"   | "North bank"
  padded       | " North bank " | "North bank"
  south        | "South bank"   | "South bank"
  east         | "East bank"    | "East bank"
}

type Step =
  | answer(marshal: Who, fact: Which, is_right: Bool)
  | answer_all(marshal: Who)
  | confirm(marshal: Who, is_last: Bool)
  | reword(fact: Which)
  | rescope(fact: Which, only_post: Which?)
  | withdraw(fact: Which, is_withdrawn: Bool)
  | set_landmark(post: Which, landmark: Landmark)
  | set_needed(post: Which, needed: Needed)
  | move(marshal: Who, post: Which?)
  | restart

data ModelFact {
  id: Text,
  heading: Text,
  text: Text,
  only_post: Which? = none,
  is_withdrawn: Bool = false,
}

// What a marshal has to confirm at a post.
type Change = moved | place(from: Text) | gone(fact: Which, text: Text) | back(fact: Which)

fn Change.is_about(self, which: Which) -> Bool {
  self is :gone(fact, _) | :back(fact) and fact == which
}

// `shown` has the version of each fact on the marshal's screen, and `stale` those revised since.
data ModelMarshal {
  client: TestClient,
  id: Text,
  post: Which?,
  has_had_post: Bool,
  knows: List<Bool> = [false, false],
  shown: List<Int> = [1, 1],
  stale: List<Bool> = [false, false],
  last_passed: List<Text?> = [none, none],
  // They've passed words that were new to them since they last confirmed that the fact had gone.
  has_learned_since: List<Bool> = [false, false],
  to_confirm: List<List<Change>> = [[], []],  // by post
  confirmed: List<(Which, Change)> = [],      // each with its post, oldest first
}

// What they last confirmed about a fact, at any post or at just one, was that it had gone.
fn ModelMarshal.thinks_gone(self, which: Which, only_at: Which? = none) -> Bool {
  last = @confirmed.last_where(((post, change)) => {
    change.is_about(which) and (only_at is none or only_at == post)
  })

  last is some((_, :gone(..)))
}

data Model {
  chief: TestClient,
  posts: List<Text>,
  landmarks: List<Landmark> = [:north, :north],
  needed: List<Int> = [1, 1],
  facts: List<ModelFact>,
  marshals: List<ModelMarshal>,
}

fn Model.new() -> Model {
  chief = signed_in("chief")
  post_ids = ["Start", "Finish"].map(name => add_post(chief, name, Landmark.north.typed))
  marshals = names.map(name => {
    (client, id) = invited(name)
    post: Which? = if name == "cy" { none } else { 0 }
    move_marshal(chief, id, post.map(which => post_ids[which]))
    ModelMarshal { client, id, post, has_had_post: post is not none }
  })

  written = ["Water", "Dogs"].map(heading => ModelFact {
    id: add_fact(chief, heading),
    heading,
    text: "All about {heading}.",
  })

  Model { chief, posts: post_ids, facts: written, marshals }
}

fn ModelFact.is_for(self, post: Which) -> Bool {
  not @is_withdrawn and (@only_post is none or @only_post == post)
}

fn needs(marshal: ModelMarshal, fact: ModelFact) -> Bool {
  marshal.post is some(post) and fact.is_for(post)
}

fn Model.answer(edit self, who: Who, which: Which, is_right: Bool) {
  edit marshal = @marshals[who]
  choice = if is_right { "Right" } else { "Wrong" }
  reply =
    marshal.client.post_call(Server.briefing.answer(@facts[which].id, marshal.shown[which], choice))
  counts = needs(marshal, @facts[which]) and not marshal.stale[which]
  expect if counts { reply.status() == 200 } else { 400 <= reply.status() < 500 }
  if counts and is_right {
    if not marshal.knows[which] { marshal.has_learned_since[which] = true }
    marshal.knows[which] = true
    marshal.last_passed[which] = @facts[which].text
  }
}

// The marshal refreshes their screen, and gets everything right.
fn Model.answer_all(edit self, who: Who) {
  for which in 0..=1 {
    @marshals[who].shown[which] = @chief.send(Server.facts.one(@facts[which].id)).version
    @marshals[who].stale[which] = false
    @answer(who, which, is_right: true)
  }
}

// A marshal's notices at a post, and then one for each fact there that they think has gone, in the
// order in which they came to think so.
fn Model.waiting(self, marshal: ModelMarshal, post: Which) -> List<Change> {
  var missed: List<Which> = []
  for (_, change) in marshal.confirmed {
    if change is :gone(which, _) and not missed.has(which) { missed.push(which) }
    if change is :back(which) { missed.retain(other => other != which) }
  }

  changes = marshal.to_confirm[post]
  changes
    + missed
      .filter(which => @facts[which].is_for(post) and not changes.has(:back(which)))
      .map(which => Change.back(which))
}

// The marshal confirms their first notice or their last, if they have any.
fn Model.confirm(edit self, who: Who, is_last: Bool) {
  post = @marshals[who].post else return
  changes = @waiting(@marshals[who], post)
  if changes.is_empty() { return }
  at = if is_last { changes.size - 1 } else { 0 }
  edit marshal = @marshals[who]
  marshal.client.send(Server.notices.confirm(Seen.of(notices_of(marshal.client)[at])))
  marshal.to_confirm[post].retain(change => change != changes[at])
  marshal.confirmed.push((post, changes[at]))
  if changes[at] is :gone(which, _) { marshal.has_learned_since[which] = false }
}

// Returns the names of those who get a notice.
fn Model.replace_fact(edit self, which: Which, take fact: ModelFact) -> ignorable List<Text> {
  before = copy self
  @facts[which] = fact
  for post in 0..=1 {
    is_coming = @facts[which].is_for(post)
    if is_coming == before.facts[which].is_for(post) { continue }
    for who, marshal in before.marshals {
      is_undone = before.waiting(marshal, post).any(change => change.is_about(which))
      next: Change? = if marshal.post != post {
        none
      } else if is_coming {
        if not is_undone and marshal.thinks_gone(which, only_at: post) {
          :back(which)
        } else {
          none
        }
      } else if not is_undone or marshal.has_learned_since[which] {
        marshal.last_passed[which].map(text => Change.gone(which, text))
      } else {
        none
      }

      // A notice that replaces another takes its place in the list.
      edit changes = @marshals[who].to_confirm[post]
      at = changes.find_where(change => change.is_about(which)) else changes.size
      changes.retain(change => not change.is_about(which))
      if next is some(change) { changes.insert(at, change) }
    }
  }

  var notified: List<Text> = []
  for who, marshal in @marshals {
    post = marshal.post else continue
    had = before.waiting(before.marshals[who], post)
    if @waiting(marshal, post).any(change => not had.has(change)) { notified.push(names[who]) }
  }

  notified
}

// The editor's preview has to name those who then get a notice.
fn Model.rescope(edit self, which: Which, only_post: Which?) {
  id = @facts[which].id
  var details = @chief.send(Server.facts.one(id)).details
  details.scope = if only_post is some(post) { :chosen([@posts[post]]) } else { :every_post }
  preview = @chief.send(Server.impact.of_saving(id, details))
  change_fact(@chief, id, fact => { fact.scope = details.scope })
  notified = @replace_fact(which, ModelFact { ..@facts[which], only_post })
  expect preview.notified == notified
}

fn Model.set_landmark(edit self, post: Which, landmark: Landmark) {
  change_post(@chief, @posts[post], details => { details.landmark = landmark.typed })
  from = replace(edit @landmarks[post], landmark).place
  for edit marshal in @marshals {
    edit changes = marshal.to_confirm[post]
    if marshal.post == post and not changes.any(change => change is :moved | :place(_)) {
      changes.insert(0, :place(from))
    }

    changes.retain(change => change != :place(landmark.place))
  }
}

// This takes the marshal away, and counts who is left.
fn Model.is_spare(self, who: Who) -> Bool {
  post = @marshals[who].post else return true
  left = @marshals.filter(other => other.post == post and other.id != @marshals[who].id)
  left.size >= @needed[post]
    and (not @is_briefed(@marshals[who]) or left.count(it => @is_briefed(it)) >= @needed[post])
}

// If the chief is warned, nothing has changed yet, and they go ahead.
fn Model.move(edit self, who: Who, to: Which?) {
  (id, post_id) = (@marshals[who].id, to.map(which => @posts[which]))
  is_warned = try_move(@chief, id, post_id) is not none
  expect is_warned == (@marshals[who].post != to and not @is_spare(who))
  if is_warned {
    @compare()
    move_marshal(@chief, id, post_id)
  }

  edit marshal = @marshals[who]
  if marshal.post == to { return }
  if marshal.post is some(from) { marshal.to_confirm[from].retain(change => change != :moved) }

  marshal.post = to
  post = to else return
  if marshal.has_had_post {
    marshal.to_confirm[post].retain(change => change is not :place(_))
    marshal.to_confirm[post].insert(0, :moved)
  }

  marshal.has_had_post = true
}

fn Model.apply(edit self, step: Step, number: Int) {
  match step {
    :answer(who, which, is_right) => @answer(who, which, is_right)
    :answer_all(who) => @answer_all(who)
    :confirm(who, is_last) => @confirm(who, is_last)
    :reword(which) => {
      @facts[which].text = "Plan {number}"
      reword(@chief, @facts[which].id, @facts[which].text)
      for edit marshal in @marshals {
        marshal.knows[which] = false
        marshal.stale[which] = true
      }
    }
    :rescope(which, only_post) => @rescope(which, only_post)
    :withdraw(which, is_withdrawn) => {
      withdraw(@chief, @facts[which].id, is_withdrawn)
      @replace_fact(which, ModelFact { ..@facts[which], is_withdrawn })
    }
    :set_landmark(post, landmark) => @set_landmark(post, landmark)
    :set_needed(post, needed) => {
      set_needed(@chief, @posts[post], needed)
      @needed[post] = needed
    }
    :move(who, post) => @move(who, post)
    :restart => {
      kill()
      start([])
    }
  }
}

fn Model.describe(self, post: Which, change: Change) -> Text {
  match change {
    :moved => "Now at {@landmarks[post].place}"
    :place(from) => "{from} to {@landmarks[post].place}"
    :gone(which, text) => "{@facts[which].heading} has gone: {text}"
    :back(which) => "{@facts[which].heading} is back: {@facts[which].text}"
  }
}

fn describe(notice: Notice) -> Text {
  match notice.change {
    :moved(to) => "Now at {to.landmark}"
    :place(from, to) => "{from.landmark} to {to.landmark}"
    :gone(quote) => "{quote.heading} has gone: {quote.text}"
    :back(quote) => "{quote.heading} is back: {quote.text}"
  }
}

fn Model.is_briefed(self, marshal: ModelMarshal) -> Bool {
  post = marshal.post else return false
  needed = [0, 1].filter(which => needs(marshal, @facts[which]))
  not needed.is_empty()
    and needed.all(which => marshal.knows[which])
    and @waiting(marshal, post).is_empty()
}

// How many stand at a post, and how many of them are briefed.
fn Model.headcount(self, post: Which) -> (Int, Int) {
  crew = @marshals.filter(marshal => marshal.post == post)
  (crew.size, crew.count(marshal => @is_briefed(marshal)))
}

fn Model.readiness(self, post: Which) -> Readiness {
  ((present, briefed), needed) = (@headcount(post), @needed[post])
  if present == 0 { return :no_marshal }
  if not @facts.any(fact => fact.is_for(post)) { return :no_facts }
  if present < needed { return :needs_people(needed - present) }
  if briefed < needed { :needs_briefed(needed - briefed) } else { :ready }
}

// Each marshal's row in a post's cover list: whether they're spare, their questions and notices.
fn Model.compare_cover(self, post: Which) {
  listed = @chief.send(Server.cover.for_post(@posts[post])).candidates
  for who in 0..=2 {
    marshal = @marshals[who]
    row = listed.first_where(it => it.id == marshal.id)
    expect (row is none) == (marshal.post == post)
    shown = row else continue
    questions = [0, 1].count(which => @facts[which].is_for(post) and not marshal.knows[which])
    of_facts = @waiting(marshal, post).count(change => change is :gone(..) | :back(_))
    expect (shown.is_spare, shown.questions, shown.notices)
      == (@is_spare(who), questions, of_facts + Int(marshal.has_had_post))
  }
}

fn Model.compare(self) {
  for post in 0..=1 { @compare_cover(post) }
  for marshal in @marshals {
    // Whatever the rules for notices say, nobody is briefed on a fact that they think has gone.
    if [0, 1].any(which => needs(marshal, @facts[which]) and marshal.thinks_gone(which)) {
      expect not is_briefed(marshal.client)
    }

    open = [0, 1].filter(which => needs(marshal, @facts[which]) and not marshal.knows[which])
    changes =
      marshal.post.map(post => @waiting(marshal, post).map(it => @describe(post, it))) else []
    expect notices_of(marshal.client).map(describe) == changes
    expect still_open(marshal.client) == open.map(which => @facts[which].heading)
    expect is_briefed(marshal.client) == @is_briefed(marshal)
  }

  expect @chief.send(Server.readiness.board()).map(it => (it.readiness, it.briefed, it.needed))
    == [0, 1].map(post => (@readiness(post), @headcount(post).1, @needed[post]))
}

test "every briefing and the board agree with a plain model" (steps: List<Step>) with scenarios {
  set_time_limit(5m)
  play(() => {
    var model = Model()
    for number, step in steps {
      model.apply(step, number)
      model.compare()
    }
  })
}

// Those steps seldom change one thing several times, as undoing and restoring need. These all bear
// on Ann, who starts out briefed, and on her post and Water.
type Twist =
  | toggle_withdrawn
  | toggle_scope
  | toggle_post
  | set_landmark(Landmark)
  | reword
  | answer_all
  | confirm(is_last: Bool)

type Twists = List<Twist> where it.size <= 30

fn Model.step_for(self, twist: Twist) -> Step {
  match twist {
    :toggle_withdrawn => :withdraw(0, not @facts[0].is_withdrawn)
    :toggle_scope => :rescope(0, if @facts[0].only_post is none { 1 } else { none })
    :toggle_post => :move(0, if @marshals[0].post == 0 { 1 } else { 0 })
    :set_landmark(landmark) => :set_landmark(0, landmark)
    :reword => :reword(0)
    :answer_all => :answer_all(0)
    :confirm(is_last) => :confirm(0, is_last)
  }
}

test "they agree through many changes to one post and one fact" (twists: Twists) with scenarios {
  set_time_limit(5m)
  play(() => {
    var model = Model()
    model.answer_all(0)
    for number, twist in twists {
      model.apply(model.step_for(twist), number)
      model.compare()
    }
  })
}

// Most of the rules for a fact's return only come into play once its going has been confirmed, and
// some only if it comes back with new words.
test "they agree about a fact that a marshal thinks has gone" (twists: Twists) with scenarios {
  set_time_limit(5m)
  play(() => {
    var model = Model()
    opening: List<Twist> = [
      :answer_all, :toggle_withdrawn, :confirm(false), :reword, :toggle_withdrawn,
    ]
    for number, twist in opening + twists {
      model.apply(model.step_for(twist), number)
      model.compare()
    }
  })
}
