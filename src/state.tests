// These tests break each rule on purpose. The mutations never do, so nothing else would notice if
// one were weakened.
import ./helpers { wording_on }

fn sample_state() -> State {
  var sample = State {}
  sample.posts.insert("bridge", Post { name: "Bridge", landmark: "", position: 0 })
  sample.posts.insert("finish", Post { name: "Finish", landmark: "", position: 1 })
  for marshal_id in ["ann", "bo"] { sample.postings.insert(marshal_id, "bridge") }
  sample.facts.insert("water", fact_on("Water", version: 2))
  sample.past_editions.insert(("water", 1), fact_on("Juice").current)
  sample.facts.insert("medals", Fact { ..fact_on("Medals"), scope: :chosen(["finish"]) })
  sample.answers.insert(("bo", "water", 2), answer_by("bo"))
  sample.names.insert("bo", "Bo")
  sample.save_noticeboard("bo", "finish", waiting_notices())
  sample.save_beliefs("bo", Beliefs { gone: Set.of([Text("medals")]) })
  sample.save_noticeboard("ann", "bridge", Noticeboard { has_moved_here: true })
  sample.names.insert("di", "Di")
  sample.stood_down.insert("di", ())
  sample
}

fn waiting_notices() -> Noticeboard {
  var board = Noticeboard { earlier_place: Place { name: "End", landmark: "" } }
  board.fact_changes["water"] = :gone(2)
  board
}

fn answer_by(owner: Str, choice: Str = "Right", is_right: Bool = true) -> Private<Answer> {
  Private(owner, Answer { choice, is_right, wrong_tries: 0, at: Moment.epoch() })
}

fn fact_on(heading: Str, version: Int = 1) -> Fact {
  wording = wording_on(heading)
  current = Edition { version, wording, author_id: "chief", written_at: Moment.epoch() }
  Fact { current, scope: :chosen(["bridge"]) }
}

// Returns the name of the rule that stops this user from making this edit to the sample, if any.
fn broken_rule(user_id: Str, make_edit: fn(edit State)) -> Text? {
  role: Role = if user_id == "chief" { :chief } else { :marshal }
  before = sample_state()
  var after = copy before, tx = saved_state.fake_tx(user_id, Moment.epoch(), role.rank())
  make_edit(edit after)
  saved_state.run_rules(before, after, edit tx)
  tx.broken_rule.map(rule => "{rule.text()}")
}

test "only a chief sets someone else's name" {
  expect broken_rule(each("ann", "chief"), db => db.names.put("ann", "Ann")) is none
  expect broken_rule("bo", db => db.names.put("ann", "Ann"))
    == "only a chief sets someone else's name"
}

test "only a chief changes the plan" {
  rule = "only a chief changes the plan"
  expect broken_rule("chief", db => db.posts.remove("finish")) is none
  expect broken_rule("ann", db => db.posts.remove("finish")) == rule
  expect broken_rule("ann", db => db.postings.put("ann", "finish")) == rule
  expect broken_rule("ann", db => db.stood_down.put("bo", ())) == rule
  expect broken_rule("ann", db => db.facts.put("dogs", fact_on("Dogs"))) == rule
  expect broken_rule("ann", db => db.past_editions.put(("water", 1), fact_on("Tea").current))
    == rule
}

fn revise_water(edit db: State, archived: Fact) {
  db.past_editions.put(("water", 2), archived.current)
  db.facts.put("water", fact_on("Tea", 3))
}

test "a fact gets a new version just when its words change" {
  rule = "a fact gets a new version just when its words change"
  expect broken_rule("chief", db => revise_water(edit db, archived: fact_on("Water", 2))) is none
  expect broken_rule("chief", db => db.facts.put("water", fact_on("Tea", each(1, 2)))) == rule
  expect broken_rule("chief", db => db.facts.put("water", fact_on("Water", 3))) == rule
  expect broken_rule("chief", db => db.facts.remove("water")) == rule
}

test "words that are replaced are kept for good" {
  rule = "words that are replaced are kept for good"
  expect broken_rule("chief", db => db.facts.put("water", fact_on("Tea", 3))) == rule
  expect broken_rule("chief", db => revise_water(edit db, archived: fact_on("Milk", 2))) == rule
  expect broken_rule("chief", db => db.past_editions.remove(("water", 1))) == rule
  expect broken_rule("chief", db => db.past_editions.put(("water", 1), fact_on("Milk").current))
    == rule
}

test "nobody stands at a post that doesn't exist" {
  rule = "nobody stands at a post that doesn't exist"
  expect broken_rule("chief", db => db.postings.put("cy", "nowhere")) == rule
  expect broken_rule("chief", db => db.posts.remove("bridge")) == rule
}

test "nobody answers for someone else" {
  rule = "nobody answers for someone else"
  expect broken_rule("ann", db => db.answers.put(("ann", "water", 2), answer_by("ann"))) is none
  expect broken_rule("ann", db => db.answers.put(("ann", "water", 2), answer_by("bo"))) == rule
  other = each("bo", "chief")
  expect broken_rule(other, db => db.answers.put(("ann", "water", 2), answer_by("ann"))) == rule
}

test "an answer is to the current version of a fact for one's post" {
  (who, id, version) =
    each(("ann", "water", 1), ("ann", "water", 3), ("ann", "medals", 1), ("cy", "water", 2))
  expect broken_rule(who, db => db.answers.put((who, id, version), answer_by(who)))
    == "an answer is to the current version of a fact for one's post"
}

test "the right answer passes, and no other" {
  mismarked = each(answer_by("ann", "Wrong", true), answer_by("ann", "Right", false))
  expect broken_rule("ann", db => db.answers.put(("ann", "water", 2), mismarked))
    == "the right answer passes, and no other"
}

test "a right answer is never taken away" {
  (rule, slip) = ("a right answer is never taken away", answer_by("bo", "Wrong", false))
  expect broken_rule("bo", db => db.answers.remove(("bo", "water", 2))) == rule
  expect broken_rule("bo", db => db.answers.put(("bo", "water", 2), slip)) == rule
}

fn edit_notices(edit db: State, make_edit: fn(edit Noticeboard)) {
  var board = waiting_notices()
  make_edit(edit board)
  db.save_noticeboard("bo", "finish", board)
}

test "nobody confirms a notice for someone else" {
  (rule, who) = ("nobody confirms a notice for someone else", each("bo", "ann", "chief"))
  expected: Text? = if who == "bo" { none } else { rule }
  expect broken_rule(who, db => db.noticeboards.remove(("finish", "bo"))) == expected
  expect broken_rule(who, db => edit_notices(edit db, it => { it.earlier_place = none }))
    == expected
  expect broken_rule(who, db => edit_notices(edit db, it => it.fact_changes.clear())) == expected
  expect broken_rule(who, db => edit_notices(edit db, it => {
    it.confirmed_gone_here.add("water")
  })) == expected

  misfiled = Private("ann", waiting_notices())
  expect broken_rule(who, db => db.noticeboards.put(("finish", "bo"), misfiled)) == rule
}

test "nobody else changes what a marshal thinks has gone" {
  (rule, who) = ("nobody else changes what a marshal thinks has gone", each("bo", "ann", "chief"))
  expect broken_rule(who, db => db.save_beliefs("bo", Beliefs {}))
    == if who == "bo" { none } else { some(rule) }
  expect broken_rule(who, db => db.beliefs.remove("bo")) == rule
  expect broken_rule(who, db => db.beliefs.put("bo", Private("ann", Beliefs {}))) == rule
}

test "a start may add what someone thinks has gone, but never change it" {
  rule = "nobody else changes what a marshal thinks has gone"
  expect broken_rule("", db => db.save_beliefs("ann", Beliefs {})) is none
  expect broken_rule("", db => db.save_beliefs("bo", Beliefs {})) == rule
  expect broken_rule(each("bo", "chief"), db => db.save_beliefs("ann", Beliefs {})) == rule
}

test "older data is taken to mean that a fact's going, at any post, was confirmed last" {
  var db = sample_state()
  for (post_id, fact_id) in [("bridge", "water"), ("finish", "medals")] {
    for id in ["ann", "bo"] {
      db.save_noticeboard(id, post_id, Noticeboard { confirmed_gone_here: Set.of([Text(fact_id)]) })
    }
  }

  db.answers.put(("ann", "water", 1), each(answer_by("ann"), answer_by("ann", "Wrong", false)))
  db.answers.put(("ann", "water", 2), answer_by("ann"))
  (ann, bo) = (private_rows.read_as("ann"), private_rows.read_as("bo"))
  first_pass = if db.answer(ann, "water", 1)?.is_right == true { 1 } else { 2 }
  db.infer_missing_beliefs()
  expect db.beliefs_of(ann).gone.keys() == ["water", "medals"]
  expect db.beliefs_of(ann).passed_by_then.get("water") == first_pass

  // Bo has a row already, which knows better.
  expect db.beliefs_of(bo) == sample_state().beliefs_of(bo)
}

test "only a chief gives someone a notice, or undoes what one is about" {
  giving =
    broken_rule("ann", db => edit_notices(edit db, it => { it.fact_changes["dogs"] = :back }))
  expect giving == "nobody confirms a notice for someone else"
  undoing = broken_rule("chief", db => {
    db.posts.put("finish", Post { name: "End", landmark: "", position: 1 })
    db.facts.put("water", Fact { ..fact_on("Water", 2), scope: :every_post })
    db.noticeboards.remove(("finish", "bo"))
  })

  expect undoing is none
}

fn move_to_finish(edit db: State, marshal_id: Str, board: Noticeboard) {
  db.save_noticeboard(marshal_id, "finish", board)
  db.postings.put(marshal_id, "finish")
}

test "each move after the first post has to be confirmed" {
  expect broken_rule("chief", db => db.postings.put("cy", "finish")) is none
  who = each("ann", "di")
  expect broken_rule("chief", db => db.postings.put(who, "finish"))
    == "each move after the first post has to be confirmed"
  moved = Noticeboard { has_moved_here: true }
  expect broken_rule("chief", db => move_to_finish(edit db, who, moved)) is none
}

test "a move's notice replaces only one about the post, and only its marshal clears it" {
  rule = "nobody confirms a notice for someone else"
  replaced = Noticeboard { ..waiting_notices(), has_moved_here: true, earlier_place: none }
  expect broken_rule("chief", db => move_to_finish(edit db, "bo", replaced)) is none
  expect broken_rule("chief", db => db.save_noticeboard("bo", "finish", replaced)) == rule
  moved = Noticeboard { has_moved_here: true }
  expect broken_rule("chief", db => move_to_finish(edit db, "bo", moved)) == rule
  who = each("ann", "bo", "chief")
  expect broken_rule(who, db => db.save_noticeboard("ann", "bridge", Noticeboard {}))
    == if who == "ann" { none } else { some(rule) }
}

test "nobody has a first post twice" {
  rule = "nobody has a first post twice"
  expect broken_rule("chief", db => db.stand_down("bo")) is none
  expect broken_rule("chief", db => db.postings.remove("bo")) == rule
  expect broken_rule("chief", db => db.stood_down.remove("di")) == rule
  withdrawing = broken_rule("chief", db => {
    db.names.remove("di")
    db.remove_postings_of("di")
  })

  expect withdrawing is none
}

test "noticeboards are removed by post or by owner, and no others go" {
  var db = sample_state()
  for (id, post_id) in [("ann", "finish"), ("ann", "bridge"), ("bo", "bridge")] {
    db.save_noticeboard(id, post_id, waiting_notices())
  }

  db.remove_noticeboards_at("finish")
  expect db.noticeboards.all().keys() == [("bridge", "ann"), ("bridge", "bo")]
  db.remove_noticeboards_of("ann")
  expect db.noticeboards.all().keys() == [("bridge", "bo")]
}

// The rules above refuse any such change first, so this calls the invariant's own test. A start
// calls it with an empty State, for rows that another release saved.
test "no version is answered before it's written" {
  before = each(State {}, sample_state())
  expect answered_versions_exist(before, sample_state())

  var too_early = sample_state(), wound_back = sample_state(), removed = sample_state()
  too_early.answers.put(("ann", "water", 3), answer_by("ann"))
  wound_back.facts.put("water", fact_on("Water", 1))
  removed.facts.remove("water")
  for after in [too_early, wound_back, removed] {
    expect not answered_versions_exist(before, after)
  }
}
