// A marshal's own facts, and their answers to the questions.
import calls
import server/backend { Tx, User }
import ./access { Marshal }
import ./notice_requirements { are_notices_for, none_is_left_out }
import ./notices { Notice }
import ./plan { Fact, Place }
import ./progress { Progress }
import ./requirements
import ./state { Answer, State }

// A fact has `changed` if the marshal passed an earlier version, which had that text.
pub type Status = new | changed(earlier_text: Text) | passed(at: Moment)

// A fact as one marshal gets it, with nothing to say which choice is right.
pub data Item {
  key id: Text,
  version: Int,
  heading: Text,
  text: Text,
  question: Text,
  choices: List<Text>,
  status: Status,
  wrong_tries: Int,
}

pub data Briefing { post: Place?, items: List<Item>, notices: List<Notice>, progress: Progress }

export query mine(user: User, db: State) -> Briefing {
  claim succeeds and result.progress.is_briefed == requirements.is_briefed(db, user.id)
  claim succeeds and is_briefing_for(db, user.id, result)

  // Nobody is called briefed beside an open question or a notice, or kept waiting with neither.
  claim succeeds
    and result.progress.is_briefed
      == (not result.items.is_empty()
        and result.notices.is_empty()
        and result.items.all(it => it.status is :passed(_)))

  // Nobody is briefed on a fact that they think has gone. They're told that it's back.
  claim succeeds and every shown in result.items {
    if requirements.thinks_gone(db, user.id, shown.id) {
      not result.progress.is_briefed and any notice in result.notices { notice.fact_id == shown.id }
    }
  }

  whole = of(db, access.oneself(user))
  prove every shown in whole.items {
    if requirements.thinks_gone(db, user.id, shown.id) {
      any notice in whole.notices { notice.fact_id == shown.id }
    }
  } by {
    if requirements.thinks_gone(db, user.id, shown.id) {
      none_is_left_out(db, user.id, whole.notices, shown.id)
    }
  }

  whole
}

pub fn of(db: State, marshal: Marshal) -> Briefing {
  claim is_briefing_for(db, marshal.id(), result)

  Briefing {
    post: access.post_of(db, marshal)?.place(),
    items: access.facts_for(db, marshal).map(((id, fact)) => item(db, marshal, id, fact)),
    notices: notices.of(db, marshal),
    progress: progress.of(db, marshal),
  }
}

fn item(db: State, marshal: Marshal, id: Str, fact: Fact) -> Item {
  claim result.id == id and is_item_for(db, marshal.id(), fact.current, result)

  plan.Edition { version, wording, .. } = fact.current
  Item {
    id,
    version,
    heading: wording.heading,
    text: wording.text,
    question: wording.question,
    choices: wording.choices(),
    status: status(db, marshal, id, version),
    wrong_tries: access.answer(db, marshal, id, version)?.wrong_tries else 0,
  }
}

// This goes by the latest version that the marshal has passed.
pub fn status(db: State, marshal: Marshal, id: Str, current_version: Int) -> Status {
  claim is_status_for(db, marshal.id(), id, current_version, result)

  if access.answer(db, marshal, id, current_version) is some(given) and given.is_right {
    return :passed(given.at)
  }

  version = progress.last_passed(db, marshal, id, current_version) else return :new
  earlier = db.past_editions.get((id, version)) else panic("a revision keeps what it replaces")
  :changed(earlier.wording.text)
}

// Returns whether the choice is right. `version` is the one that the marshal's screen showed.
export mutation answer(
  user: User,
  edit db: State,
  edit tx: Tx,
  id: Text,
  version: Int,
  choice: Text,
) -> Bool {
  // An answer from a screen that's out of date is never saved under the current version.
  claim if (old db).facts.row(id)?.current.version != version { fails }

  // Nobody comes to pass a question by sending a wrong answer.
  claim if (old db).facts.row(id)?.current.wording.right_answer != choice {
    requirements.answered_right(db, user.id, id, version)
      == requirements.answered_right(old db, user.id, id, version)
  }

  // The rules would all hold if every answer were refused, so this says when one has to count.
  claim if (old db).facts.row(id) is some(fact)
      and (old db).postings.row(user.id) is some(post_id)
      and requirements.applies(fact, post_id)
      and version == fact.current.version
      and choice == fact.current.wording.right_answer {
    succeeds and requirements.answered_right(db, user.id, id, version)
  }

  // The marshal is told "right" just when it is, and no other question is touched.
  claim if succeeds {
    result == ((old db).facts.row(id)?.current.wording.right_answer == choice)
  }

  claim db.all_answers().differs_only_at(old db.all_answers(), (user.id, id, version))

  // Answering confirms no notice.
  claim identical(db.all_noticeboards(), old db.all_noticeboards())
    and identical(db.all_beliefs(), old db.all_beliefs())

  marshal = access.oneself(user)
  current = access.fact_for(db, marshal, id).current
  if version != current.version {
    fail calls.invalid("This fact has just changed, so that answer doesn't count. Read it again.")
  }

  is_right = choice == current.wording.right_answer
  if not is_right and not current.wording.choices().has(choice) {
    fail calls.invalid("Choose one of the answers.")
  }

  // A slip in a second tab doesn't take a pass away.
  earlier = access.answer(db, marshal, id, version)
  if earlier?.is_right == true { return is_right }

  wrong_tries = (earlier?.wrong_tries else 0) + if is_right { 0 } else { 1 }
  given = Answer { choice, is_right, wrong_tries, at: tx.now }
  db.save_answer(user.id, id, version, given)
  is_right
}

// ## What the claims above hold a briefing to

// It has the marshal's own post, their notices, and each fact for that post once, oldest first.
pub spec fn is_briefing_for(db: State, marshal_id: Text, shown: Briefing) -> Bool {
  Briefing { post, items, notices: to_confirm, progress: tally } = shown
  post == own_post(db, marshal_id)
    and items.size == requirements.needed_facts(db, marshal_id).size
    and (every i, (id, fact) in requirements.needed_facts(db, marshal_id) {
      items[i].id == id and is_item_for(db, marshal_id, fact.current, items[i])
    })
    and are_notices_for(db, marshal_id, to_confirm)
    and progress.is_tally_for(db, marshal_id, tally)
}

pub spec fn own_post(db: State, marshal_id: Text) -> Place? {
  db.posts.row(try db.postings.row(marshal_id))?.place()
}

// The version and all of the words are from one edition.
pub spec fn is_item_for(db: State, marshal_id: Text, edition: plan.Edition, shown: Item) -> Bool {
  plan.Edition { version, wording, .. } = edition
  shown.version == version
    and shown.heading == wording.heading
    and shown.text == wording.text
    and shown.question == wording.question
    and shown.choices == wording.choices()
    and is_status_for(db, marshal_id, shown.id, version, shown.status)
    and shown.wrong_tries
      == (requirements.saved_answer(db, marshal_id, shown.id, version)?.wrong_tries else 0)
}

spec fn is_status_for(db: State, marshal_id: Text, id: Text, current: Int, shown: Status) -> Bool {
  is_passed = requirements.answered_right(db, marshal_id, id, current)
  match shown {
    :passed(at) => is_passed and requirements.saved_answer(db, marshal_id, id, current)?.at == at
    :new => not is_passed and passed_none(db, marshal_id, id, 1, current)
    :changed(text) => not is_passed and any version in 1..current {
      requirements.answered_right(db, marshal_id, id, version)
        and passed_none(db, marshal_id, id, version + 1, current)
        and db.past_editions.row((id, version))?.wording.text == text
    }
  }
}

spec fn passed_none(db: State, marshal_id: Text, id: Text, from: Int, before: Int) -> Bool {
  every version in from..before { not requirements.answered_right(db, marshal_id, id, version) }
}
