// A marshal's own facts, and their answers to the questions.
import calls
import server/backend { Tx, User }
import server/private_rows { Private }
import ./access { Marshal }
import ./plan { Fact }
import ./posts { PostDetails }
import ./progress { Progress }
import ./requirements
import ./state { Answer, State }

// A fact has `changed` if the marshal passed an earlier version, which had that text.
pub type Status = new | changed(earlier_text: Text) | passed(at: Moment)

// A fact as one marshal gets it, with nothing to say which choice is right.
pub data Item {
  key id: Text,
  version: Int,
  heading: Text,
  text: Text,
  question: Text,
  choices: List<Text>,
  status: Status,
  wrong_tries: Int,
}

pub data Briefing { post: PostDetails?, items: List<Item>, progress: Progress }

export query mine(user: User, db: State) -> Briefing {
  claim succeeds and result.progress.is_briefed == requirements.is_briefed(db, user.id)

  of(db, access.oneself(user))
}

pub fn of(db: State, marshal: Marshal) -> Briefing {
  post = access.post_of(db, marshal)
  Briefing {
    post: post.map(saved => PostDetails { name: saved.name, landmark: saved.landmark }),
    items: access.facts_for(db, marshal).map(((id, fact)) => item(db, marshal, id, fact)),
    progress: progress.of(db, marshal),
  }
}

fn item(db: State, marshal: Marshal, id: Str, fact: Fact) -> Item {
  plan.Edition { version, wording, .. } = fact.current
  Item {
    id,
    version,
    heading: wording.heading,
    text: wording.text,
    question: wording.question,
    choices: wording.choices(),
    status: status(db, marshal, id, version),
    wrong_tries: access.answer(db, marshal, id, version)?.wrong_tries else 0,
  }
}

// This goes by the latest version that the marshal has passed.
pub fn status(db: State, marshal: Marshal, id: Str, current_version: Int) -> Status {
  for version in reverse 1..=current_version {
    given = access.answer(db, marshal, id, version) else continue
    if not given.is_right { continue }
    if version == current_version { return :passed(given.at) }
    earlier = db.past_editions.get((id, version)) else panic("a revision keeps what it replaces")
    return :changed(earlier.wording.text)
  }

  :new
}

// Returns whether the choice is right. `version` is the one that the marshal's screen showed.
export mutation answer(
  user: User,
  edit db: State,
  edit tx: Tx,
  id: Text,
  version: Int,
  choice: Text,
) -> Bool {
  // An answer from a screen that's out of date is never saved under the current version.
  claim if (old db).facts.row(id)?.current.version != version { fails }

  // Nobody comes to pass a question by sending a wrong answer.
  claim if (old db).facts.row(id)?.current.wording.right_answer != choice {
    requirements.answered_right(db, user.id, id, version)
      == requirements.answered_right(old db, user.id, id, version)
  }

  // The rules would all hold if every answer were refused, so this says when one has to count.
  claim if (old db).facts.row(id) is some(fact)
      and (old db).postings.row(user.id) is some(post_id)
      and requirements.applies(fact, post_id)
      and version == fact.current.version
      and choice == fact.current.wording.right_answer {
    succeeds and requirements.answered_right(db, user.id, id, version)
  }

  marshal = access.oneself(user)
  current = access.fact_for(db, marshal, id).current
  if version != current.version {
    fail calls.invalid("This fact has just changed, so that answer doesn't count. Read it again.")
  }

  is_right = choice == current.wording.right_answer
  if not is_right and not current.wording.choices().has(choice) {
    fail calls.invalid("Choose one of the answers.")
  }

  // A slip in a second tab doesn't take a pass away.
  earlier = access.answer(db, marshal, id, version)
  if earlier?.is_right == true { return is_right }

  wrong_tries = (earlier?.wrong_tries else 0) + if is_right { 0 } else { 1 }
  given = Answer { choice, is_right, wrong_tries, at: tx.now }
  db.answers.put((user.id, id, version), Private(user.id, given))
  is_right
}
