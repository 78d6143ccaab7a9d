// The facts that a chief writes, each with its check question and the posts that it applies to.
import calls { Edit, Seen }
import server/backend { Staff, Tx }
import ./access
import ./announcing { announce_fact }
import ./forecast { ready_after_saving }
import ./look_alikes
import ./notice_requirements { is_announced }
import ./plan { Edition, Scope, Wording }
import ./requirements
import ./state { State }

pub data FactDetails { wording: Wording, scope: Scope }
pub data Fact { key id: Text, details: FactDetails, version: Int, is_withdrawn: Bool }

pub fn shown(id: Str, saved: plan.Fact) -> Fact {
  details = FactDetails { wording: saved.current.wording, scope: saved.scope }
  Fact { id, details, version: saved.current.version, is_withdrawn: saved.is_withdrawn }
}

export query one(chief: Staff, db: State, id: Text) -> Fact {
  shown(id, access.fact(db, chief, id))
}

// Returns the new fact's id.
export mutation add(chief: Staff, edit db: State, edit tx: Tx, details: FactDetails) -> Text {
  claim succeeds == is_acceptable(old db, details)
  claim if succeeds {
    db.facts.differs_only_at(old db.facts, result)
      and db.facts.row(result) is some(added)
      and details_of(added) == details
      and not added.is_withdrawn
  }

  claim if succeeds and (old db).is_valid() { requirements.is_open_for_everyone(db, result) }
  claim if succeeds and (old db).is_valid() {
    every post_id: Text {
      requirements.is_ready(db, post_id) == ready_after_saving(old db, none, details, post_id)
    }
  }

  check_details(db, details)
  id = tx.new_id()
  first = Edition { version: 1, wording: details.wording, author_id: chief.id, written_at: tx.now }
  db.facts.insert(id, plan.Fact { current: first, scope: details.scope })
  proof forecast.comes_true_of_adding(old db, db, id, details)
  id
}

// New words make a new version, which nobody has answered. A change of posts alone doesn't.
export mutation revise(
  chief: Staff,
  edit db: State,
  edit tx: Tx,
  id: Text,
  change: Edit<FactDetails>,
) -> FactDetails {
  // No revision, however it's made, can reopen another fact.
  claim db.facts.differs_only_at(old db.facts, id)
  claim identical(db.all_answers(), old db.all_answers())
    and identical(db.postings, old db.postings)

  // It's refused just when the chief's screen is behind, or the details won't do.
  claim succeeds
    == ((old db).facts.row(id) is some(was)
      and change.over(details_of(was)) returns wanted
      and is_acceptable(old db, wanted))

  // What the chief asked for is saved, and they're sent what was saved.
  claim if succeeds
      and (old db).facts.row(id) is some(was)
      and change.over(details_of(was)) returns wanted {
    db.facts.row(id) is some(now) and is_revision(was, wanted, now) and result == details_of(now)
  }

  // Nobody has passed the new words, so nobody who needs them is still briefed.
  claim if succeeds
      and (old db).is_valid()
      and (old db).facts.row(id) is some(was)
      and change.over(details_of(was)) returns wanted
      and requirements.words_differ(wanted.wording, was.current.wording) {
    requirements.is_open_for_everyone(db, id)
  }

  // The posts that are then ready are those that the editor's preview expects.
  claim if succeeds
      and (old db).is_valid()
      and (old db).facts.row(id) is some(was)
      and change.over(details_of(was)) returns wanted {
    every post_id: Text {
      requirements.is_ready(db, post_id) == ready_after_saving(old db, id, wanted, post_id)
    }
  }

  claim if succeeds and (old db).facts.row(id) is some(was) and db.facts.row(id) is some(now) {
    is_announced(old db, db, id, was, now)
  }

  claim if succeeds { nobody_misses_its_going(old db, db, id) }

  // The words that are replaced go into the history.
  claim if (old db).facts.row(id) is some(was) {
    db.past_editions.differs_only_at(old db.past_editions, (id, was.current.version))
      and (db.facts.row(id)?.current == was.current
        or db.past_editions.row((id, was.current.version)) == was.current)
  }

  saved = access.fact(db, chief, id)
  var fact = saved
  details = change.over(shown(id, fact).details)
  check_details(db, details)
  spec requested = details
  fact.scope = details.scope
  if not details.wording.reads_like(fact.current.wording) {
    db.past_editions.put((id, fact.current.version), fact.current)
    version = fact.current.version + 1
    fact.current = Edition {
      version,
      wording: details.wording,
      author_id: chief.id,
      written_at: tx.now,
    }
  }

  announce_fact(edit db, chief, id, saved, fact)
  db.facts.put(id, fact)
  proof forecast.comes_true_of_revising(old db, db, id, requested, saved, fact)
  shown(id, fact).details
}

// A withdrawn fact keeps its answers, so restoring it reopens nothing for those who had passed it.
export mutation set_withdrawn(chief: Staff, edit db: State, seen: Seen<Fact>, is_withdrawn: Bool) {
  claim db.facts.differs_only_at(old db.facts, seen.value.id)
  claim succeeds
    == ((old db).facts.row(seen.value.id) is some(was)
      and seen.value.details == details_of(was)
      and seen.value.version == was.current.version
      and seen.value.is_withdrawn == was.is_withdrawn)
  claim if succeeds {
    (old db).facts.row(seen.value.id) is some(was)
      and db.facts.row(seen.value.id) == plan.Fact { ..was, is_withdrawn }
  }

  claim if succeeds
      and (old db).facts.row(seen.value.id) is some(was)
      and db.facts.row(seen.value.id) is some(now) {
    is_announced(old db, db, seen.value.id, was, now)
  }

  claim if succeeds { nobody_misses_its_going(old db, db, seen.value.id) }
  claim identical(db.all_answers(), old db.all_answers())

  id = seen.value.id
  saved = access.fact(db, chief, id)
  seen.check_unchanged(shown(id, saved))
  fact = plan.Fact { ..saved, is_withdrawn }
  announce_fact(edit db, chief, id, saved, fact)
  db.facts.put(id, fact)
}

fn check_details(db: State, details: FactDetails) {
  claim succeeds == is_acceptable(db, details)

  choices = details.wording.choices().map(choice => look_alikes.key_of(choice))
  if Set.of(choices).size < choices.size {
    fail calls.invalid("Two of the answers are the same. Make each one different.")
  }

  if details.scope is :chosen(post_ids) and not post_ids.all(id => db.posts.has(id)) {
    fail calls.invalid("One of those posts has been removed. Choose the posts again.")
  }
}

// ## What the claims above hold the code to

spec fn details_of(fact: plan.Fact) -> FactDetails {
  FactDetails { wording: fact.current.wording, scope: fact.scope }
}

// No two answers read alike, and every chosen post exists.
spec fn is_acceptable(db: State, details: FactDetails) -> Bool {
  details.wording.choices().all_distinct(choice => look_alikes.key_of(choice))
    and if details.scope is :chosen(post_ids) {
      every post_id in post_ids { db.posts.row(post_id) is not none }
    }
}

// New words are saved as the next version. The same words keep their edition.
spec fn is_revision(was: plan.Fact, wanted: FactDetails, now: plan.Fact) -> Bool {
  now.scope == wanted.scope
    and now.is_withdrawn == was.is_withdrawn
    and if now.current == was.current {
      not requirements.words_differ(wanted.wording, was.current.wording)
    } else {
      now.current.wording == wanted.wording and now.current.version == was.current.version + 1
    }
}

// Once a fact has left their post, nobody is briefed who was briefed on it, or who has passed it
// since they last confirmed that it had gone.
spec fn nobody_misses_its_going(before: State, after: State, id: Text) -> Bool {
  every marshal_id: Text {
    if (requirements.is_briefed(before, marshal_id)
          or requirements.has_passed_since(before, marshal_id, id))
        and before.postings.row(marshal_id) is some(post_id)
        and before.facts.row(id) is some(was)
        and after.facts.row(id) is some(now)
        and was.current.version >= 1
        and requirements.applies(was, post_id)
        and not requirements.applies(now, post_id) {
      not requirements.is_briefed(after, marshal_id)
    }
  }
}
