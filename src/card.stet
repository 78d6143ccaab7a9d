// A marshal's briefing as a pocket card, to print and take to the post.
import server/backend { Now, User }
import ./access { Marshal }
import ./account
import ./briefing
import ./plan { Fact, Place }
import ./progress
import ./requirements
import ./state { State }

// `answer` is none until the marshal has passed this version, or the card would pass it for them.
pub data Entry { key id: Text, heading: Text, text: Text, question: Text, answer: Text? }

pub data Card { name: Text, post: Place?, has_notice: Bool, entries: List<Entry>, as_of: Moment }

export query mine(user: User, db: State, now: Now) -> Card {
  claim succeeds and is_card_for(db, user.id, result)
  claim succeeds and result.as_of == now.round_down(1m) and result.as_of <= now

  // Nobody can pass a question by copying from their card.
  claim succeeds and every shown in result.entries {
    if shown.answer is not none {
      db.facts.row(shown.id) is some(fact)
        and requirements.answered_right(db, user.id, shown.id, fact.current.version)
    }
  }

  // Nobody who is briefed sets off with an answer missing, or is told of a notice.
  claim succeeds
    and if requirements.is_briefed(db, user.id) {
      not result.has_notice and every shown in result.entries { shown.answer is not none }
    }

  marshal = access.oneself(user)
  Card {
    name: account.name_of(db, user.id),
    post: access.post_of(db, marshal)?.place(),
    has_notice: progress.of(db, marshal).notices > 0,
    entries: access.facts_for(db, marshal).map(((id, fact)) => entry(db, marshal, id, fact)),
    // An open card is sent again whenever it differs, so an exact time would show when others save.
    as_of: now.round_down(1m),
  }
}

fn entry(db: State, marshal: Marshal, id: Str, fact: Fact) -> Entry {
  claim result.id == id and is_entry_for(db, marshal.id(), fact.current, result)

  plan.Wording { heading, text, question, right_answer, .. } = fact.current.wording
  is_passed = progress.has_passed(db, marshal, id, fact)
  Entry { id, heading, text, question, answer: if is_passed { right_answer } else { none } }
}

// ## What the claims above hold a card to

// It has the marshal's own name and post, and each fact for that post once, in the briefing's
// order.
pub spec fn is_card_for(db: State, marshal_id: Text, shown: Card) -> Bool {
  Card { name, post, has_notice, entries, as_of: _ } = shown
  needed = requirements.needed_facts(db, marshal_id)
  name == (db.names.row(marshal_id) else "")
    and post == briefing.own_post(db, marshal_id)
    and has_notice == (requirements.notice_count(db, marshal_id) > 0)
    and entries.size == needed.size
    and every i, (id, fact) in needed {
      entries[i].id == id and is_entry_for(db, marshal_id, fact.current, entries[i])
    }
}

spec fn is_entry_for(db: State, marshal_id: Text, edition: plan.Edition, shown: Entry) -> Bool {
  plan.Edition { version, wording, .. } = edition
  shown.heading == wording.heading
    and shown.text == wording.text
    and shown.question == wording.question
    and if requirements.answered_right(db, marshal_id, shown.id, version) {
      shown.answer == wording.right_answer
    } else {
      shown.answer is none
    }
}
