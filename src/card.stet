// A marshal's briefing as a pocket card, to print and take to the post.
import server/backend { Now, User }
import ./access { Marshal }
import ./account
import ./plan { Fact, Place }
import ./progress
import ./state { State }

// `answer` is none until the marshal has passed this version, or the card would pass it for them.
pub data Entry { key id: Text, heading: Text, text: Text, question: Text, answer: Text? }

pub data Card { name: Text, post: Place?, has_notice: Bool, entries: List<Entry>, as_of: Moment }

export query mine(user: User, db: State, now: Now) -> Card {
  marshal = access.oneself(user)
  Card {
    name: account.name_of(db, user.id),
    post: access.post_of(db, marshal)?.place(),
    has_notice: progress.of(db, marshal).notices > 0,
    entries: access.facts_for(db, marshal).map(((id, fact)) => entry(db, marshal, id, fact)),
    // An open card is sent again whenever it differs, so an exact time would show when others save.
    as_of: now.round_down(1m),
  }
}

fn entry(db: State, marshal: Marshal, id: Str, fact: Fact) -> Entry {
  plan.Wording { heading, text, question, right_answer, .. } = fact.current.wording
  is_passed = progress.has_passed(db, marshal, id, fact)
  Entry { id, heading, text, question, answer: if is_passed { right_answer } else { none } }
}
