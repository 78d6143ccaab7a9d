// Who could be moved to a post, and what that would take.
import unicode
import server/backend { Staff }
import server/members { Member }
import ./access
import ./account
import ./announcing
import ./plan { Fact }
import ./postings { Posting }
import ./progress
import ./readiness { PostStatus }
import ./state { database, State }
import ./waiting

pub data Candidate {
  key id: Text,
  name: Text,
  email: Text,
  posting: Posting,
  post_name: Text?,
  is_spare: Bool,
  is_invited: Bool,
  questions: Int,  // that they'd have open after the move
  notices: Int,    // and have to confirm
}

pub data Cover { post: PostStatus, candidates: List<Candidate> }

// Lists everyone who isn't disabled or already there, with the easiest to move first.
export query for_post(chief: Staff, id: Text) -> Cover {
  db = database.state()
  post = readiness.of_post(db, chief, id, access.post(db, chief, id))
  board = readiness.board(chief, db)
  facts = access.all_facts(db, chief).filter(((_, fact)) => fact.applies_to(id))
  candidates = database.members()
    .list().items
    .filter(member => not member.disabled and db.postings.get(member.id) != id)
    .map(member => candidate(db, chief, member, id, facts, board))
    .sorted_by(
      it => (not it.is_spare, it.is_invited, it.questions, unicode.name_key(it.name), it.email)
    )
  Cover { post, candidates }
}

// `facts` are those of the post that needs cover.
fn candidate(
  db: State,
  chief: Staff,
  member: Member,
  post_id: Str,
  facts: [(Text, Fact)],
  board: [PostStatus],
) -> Candidate {
  (marshal, posting) = (access.overseen_by(chief, member.id), postings.of(db, member.id))
  own_post = board.first_where(post => post.id == posting.post_id)
  on_arrival = announcing.on_arrival(db, marshal, post_id)
  Candidate {
    id: member.id,
    name: account.name_of(db, member.id),
    email: member.name,
    posting,
    post_name: own_post?.name,
    is_spare: own_post?.can_spare(member.id) else true,
    is_invited: member.invited,
    questions: facts.count(((id, fact)) => not progress.has_passed(db, marshal, id, fact)),
    notices: waiting.given_board(db, marshal, post_id, on_arrival).count(),
  }
}
