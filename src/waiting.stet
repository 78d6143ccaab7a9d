// What's waiting for a marshal to confirm at a post. Ask here, since a noticeboard has only the
// notices that are saved.
//
// "Applies again" comes in two ways, and neither covers the other:
// - It's saved when a fact returns to the post where a marshal stands, if the last thing that they
//   confirmed about it *there* was its going (`Noticeboard.confirmed_gone_here`). It then waits at
//   that post like any saved notice, whatever they confirm at another.
// - It's worked out whenever a fact applies, if the last thing that they confirmed about it
//   *anywhere* was its going (`Beliefs.gone`). A move can bring them to such a fact as well as a
//   change of plan, and this way neither has to remember to make a notice.
import ./access { Marshal }
import ./plan { Place }
import ./requirements
import ./saved_notices { FactChange, Noticeboard }
import ./state { State }

pub type PostChange = moved | place(from: Place)

// A fact has one notice at most. Those that are saved come first.
pub data Waiting { about_post: PostChange?, about_facts: List<(Text, FactChange)> }

pub fn Waiting.count(self) -> Int {
  @about_facts.size + if @about_post is none { 0 } else { 1 }
}

pub fn at(db: State, marshal: Marshal, post_id: Str) -> Waiting {
  claim (result.about_post is not none)
    == requirements.has_post_notice(requirements.noticeboard(db, marshal.id(), post_id))
  claim every id: Text {
    result.about_facts.any(((fact_id, _)) => fact_id == id)
      == requirements.has_fact_notice(db, marshal.id(), post_id, id)
  }

  given_board(db, marshal, post_id, access.noticeboard(db, marshal, post_id))
}

// What would be waiting, if `board` were their noticeboard at this post.
pub fn given_board(db: State, marshal: Marshal, post_id: Str, board: Noticeboard) -> Waiting {
  saved = board.fact_changes.map((id, change) => (id, change))
  unsaved = unsaved_notices(db, marshal, post_id, board).map(id => (id, FactChange.back))
  Waiting {
    about_post: if board.has_moved_here {
      :moved
    } else {
      board.earlier_place.map(it => :place(it))
    },
    about_facts: saved + unsaved,
  }
}

// Whether a marshal has a notice about one fact, given what's `saved` about it at a post and
// whether it `applies` there. The editor's preview passes those as a save would leave them.
pub fn has_fact_notice(
  db: State,
  marshal: Marshal,
  fact_id: Str,
  saved: FactChange?,
  applies: Bool,
) -> Bool {
  saved is not none or (applies and access.beliefs(db, marshal).gone.has(fact_id))
}

// The facts whose "Applies again" is worked out, in the order that their going was confirmed.
fn unsaved_notices(db: State, marshal: Marshal, post_id: Str, board: Noticeboard) -> List<Text> {
  claim if identical(board, requirements.noticeboard(db, marshal.id(), post_id)) {
    result == requirements.unsaved_notices(db, marshal.id(), post_id)
  }

  access.beliefs(db, marshal).gone.keys().filter(id => {
    db.facts.get(id)?.applies_to(post_id) == true and not board.fact_changes.has(id)
  })
}
