// What claims can see of the private tables. None of this runs.
part of state

pub spec fn State.all_answers(self) -> store.Table<(Text, Text, Int), Private<Answer>> { @answers }

pub spec fn State.all_noticeboards(self) -> store.Table<(Text, Text), Private<Noticeboard>> {
  @noticeboards
}

pub spec fn State.all_beliefs(self) -> store.Table<Text, Private<Beliefs>> { @beliefs }

pub spec fn State.all_stood_down(self) -> store.Table<Text, ()> { @stood_down }

// The two differ only in what's hidden from this marshal: other people's answers and notices,
// including which ones exist, who has been stood down, and who has been reminded, since that says
// who had something to do. This is for privacy.stet, which can't list the private tables itself.
pub spec fn same_to_viewer(viewer_id: Text, a: State, b: State) -> Bool {
  // A new table won't compile until it's listed here.
  State {
    names,
    posts,
    facts,
    past_editions,
    postings,
    stood_down: _,
    answers,
    reminded_at: _,
    noticeboards,
    beliefs,
  } = a

  identical(names, b.names)
    and identical(posts, b.posts)
    and identical(facts, b.facts)
    and identical(past_editions, b.past_editions)
    and identical(postings, b.postings)
    and identical(beliefs.row(viewer_id), b.beliefs.row(viewer_id))
    and (every id: Text {
      identical(noticeboards.row((id, viewer_id)), b.noticeboards.row((id, viewer_id)))
    })
    and every id: Text {
      every version: Int {
        identical(answers.row((viewer_id, id, version)), b.answers.row((viewer_id, id, version)))
      }
    }
}
