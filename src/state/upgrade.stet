// Brings older data up to date, at a start.
part of state

// Earlier releases kept confirmations only post by post, and didn't say when they were made. So
// this takes whatever brings a notice: that a fact's going was confirmed last, after its first
// pass.
pub fn State.infer_missing_beliefs(edit self) {
  var inferred = Map<Text, Beliefs>()
  for (post_id, marshal_id) in @noticeboards.all().keys() {
    if @beliefs.has(marshal_id) { continue }
    reader = private_rows.read_as(marshal_id)
    for fact_id in @noticeboard(reader, post_id).confirmed_gone_here {
      edit held = inferred.get_or_insert(marshal_id, Beliefs {})
      held.gone.add(fact_id)
      if @first_passed(reader, fact_id) is some(version) { held.passed_by_then[fact_id] = version }
    }
  }

  for marshal_id, held in inferred { @save_beliefs(marshal_id, held) }
}

fn State.first_passed(self, reader: Reader, fact_id: Str) -> Int? {
  for version in 1..=(try @facts.get(fact_id)).current.version {
    if @answer(reader, fact_id, version)?.is_right == true { return version }
  }

  none
}
