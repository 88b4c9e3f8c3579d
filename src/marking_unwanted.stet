// How a reader says that they don't want a waiting copy, or takes that back.
part of state

pub fn State.mark_unwanted(edit self, tx: Tx, series_id: Str, issue: Int, is_unwanted: Bool) {
  spec was = old @copy_of(tx.user_id, series_id, issue)
  claim succeeds == (was is some(pull) and pull.picked_up_at is none)
  claim if succeeds and was is some(pull) {
    @copy_of(tx.user_id, series_id, issue) == Pull { ..pull, is_unwanted }
  }

  claim @pulls.differs_only_at(old @pulls, (tx.user_id, series_id, issue))

  key: PullKey = (tx.user_id, series_id, issue)
  saved = @pulls.get(key) else fail calls.not_found("That copy is no longer in your folder.")
  if saved.picked_up_at is not none { fail calls.invalid("That copy has already been picked up.") }

  @pulls.put(key, Pull { ..saved, is_unwanted })
}
