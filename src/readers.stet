// The name on a reader's folder, and whether their account is disabled.
part of state

// A newcomer's folder gets the next number.
pub fn State.set_name(edit self, reader_id: Str, name: UserName) {
  highest = @labels.all_by(it => it.number).reversed().limit(1).values().first()?.number else 0
  number = @labels.get(reader_id)?.number else (highest + 1)
  @labels.put(reader_id, Label { name, number })
}

// How a refusal names a reader's folder, or with none, the shelf.
fn State.place_name(self, reader_id: Text?) -> Text {
  label = @labels.get(reader_id else return "the shelf") else panic("every account has a folder")
  "{label.name} (no. {label.number})"
}

pub fn is_disabled(accounts: Members, reader_id: Str) -> Bool {
  accounts.get(reader_id)?.disabled == true
}
