// How a crew member is named.
pub module

const id_characters = ascii_set_where(c => c is 'A'..='Z' | '0'..='9' | '-' | '_' | '.')

// An employee ID. It's kept in capitals, so that "ann" and "Ann" can't have separate hours.
pub type Member { id: Text }

pub Member is Shown {
  fn text(self) -> Text { @id }
}

pub Member is FromText {
  misfit = "must be an ID of letters, digits, '-', '_' and '.'"

  fn read(text: Str) -> Member? {
    id = text.upper_ascii()
    if not id.is_empty() and id.bytes.all(byte => id_characters.has(byte)) {
      Member { id }
    } else {
      none
    }
  }
}

expect Member.read("ann-7") == Member.read("ANN-7")
expect Member.read(each("", "ann lee", "zoë", "a\n")) is none
