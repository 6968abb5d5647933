// How a crew member is named.
pub module

const id_characters = ascii_set_where(c => c is 'A'..='Z' | '0'..='9' | '-' | '_' | '.')

// An employee ID. It's kept in capitals, so that "ann" and "Ann" can't have separate hours.
pub type Member { id: Text }
  // The journal holds an ID as text, so this is what lets a replay find the same member again.
  claim not @id.is_empty() and every byte in @id.bytes { id_characters.has(byte) }

pub Member is Shown {
  fn text(self) -> Text { @id }
}

pub Member is FromText {
  misfit = "must be an ID of letters, digits, '-', '_' and '.'"

  fn read(text: Str) -> Member? {
    id = text.upper_ascii()
    if not id.is_empty() and id.bytes.all(byte => id_characters.has(byte)) {
      Member { id }
    } else {
      none
    }
  }
}

pub proof fn id_reads_back(member: Member) { claim Member.read(member.text()) == member }

expect Member.read("ann-7") == Member.read("ANN-7")
expect Member.read(each("", "ann lee", "zoë", "a\n")) is none
