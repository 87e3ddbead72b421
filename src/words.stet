// The words that commands and messages are made of.

const max_name_size = 32

// Commands give these words a meaning of their own.
const reserved_words: List<Text> = [
  "gm", "any", "ally", "enemy", "when", "hidden", "within", "leaving",
]

fn is_name(word: Str) -> Bool {
  1 <= word.size <= max_name_size
    and word[0] is 'a'..='z'
    and word.bytes.all(byte => byte is 'a'..='z' | '0'..='9' | '-' | '_')
    and not reserved_words.any(reserved => reserved == word)
}

// Names a player, a creature, a side or a kind of action.
pub type Name = Text where is_name(it)

// Who is on a connection.
pub type Seat = gm | player(Name)

pub fn Seat.word(self) -> Text {
  match self {
    :gm => "gm"
    :player(name) => name
  }
}
