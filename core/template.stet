// The form in which a finished snippet is kept.

// A blank is named by its index in the template's list.
pub type Piece = text(Text) | blank(Size)

pub type Content = default(List<Piece>) | choice(List<Text>)
pub data Blank { name: Text, content: Content }

// The final cursor stands between `before` and `after`, so there's always exactly one. The blanks
// are in visiting order, so the one at index i is stop i + 1.
pub data Template { before: List<Piece>, after: List<Piece>, blanks: List<Blank> }
