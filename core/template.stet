// The form in which a finished snippet is kept.

pub type Piece = text(Text)

// The final cursor stands between `before` and `after`, so there's always exactly one.
pub data Template { before: List<Piece>, after: List<Piece> }
