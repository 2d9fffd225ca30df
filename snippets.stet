// Builds editor snippets: text with blanks that the user visits by pressing Tab.

pub module

import ./core/compose
import ./core/dollar
import ./core/template { Template }

// What a snippet is made of.
pub type Part =
  // Literal text. No character in it is special.
  | text(Text)
  // Where the cursor ends up, after the last blank.
  | cursor

// Why a list of parts doesn't make a snippet.
pub type Problem = second_cursor

Problem is Shown {
  fn text(self) -> Text {
    match self {
      :second_cursor => "a snippet can mark only one final cursor"
    }
  }
}

// A snippet that has been checked, so writing it out can't fail.
pub type Snippet { internal template: Template }

pub fn Snippet.new(parts: [Part]) -> Snippet fails Problem {
  Snippet { template: compose.compose(parts) }
}

// Returns dollar-sign snippet text, as the Language Server Protocol defines it.
pub fn Snippet.to_snippet_text(self) -> Text { dollar.write(@template) }
