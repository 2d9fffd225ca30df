// Builds editor snippets: text with blanks that the user visits by pressing Tab.

pub module
