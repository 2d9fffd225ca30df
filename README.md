# snippets
A Stet package that builds editor snippets: text with blanks that the user visits by pressing Tab.
