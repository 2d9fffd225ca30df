# Notes

## What must always hold
1. Tab visits stops 1, 2, 3 and so on, with no number skipped.
2. The cursor ends up in exactly one place.
3. Typing in one snippet's blank never changes another snippet's, unless I linked them.
4. A blank and its mirrors start out with the same text, wherever they stand and however they're indented.
5. A default that contains its own mirror is refused, even by way of other blanks or snippets, and even if a link drops all of that circle.
6. My text arrives as I wrote it, apart from indentation, line endings, any tabs that I asked to have replaced and any ends of lines that I asked to have trimmed. It's never read as a stop.
7. An editor without snippet support gets the same text and stops as one with it, given the same values for the variables, if each is of one line.
8. Asking for spaces changes only the white space that starts a line, except that mirrors still copy their blanks exactly.
9. If my parts are accepted, every name that they declare or expose is the name of a stop.
10. Parts are refused only for a problem that they really have.
11. Values change only what stands in the variables' own places, and in mirrors of those. Whatever the values, I get the same stops, mirrors and cursor, amid the same text of my own.
12. A value arrives whole, apart from indentation and line endings, and is never read as a stop or a variable.
13. Trimming removes nothing but spaces and tabs that end a line.
14. A snippet of just the selection gives back each line that has anything but spaces and tabs exactly as it was, apart from its line ending, with any layout.

## Other rules
- Snippet text is in the dialect of the Language Server Protocol and VS Code. Transforms aren't offered.
- An inner snippet's cursor is an ordinary stop, unless it's the last outside any default and the outer snippet marks none. Then it's final.
- The outer default wins a link, and the inner blank becomes its mirror.
- A mirror of several lines is accepted, and keeps its blank's indentation.
- No size is a limit or a reason to refuse, and the sizes that README.md says work have to work. Snippet text for a doubling chain of mirrors is short and quick, with any layout.
- CR LF and a lone CR in an author's text are line breaks, and come out as the layout's line ending. A CR LF is one break even if it's divided between two texts that touch, unless they're in different snippets.
- A line's indentation is its leading spaces and tabs, up to the first other character, or the end of the first stop or variable. What a blank or a variable holds counts towards it inside that default or fallback, and stops counting after it. The outermost snippet is taken to begin a line, and an inserted one begins wherever it's placed.
- An empty line isn't indented, unless a stop or a variable starts or ends there, or it's the last line of the output. Trimming may then take that indentation away.
- The layout's `indent` is left as it's given, whatever the tab width and the line ending.
- When an option's tabs are judged, an earlier mirror of that same choice still counts as the first option.
- When a linked blank gives up its default, the blanks in that default go too. One that's still mirrored elsewhere stays, and keeps its turn in the visiting order. Its first mirror outside any default becomes its place, or else the first in the earliest default, and it's indented like that line.
- Parts that have a circle and also expose a dropped blank are refused for the circle, unless that's dropped too.
- A blank inside a mirrored default is mirrored there too, and plain text lists that range among its mirrors.
- A stop in plain text has a name only if the outermost snippet declared or exposed it.
- A variable isn't a stop. It has one of the editor's 18 names, and a fallback of only texts and variables, which it shows if its value is missing or empty. If both the name and the fallback are wrong, it's refused for the name.
- A fallback is laid out like a default. So is a value, but its tabs are never replaced. To everything around it, a variable is one letter, even through a blank or a mirror.
- CR LF and a lone CR in a value are line breaks too. A CR and an LF on either side of a variable's start or end are two breaks.
- A line of the selection after the first is an empty line if it's empty, or is only spaces and tabs that the layout's `indent` starts with. If it starts with the whole `indent` and has more after that, it loses the `indent` and is then indented. Any other arrives exactly as it is, apart from its line ending.
- A snippet lists just the variables that are in its snippet text, each once, in ASCII order.
- Trimming is off unless I ask for it, and comes after the rest of the layout. It works back from each line break in the text as it's first seen, and halts at the cursor, or at the start of a blank or a mirror. So the last line isn't trimmed.
- To trimming, a choice or a variable is one letter, even through a mirror. Options, fallbacks and values aren't trimmed, and nor is the indentation that they're given.
- A default loses its last spaces and tabs only if trimming reaches them at its blank and at every mirror, including a mirror of a default around it.
- The layout's `indent` is trimmed like any other text, and a CR or an LF in it is a line break to trimming.
