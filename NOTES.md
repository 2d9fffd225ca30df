# Notes

## What must always hold
1. Tab visits stops 1, 2, 3 and so on, with no number skipped.
2. The cursor ends up in exactly one place.
3. Typing in one snippet's blank never changes another snippet's, unless I linked them.
4. A blank and its mirrors start out with the same text, wherever they stand and however they're indented.
5. A default that contains its own mirror is refused, even by way of other blanks or snippets, and even if a link drops all of that circle.
6. My text is never read as a stop. It arrives as I wrote it, apart from indentation, line endings and two changes that I can ask for. Asking for spaces changes only the white space that starts a line, except that mirrors still copy their blanks exactly. Trimming removes nothing but spaces and tabs that end a line.
7. An editor without snippet support gets the same text and stops as one with it, given the same values for the variables, if each is of one line.
8. If my parts are accepted, every name that they declare or expose is the name of a stop.
9. Parts are refused only for a problem that they really have.
10. Values change only what stands in the variables' own places, and in mirrors of those. Whatever the values, I get the same stops, mirrors and cursor, amid the same text of my own.
11. A value arrives whole, apart from indentation and line endings, and is never read as a stop or a variable. In a snippet of just the selection, each line that has anything but spaces and tabs keeps its exact indentation too, with any layout.

## Other rules
SPEC.md and README.md give the rest.

- CR LF and a lone CR are line breaks, in an author's text or in a value, and come out as the layout's line ending. A CR LF is one break even if it's divided between two texts that touch, or that have only empty snippets between them. It's two if its halves are in different snippets, or on either side of a variable's start or end.
- A line's indentation is its leading spaces and tabs, up to the first other character, or the end of the first stop or variable. What a blank or a variable holds counts towards it inside that default or fallback, and stops counting after it. The outermost snippet is taken to begin a line, and an inserted one begins wherever it's placed.
- An empty line isn't indented, unless a stop or a variable starts or ends there, or it's the last line of the output. Trimming may then take that indentation away.
- The layout's `indent` is left as it's given, whatever the tab width and the line ending. But it's trimmed like any other text, and a CR or an LF in it is a line break to trimming.
- When an option's tabs are judged, an earlier mirror of that same choice still counts as the first option.
- A blank in a default that's given up stays if it's still mirrored elsewhere, and keeps its turn in the visiting order. Its first mirror outside any default becomes its place, or else the first in the earliest default, and it's indented like that line.
- A blank inside a mirrored default is mirrored there too, and plain text lists that range among its mirrors.
- Parts that have a circle and also expose a dropped blank are refused for the circle, unless that's dropped too.
- A variable whose name and fallback are both wrong is refused for its name.
