# Notes

## Open questions
SPEC.md leaves these open. Each has the answer that the package gives today.
- **Which dialect is "dollar-sign snippet text"?** That of the Language Server Protocol, which is also VS Code's. TextMate's backticks mean nothing there, so they aren't escaped. Variables and transforms aren't offered.
- **What becomes of the cursor of a snippet that's placed inside another?** It's an ordinary stop, visited after that snippet's blanks. But if the outer snippet marks no cursor, the last such one outside any default is final.
- **Whose default wins when two blanks are linked?** The outer snippet's. The inner blank becomes its mirror.

## What must always hold
1. Tab visits stops 1, 2, 3 and so on, with no number skipped.
2. The cursor ends up in exactly one place.
3. Typing in one snippet's blank never changes another snippet's, unless I linked them.
4. A blank and its mirrors start out with the same text, wherever they stand and however they're indented.
5. A default that contains its own mirror is refused, even by way of other blanks or snippets.
6. My text arrives as I wrote it, apart from indentation and line endings. It's never read as a stop.
7. An editor without snippet support gets the same text and stops as one with it.
