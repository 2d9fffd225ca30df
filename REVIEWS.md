# Reviews

## 2027-01-08, at b370482
**No bug found.**

### What was tried
- A separate project added the package, and ran README.md's examples, each refusal, and cases where
  trimming meets mirrors, variables and indentation.
- 200,000 random snippets were compared with a second model, written from README.md and NOTES.md.
  They had nested defaults, links, choices, variables, CRs, emoji and text such as `${1:x}`, with
  every layout setting. Both refused the same 14,240. On the rest, both agreed on the snippet text,
  the variables, and the plain text and its stops in all three units.
- A million blanks, links, options, inserted snippets or lines each took under 2 s to build and
  write, with the layout's settings all off or all on. So did a selection of 100 MB, and defaults or
  fallbacks nested 100,000 deep, even inside another snippet.

No real editor was tried.

### For the owner to decide
These follow the written rules, but could hurt a user. `\n` is a line feed, and `\t` a tab.

1. **A mirror of several lines keeps its blank's indentation.** A blank holding `x()\ny()`, the text
   `\nif c:\n\t` and a mirror end in `if c:\n\tx()\ny()`. In Python, that `y()` is outside the `if`.
2. **The selection can lose more than white space.** With the indent `// `, the selection
   `a\n/usr/bin` comes out as `a\n// usr/bin`, without the path's first slash.
3. **Trimming leaves a line's last space for the sake of a mirror,** which is NOTES.md's open
   question. The text `# `, a blank holding `TODO: `, the text `\n# ` and a mirror give
   `# TODO: \n# TODO: `. A linter would flag the first line.
4. **Trimming leaves indentation that the package added to a value.** The text `{\n\t`, the selection
   `a();\n` and the text `\n}` give `{\n\ta();\n\t\n}`. So wrapping a selection of whole lines leaves
   a line with just a tab.
5. **A long chain of defaults that each mirror the next is costly, even with no doubling.** With
   10,000, plain text is 10 KB, but listing its mirrors takes 3 s and 1.9 GB. A chain of a million
   panics, as README.md says, and so do defaults nested 250,000 deep.
6. **Backticks aren't escaped.** The text `` `date` `` comes out as it is. That's right for the
   protocol, but TextMate's dialect takes it as a shell command. Only NOTES.md mentions backticks.

### What's called proved
README.md called it proved that a variable's value can't change how later tabs are judged. That's
true of the program, but only tested. In a scratch copy, `ending_of` in core/tabs.stet was made to
return `:nothing` for a variable. A tab after one then depended on its value, and all 171 claims were
still proved.

By reading, the claims also leave out which of a stop's places is the blank and which are its
mirrors. The claim on trimming would let it add white space at a line's end, or move a stop.
