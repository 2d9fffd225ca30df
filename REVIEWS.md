# Reviews

## 2027-01-08, at b370482
**No bug found.**

### What was tried
- A separate project added the package, and ran README.md's examples, each refusal, and cases where
  trimming meets mirrors, variables and indentation.
- 200,000 random snippets were compared with a second model, written from README.md and NOTES.md.
  They had nested defaults, links, choices, variables, CRs, emoji and text such as `${1:x}`, with
  every layout setting. Both refused the same 14,240. On the rest, both agreed on the snippet text,
  the variables, and the plain text and its stops in all three units.
- A million blanks, links, options, inserted snippets or lines each took under 2 s to build and
  write, with the layout's settings all off or all on. So did a selection of 100 MB, and defaults or
  fallbacks nested 100,000 deep, even inside another snippet.

No real editor was tried.

### For the owner to decide
These follow the written rules, but could hurt a user. `\n` is a line feed, and `\t` a tab.

1. **A mirror of several lines keeps its blank's indentation.** A blank holding `x()\ny()`, the text
   `\nif c:\n\t` and a mirror end in `if c:\n\tx()\ny()`. In Python, that `y()` is outside the `if`.
2. **The selection can lose more than white space.** With the indent `// `, the selection
   `a\n/usr/bin` comes out as `a\n// usr/bin`, without the path's first slash.
3. **Trimming leaves a line's last space for the sake of a mirror,** which is NOTES.md's open
   question. The text `# `, a blank holding `TODO: `, the text `\n# ` and a mirror give
   `# TODO: \n# TODO: `. A linter would flag the first line.
4. **Trimming leaves indentation that the package added to a value.** The text `{\n\t`, the selection
   `a();\n` and the text `\n}` give `{\n\ta();\n\t\n}`. So wrapping a selection of whole lines leaves
   a line with just a tab.
5. **A long chain of defaults that each mirror the next is costly, even with no doubling.** With
   10,000, plain text is 10 KB, but listing its mirrors takes 3 s and 1.9 GB. A chain of a million
   panics, as README.md says, and so do defaults nested 250,000 deep.
6. **Backticks aren't escaped.** The text `` `date` `` comes out as it is. That's right for the
   protocol, but TextMate's dialect takes it as a shell command. Only NOTES.md mentions backticks.

### What's called proved
README.md called it proved that a variable's value can't change how later tabs are judged. That's
true of the program, but only tested. In a scratch copy, `ending_of` in core/tabs.stet was made to
return `:nothing` for a variable. A tab after one then depended on its value, and all 171 claims were
still proved.

By reading, the claims also leave out which of a stop's places is the blank and which are its
mirrors. The claim on trimming would let it add white space at a line's end, or move a stop.

## 2027-01-08, second review, at 7bfd622
**No bug found.**

### What was tried
The first review compared the package with a model of its rules. This one used known answers, and
other ways to build it.
- 2,226 real source files (Go, Python, C, Perl, Vim script and shell) had up to 600 lines each cut
  into inserted snippets, defaults, choices, fallbacks and values, with repeated words as linked
  blanks. Each was cut three ways, with random layouts and units. All 6,678 came back as the file's
  own text in that layout, and all 200,413 stops and their mirrors were in the right places.
- 60,000 random snippets, of which 51,521 were accepted, were each changed in ways that shouldn't
  matter, and none did. They were wrapped in another snippet, had their texts cut into characters
  with empty snippets between, were written with CR or CR LF, had their links reversed, and were
  given names such as `$1` or the empty one. Trimming changed only white space that ends a line,
  and made no text longer.
- Built for JavaScript and for WebAssembly, it gave the same answers as natively on 27,000 calls.
- Fallbacks nested 100,000 deep inside defaults nested as deep work natively, in tasks and in a
  development build too. Twelve shapes of a million parts or repeats each took about 3 s at most to
  build and write three times. They included mirrors of one choice, cursors, and blanks that a link
  moves to their mirrors.
- `stet release` passes.

Again, no real editor was tried.

### For the owner to decide
The first review's six cases are still open, so these go on from 7. `\n` is a line feed, and `\t` a
tab.

7. **An inserted snippet that ends in a line break indents the outer snippet's next line.** The text
   `if c:\n\t`, an inserted `a()\n` and the text `b()` give `if c:\n\ta()\n\tb()`. In Python, that
   `b()` is inside the `if`. Move the break from the inner snippet to the outer text, and it's
   outside. A snippet that's read from a file usually ends in a break.
8. **A selection of whole lines is misaligned, if `indent` is how the user's line is indented.** The
   text `try:\n  ` and the selection `  a()\n  b()`, with an indent of two spaces, put `a()` after
   six spaces and `b()` after four, since only the later lines lose the indent. It's right with an
   empty indent. README.md doesn't say to pass only the white space before the selection's start.
9. **A line of the selection that's indented less than `indent` is moved right.** With an indent of
   two spaces, a snippet of just the selection turns `a()\nb()` into `a()\n  b()`. In Python, that
   pulls `b()` into the block that it had left.
10. **A mirror can start a line with a tab, though spaces were asked for.** The text `x =`, a blank
    holding `\ty`, the text `\n` and a mirror give `x =\ty\n\ty`, with `spaces_per_tab: 4`.
11. **README.md's depths hold only natively.** It says that defaults nested 100,000 deep work. Under
    Node, a JavaScript build works at 2,000 and panics at 5,000, and a WebAssembly build works at
    1,000 and panics at 2,000. That isn't counted as a bug, since README.md offers the package only
    to Stet programs and no real snippet is that deep. But a VS Code extension would use such a
    build.
12. **NOTES.md says that what a blank holds doesn't count towards a line's indentation, but inside
    that blank it does.** A default of two spaces and an inserted `p\nq`, at the start of a line,
    gives `  p\n  q`, where the note as written gives `  p\nq`. The program's answer looks the better
    one, and tests/indentation.tests asks for it, so it's probably the note that should change.

## 2027-01-08, the owner's decisions
None of the twelve cases is open now. Cases 2 and 9 were faults, and are fixed. The other answers
stand. README.md now warns of cases 4, 6, 7, 8 and 11, and NOTES.md is corrected for case 12.
