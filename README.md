# snippets
Builds editor snippets from literal text, named blanks and other snippets. It numbers the stops,
adjusts indentation and escapes special characters. You get dollar-sign snippet text, as VS Code and
the Language Server Protocol read it, or plain text with ranges for an editor that has no snippets.

## Use it
Add this folder to your project with `stet add DIR scope/snippets`, and then:
```stet
import scope/snippets { Snippet }

fn main() {
  tag = Snippet([
    :text("<"),
    :blank("name", "p"),
    :text(">"),
    :cursor,
    :text("</"),
    :mirror("name"),
    :text(">"),
  ])
  pair = Snippet([:insert(tag), :text(" costs $"), :choice("price", ["5", "10"]), :insert(tag)])

  // <${1:p}>$2</$1> costs \$${3|5,10|}<${4:p}>$0</$4>
  Console.print(pair.to_snippet_text())

  // <p></p> costs $5<p></p> 15 19
  plain = pair.to_plain(:utf16)
  Console.print("{plain.text} {plain.stops[2].range.start} {plain.cursor}")
}
```
[demo/main.stet](demo/main.stet) is a longer example, with a link and indentation.

| Part | What it is |
|-|-|
| `:text(text)` | Literal text. |
| `:blank(name, default)` | A stop that starts out holding some text, which may be empty. |
| `:nested(name, parts)` | A stop whose default is made of parts, such as other blanks. |
| `:choice(name, options)` | A stop that offers a list, and starts out holding the first option. |
| `:mirror(name)` | Repeats this snippet's blank of that name, which may come earlier or later. |
| `:cursor` | The final cursor. With no mark here or in an inserted snippet, it's at the end. |
| `:insert(snippet)` | Another snippet, whose names stay private. |
| `:insert_linked(snippet, links)` | The same, with some of its blanks tied to names in this one. |
| `:variable(name, fallback)` | A value that the editor knows, such as the selection. See [Variables](#variables). |

| Link | What it does |
|-|-|
| `:mirror(inner, outer)` | The inner blank gives up its default, and repeats the outer one. |
| `:expose(inner, outer)` | The inner blank gets a name in the outer snippet, so that siblings and snippets further out can link to it. |

Blanks are visited in the order that they're declared, each before those that are declared in its
default. An inserted snippet's cursor is visited after its blanks. If the outer snippet marks none,
the last such cursor outside any default is the final one.

`Snippet(parts)` fails with a `Problem` for a name that's unknown, declared twice or linked twice, a
default that contains its own mirror, a choice with no options or an empty one, a second cursor, or
a cursor in a default.

It also fails, with `:exposed_blank_dropped(outer)`, if it exposes a blank in a default that's given
up, and no mirror of that blank is left in the snippet. A blank that these parts don't expose is
dropped without complaint, even if a snippet further in exposed it.

- `to_snippet_text()` returns the snippet text. **Backticks aren't escaped, so it isn't safe for
  TextMate,** which runs what's between them as a shell command.
- `to_plain(unit)` returns the `text`, its `stops` in visiting order, and the `cursor`. A stop has a
  `number`, `name`, `range`, `mirrors` and `options`. Positions count `:bytes`, `:utf16` units or
  `:code_points`.
- Both then take an optional `Layout { indent: "  ", spaces_per_tab: 4, line_ending: :crlf }`. Leave
  out `indent` for an editor that expands snippet text, since it indents by itself. Add
  `trim_line_ends: true` to [trim the ends of lines](#trimming).

A snippet, default or option of several lines is indented like the line that it's placed on. A mirror
isn't: it has its blank's text, indentation and all.

**The line after an inserted snippet's final line break is indented like that snippet.** A decorator
needs that: the text `\t`, an inserted `@cache\n` and the text `def f` give `\t@cache\n\tdef f`. But
the text `if c:\n\t`, an inserted `a()\n` and the text `b()` put `b()` inside the `if`. To avoid that,
move the break to the outer text: insert `a()`, and follow it with `\nb()`.

`spaces_per_tab` replaces a tab only if nothing but spaces and tabs comes before it on its line, in
the text as the user first sees it. So a tab in the middle of a line of code stays a tab.
- The outermost snippet begins a line, and the layout's `indent` plays no part.
- A blank or a mirror counts as the text that it starts out with, and a choice as its first option.
- A default is judged at its blank's own place, and an option as if it had been chosen. A mirror
  copies its blank, tabs and all.

## Trimming
With `Layout { trim_line_ends: true }`, both outputs lose the spaces and tabs that come just before a
line break. It's off by default. It's judged on the text as the user first sees it, after the rest of
the layout, and positions count what's left.

| Parts | Trimmed snippet text |
|-|-|
| `:text("// "), :insert(empty), :text("\n")` | `//\n$0` |
| `:blank("a", "TODO: "), :text(" \n")` | `${1:TODO:}\n$0` |
| `:text("return "), :blank("a", ""), :text(" \n")` | `return $1\n$0` |

- The white space may come from texts, inserted snippets, defaults or added indentation. A default may
  end up empty.
- Trimming works back from the line break, and halts at the cursor, or at the start of a blank or a
  mirror, since the user may put something there.
- A choice or a variable counts as one letter. Options, fallbacks and values aren't trimmed.
- The last line isn't trimmed, since the file's own text may follow it.
- A mirror still copies its blank. So **a mirrored default loses its last spaces only if they end a
  line at the blank and at every mirror.** Otherwise they stay in all of those places.

## Variables
This wraps the selection in `try`:
```stet
import scope/snippets { Layout, Snippet }

fn main() {
  wrap = Snippet([
    :text("try \{\n\t"),
    :variable("TM_SELECTED_TEXT", [:text("work();")]),
    :text("\n} catch ("),
    :blank("error", "e"),
    :text(") \{}"),
  ])

  // Its second line is a tab and ${TM_SELECTED_TEXT:work();}, which the editor fills in.
  Console.print(wrap.to_snippet_text())

  // For plain text, give the values. This selection starts after its line's two spaces.
  //   try {
  //     a();
  //     b();
  //   } catch (e) {}
  var values = Map<Text, Text>()
  values["TM_SELECTED_TEXT"] = "a();\n  b();"
  plain = wrap.to_plain(:utf16, Layout { indent: "  ", spaces_per_tab: 2 }, values)
  Console.print("  {plain.text}")
}
```
A variable can stand wherever text can, and isn't a stop. It shows its value, or its fallback if the
value is missing or empty. No character in a value is special, and values under other names are
ignored. With the default layout, write `to_plain(unit, values: values)`.

The names are `TM_SELECTED_TEXT`, `TM_CURRENT_LINE`, `TM_CURRENT_WORD`, `TM_LINE_INDEX`,
`TM_LINE_NUMBER`, `TM_FILENAME`, `TM_FILENAME_BASE`, `TM_DIRECTORY`, `TM_FILEPATH`,
`RELATIVE_FILEPATH`, `WORKSPACE_NAME`, `CLIPBOARD`, `CURRENT_YEAR`, `CURRENT_MONTH`, `CURRENT_DATE`,
`LINE_COMMENT`, `BLOCK_COMMENT_START` and `BLOCK_COMMENT_END`. Any other fails with
`:unknown_variable(name)`. A fallback is a list of texts and variables, which may be empty. Any other
part in it fails with `:invalid_fallback(name)`, which names the variable that directly holds it.

Reading the clipboard can prompt the user, so `variables()` lists the names that a snippet uses, each
once, in ASCII order. It includes those in fallbacks, and leaves out those that a link dropped.

- A fallback is laid out like a default. A value is indented and gets its line endings in the same
  way, but its tabs are never replaced.
- The selection comes from the file, so each of its lines after the first has a rule of its own:
  - If it's empty, or is only spaces and tabs that the layout's `indent` starts with, it's an empty
    line.
  - If it starts with the whole `indent` and has more after that, it loses the `indent` and is then
    indented.
  - Any other line arrives exactly as it is, apart from its line ending.
- To everything around it, a variable counts as one letter, even through a blank or a mirror. So its
  line is indented even if it shows nothing, and a tab after it stays a tab.

**The two outputs need agree only for values of one line,** since an editor indents a value of
several lines in its own way.

### Wrapping whole lines
The package can't know where a selection starts, so its first line never loses the `indent`. **If you
pass whole lines as they are, the first is indented too far.** Their final line break also leaves a
line of only white space, even with trimming.

So first narrow the range that you replace, to leave out the selection's leading white space and its
final line break. Then pass that line's indentation as the `indent`:
```stet
import scope/snippets { Layout, Snippet }

fn main() {
  wrap = Snippet([
    :text("try:\n  "),
    :variable("TM_SELECTED_TEXT", []),
    :text("\nfinally:\n  "),
    :blank("cleanup", "pass"),
  ])

  // The user has selected the whole lines "  a()\n  b()\n".
  file = "def f():\n  a()\n  b()\nf()"
  var start = 9, end = 21

  // Narrow that to "a()\n  b()".
  end = start + file[start..end].trim_suffix("\n").trim_suffix("\r").size
  start = end - file[start..end].trim_start().size
  indent = file[(file[..start].find_last('\n') else -1) + 1..start]

  var values = Map<Text, Text>()
  values["TM_SELECTED_TEXT"] = file[start..end]
  plain = wrap.to_plain(:bytes, Layout { indent }, values)
  Console.print(file[..start] + plain.text + file[end..])
}
```
It prints:
```python
def f():
  try:
    a()
    b()
  finally:
    pass
f()
```

## What's proved
These hold for every call that ends without a panic, with any parts, layout and values.

**Building a snippet** (the terms are in core/outline.stet and core/refusals.stet)
- Two places share a stop if a mirror or a link asked for that, and never otherwise. So using a name
  in two snippets links nothing, and nor does inserting a snippet twice.
- Blanks are put in visiting order, and the final cursor is chosen, as described above.
- No default in the snippet contains its own mirror, even by way of other blanks or links. A
  circle through a blank that the parts declare or expose is refused even if a link drops it.
- Every name that accepted parts declare or expose is the name of a stop.
- Parts with any of the other problems above are refused.
- Parts are refused only for a problem that they really have, and any name in the `Problem` is one
  that's at fault. For `:exposed_blank_dropped`, it's proved that the blank was dropped, and only
  tested that it was exposed.

Those are about the snippet as it's stored. Where each stop and the cursor then stand in an output is
only tested, with or without trimming. So is which of a stop's places is the blank, and which are its
mirrors.

**Snippet text**, as it's read by the protocol's grammar (core/grammar.stet)
- It's well formed, has exactly one final cursor, and has all of the snippet's stops, numbered 1, 2,
  3 and so on with no gap. Any variable in it has one of the names above.
- An escaped text or option reads back as it was written, and doesn't change what follows it. That
  all of the author's texts and options get that far is only tested.

**Plain text**, in bytes, UTF-16 units and code points
- Its stops have those same numbers, and any names that the outermost snippet declared or exposed.
- Its ranges and its cursor lie within the text.
- Every range that's listed as a mirror holds the same text as its blank's range. That every mirror
  is listed is only tested.

**Variables**
- `variables()` lists just those in the snippet as it's stored, each once and in order. That those
  are the ones in its snippet text is only tested.
- What a variable shows doesn't change the text around it. Just one part of that is proved: it can't
  change the indentation that's handed on to what follows. The rest is only tested, including which
  later tabs become spaces.
- The step that writes one of the selection's later lines loses none of its characters, if the line
  has anything but spaces and tabs. It's only tested that every line gets that far, which lines are
  indented and by what, and that other values arrive whole.

**Trimming** (the terms are in core/proofs/trimming.stet)
- In the text that the user first sees, mirrors included, the trimming step changes nothing but
  spaces and tabs that end a line. It's only tested that it removes the right ones and adds none,
  that each output then has that text, and that nothing is trimmed with the setting off.

## What isn't
- The text itself, with its options, values, fallbacks, indentation, tabs, line endings and trimming,
  is tested character for character against a model, on thousands of random snippets and layouts.
- That snippet text has the same text, ranges and mirrors as plain text is tested on random snippets
  too, with a stand-in editor. Both it and core/grammar.stet are our own readings of the protocol.
  No real editor was tried.
- Some things are checked on every call, and would panic. For example, each stop has to have a place
  in the plain text, snippet text has to be UTF-8, and indexes have to be in range. It isn't proved
  that a call never panics, or that it ends.

## Size
**These sizes hold for native builds.** A JavaScript or WebAssembly build has a much smaller stack,
and can panic by the time that defaults or fallbacks are nested 2,000 deep.

There's no set limit. A million blanks with a mirror each take about 1.5 s and 850 MB. With a
variable in each, that's about 4 s and 1.2 GB. A selection of 100 MB takes half a second. Trimming
two million lines adds about a second.
- Fallbacks nested 100,000 deep work.
- Defaults nested 100,000 deep work. By 250,000 the stack overflows, which is a panic, and may only
  come when the snippet is written out. So does a chain of a million that each mirror the next.
- Plain text spells out every mirror, so a chain of defaults that each mirror the last one twice
  doubles it at each link. Snippet text stays short and quick, with any layout.
- An inserted snippet is copied, so pass a long list of parts in one call. Adding 10,000 rows one at
  a time, each in a new snippet around the last, takes over 10 s.
