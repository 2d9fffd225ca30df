# snippets
This package builds code snippets for editor extensions. A snippet is a piece of text with places
for the user to fill in. You make one from literal text, those places and other snippets, and the
package numbers the places, adjusts the indentation and escapes special characters.

- A **stop** is a place that the user visits by pressing Tab. Stops are numbered from 1.
- A **blank** is a stop that you give a name. The text that it starts out with is its **default**.
- A **mirror** repeats a blank's text somewhere else, and changes as the user types in that blank.
- The **final cursor** is where the user ends up, after the last stop.

A snippet has two outputs. **Snippet text** is the dollar-sign syntax that VS Code and the Language
Server Protocol read, without its transforms. **Plain text** is what the user first sees, along with
where each stop is, for an editor that has no snippets.

## Use it
Add this folder to your project with `stet add DIR scope/snippets`. This program builds a snippet
for an HTML tag, uses it twice in a larger one, and writes both outputs:
```stet
import scope/snippets { Snippet }

fn main() {
  tag = Snippet([
    :text("<"),
    :blank("name", "p"),
    :text(">"),
    :cursor,
    :text("</"),
    :mirror("name"),
    :text(">"),
  ])
  pair = Snippet([:insert(tag), :text(" costs $"), :choice("price", ["5", "10"]), :insert(tag)])
  Console.print(pair.to_snippet_text())

  plain = pair.to_plain(:utf16)
  Console.print(plain.text)
  Console.print("The price is at {plain.stops[2].range.start}, and the cursor at {plain.cursor}.")
}
```
It prints:
```text
<${1:p}>$2</$1> costs \$${3|5,10|}<${4:p}>$0</$4>
<p></p> costs $5<p></p>
The price is at 15, and the cursor at 19.
```
The two tags get different numbers, so typing in one leaves the other alone.
[demo/main.stet](demo/main.stet) is a longer example, which ties two snippets together and indents
one of them.

## Building a snippet
`Snippet(parts)` takes a list of these parts:

| Part | What it is |
|-|-|
| `:text(text)` | Literal text. |
| `:blank(name, default)` | A blank whose default is some text, which may be empty. |
| `:nested(name, parts)` | A blank whose default is made of parts, such as other blanks. |
| `:choice(name, options)` | A blank that offers a list, and starts out holding the first option. |
| `:mirror(name)` | A mirror of this snippet's blank of that name, which may come earlier or later. |
| `:cursor` | The final cursor. With no mark here or in an inserted snippet, it's at the end. |
| `:insert(snippet)` | Another snippet, whose names stay private. |
| `:insert_linked(snippet, links)` | The same, with some of its blanks tied to names in this one. |
| `:variable(name, fallback)` | A value that the editor knows, such as the selection, or else the fallback. See [Variables](#variables). |

Blanks are visited in the order that they're declared, each before those that are declared in its
default. An inserted snippet's cursor becomes a stop, which is visited after its blanks. But if the
outer snippet marks no cursor, the last such cursor outside any default is the final one.

A **link** ties a blank of an inserted snippet, by its `inner` name, to a name in the `outer` one:

| Link | What it does |
|-|-|
| `:mirror(inner, outer)` | The inner blank gives up its default, and becomes a mirror of the outer one. |
| `:expose(inner, outer)` | The inner blank gets a name in the outer snippet, so that siblings and snippets further out can link to it. |

When a blank gives up its default, the blanks in that default are dropped too, unless they're still
mirrored elsewhere.

`Snippet(parts)` fails with a `Problem` for a name that's unknown, declared twice or linked twice, a
default that contains its own mirror, a choice with no options or an empty one, a second cursor, a
cursor in a default, or a variable with a wrong name or fallback.

It also fails, with `:exposed_blank_dropped(outer)`, if it exposes a blank in a default that's given
up, and no mirror of that blank is left in the snippet. A blank that these parts don't expose is
dropped without complaint, even if a snippet further in exposed it.

## Writing it out
`to_snippet_text()` returns the snippet text. **Backticks aren't escaped, so it isn't safe for
TextMate,** which runs what's between them as a shell command.

`to_plain(unit)` returns the `text`, its `stops` in visiting order, and the final `cursor`. The unit
says whether positions count `:bytes`, `:utf16` units or `:code_points`. Each stop has a `number`, a
`range`, the ranges of its `mirrors`, and a choice's `options`. It has a `name` only if the
outermost snippet declared or exposed it.

## Layout
A `Layout` fits a snippet to the file that it's going into. Both outputs take one as an optional
argument, as in `to_snippet_text(Layout { spaces_per_tab: 4 })` or
`to_plain(:utf16, Layout { indent: "  ", line_ending: :crlf })`.

| Field | Default | What it does |
|-|-|-|
| `indent` | `""` | It indents the lines after the first. It's usually how the user's line is indented. |
| `spaces_per_tab` | `none` | It replaces each tab that starts a line with this many spaces. |
| `line_ending` | `:lf` | It says whether line breaks are written as `:lf` or `:crlf`. |
| `trim_line_ends` | `false` | It removes the spaces and tabs that end a line. |

Leave out `indent` for an editor that expands snippet text, since it indents by itself.

### Indentation
With any layout, a snippet, default or option of several lines is indented like the line that it's
placed on. A mirror isn't: it has its blank's text, indentation and all.

**The line after an inserted snippet's final line break is indented like that snippet.** A decorator
needs that: the text `\t`, an inserted `@cache\n` and the text `def f` give `\t@cache\n\tdef f`. But
the text `if c:\n\t`, an inserted `a()\n` and the text `b()` put `b()` inside the `if`. To avoid
that, move the break to the outer text: insert `a()`, and follow it with `\nb()`.

### Tabs
`spaces_per_tab` replaces a tab only if nothing but spaces and tabs comes before it on its line, in
the text as the user first sees it. So a tab in the middle of a line of code stays a tab.
- The outermost snippet begins a line, and the layout's `indent` plays no part.
- A blank or a mirror counts as the text that it starts out with, and a choice as its first option.
- A default is judged at its blank's own place, and an option as if it had been chosen. A mirror
  copies its blank, tabs and all.

### Trimming
With `Layout { trim_line_ends: true }`, both outputs lose the spaces and tabs that come just before
a line break. It's off by default. It's judged on the text as the user first sees it, after the rest
of the layout, and positions count what's left.

| Parts | Trimmed snippet text |
|-|-|
| `:text("// "), :insert(empty), :text("\n")` | `//\n$0` |
| `:blank("a", "TODO: "), :text(" \n")` | `${1:TODO:}\n$0` |
| `:text("return "), :blank("a", ""), :text(" \n")` | `return $1\n$0` |

- The white space may come from texts, inserted snippets, defaults or added indentation. A default
  may end up empty.
- Trimming works back from the line break, and halts at the cursor, or at the start of a blank or a
  mirror, since the user may put something there.
- A choice or a variable counts as one letter, even through a mirror. Options, fallbacks and values
  aren't trimmed, and nor is the indentation that they're given.
- The last line isn't trimmed, since the file's own text may follow it.
- A mirror still copies its blank. So **a mirrored default loses its last spaces only if they end a
  line at the blank and at every mirror,** including a mirror of a default around it. Otherwise they
  stay in all of those places.

### How variables are laid out
A [variable](#variables) shows either a value from the editor or its fallback.
- A fallback is laid out like a default. A value is indented and gets its line endings in the same
  way, but its tabs are never replaced.
- The selection comes from the file, so each of its lines after the first has a rule of its own:
  - If it's empty, or is only spaces and tabs that the layout's `indent` starts with, it's an empty
    line.
  - If it starts with the whole `indent` and has more after that, it loses the `indent` and is then
    indented.
  - Any other line arrives exactly as it is, apart from its line ending.
- To everything around it, a variable counts as one letter, even through a blank or a mirror. So its
  line is indented even if it shows nothing, and a tab after it stays a tab.

## Variables
A variable stands for a value that the editor knows, such as the selected text or the file's name.
This program wraps the selection in `try`:
```stet
import scope/snippets { Layout, Snippet }

fn main() {
  wrap = Snippet([
    :text("try \{\n\t"),
    :variable("TM_SELECTED_TEXT", [:text("work();")]),
    :text("\n} catch ("),
    :blank("error", "e"),
    :text(") \{}"),
  ])

  // Its second line is a tab and ${TM_SELECTED_TEXT:work();}, which the editor fills in.
  Console.print(wrap.to_snippet_text())

  // For plain text, give the values. This selection starts after its line's two spaces.
  //   try {
  //     a();
  //     b();
  //   } catch (e) {}
  var values = Map<Text, Text>()
  values["TM_SELECTED_TEXT"] = "a();\n  b();"
  plain = wrap.to_plain(:utf16, Layout { indent: "  ", spaces_per_tab: 2 }, values)
  Console.print("  {plain.text}")
}
```
A variable can stand wherever text can, and isn't a stop. It shows its value, or its fallback if the
value is missing or empty. No character in a value is special, and values under other names are
ignored. With the default layout, write `to_plain(unit, values: values)`.

The names are `TM_SELECTED_TEXT`, `TM_CURRENT_LINE`, `TM_CURRENT_WORD`, `TM_LINE_INDEX`,
`TM_LINE_NUMBER`, `TM_FILENAME`, `TM_FILENAME_BASE`, `TM_DIRECTORY`, `TM_FILEPATH`,
`RELATIVE_FILEPATH`, `WORKSPACE_NAME`, `CLIPBOARD`, `CURRENT_YEAR`, `CURRENT_MONTH`, `CURRENT_DATE`,
`LINE_COMMENT`, `BLOCK_COMMENT_START` and `BLOCK_COMMENT_END`. Any other fails with
`:unknown_variable(name)`. A fallback is a list of texts and variables, which may be empty. Any
other part in it fails with `:invalid_fallback(name)`, which names the variable that directly holds
it.

Reading the clipboard can prompt the user, so `variables()` lists the names in the snippet text,
each once, in ASCII order. It includes those in fallbacks, and leaves out those that a link dropped.

**The two outputs need agree only for values of one line,** since an editor indents a value of
several lines in its own way.

### Wrapping whole lines
The package can't know where a selection starts, so its first line never loses the `indent`. **If
you pass whole lines as they are, the first is indented too far.** Their final line break also
leaves a line of only white space, even with trimming.

So first narrow the range that you replace, to leave out the selection's leading white space and its
final line break. Then pass that line's indentation as the `indent`:
```stet
import scope/snippets { Layout, Snippet }

fn main() {
  wrap = Snippet([
    :text("try:\n  "),
    :variable("TM_SELECTED_TEXT", []),
    :text("\nfinally:\n  "),
    :blank("cleanup", "pass"),
  ])

  // The user has selected the whole lines "  a()\n  b()\n".
  file = "def f():\n  a()\n  b()\nf()"
  var start = 9, end = 21

  // Narrow that to "a()\n  b()".
  end = start + file[start..end].trim_suffix("\n").trim_suffix("\r").size
  start = end - file[start..end].trim_start().size
  indent = file[(file[..start].find_last('\n') else -1) + 1..start]

  var values = Map<Text, Text>()
  values["TM_SELECTED_TEXT"] = file[start..end]
  plain = wrap.to_plain(:bytes, Layout { indent }, values)
  Console.print(file[..start] + plain.text + file[end..])
}
```
It prints:
```python
def f():
  try:
    a()
    b()
  finally:
    pass
f()
```

## What's proved
These hold for every call that ends without a panic, with any parts, layout and values.

**The snippet that's built,** as it's stored before either output is written
- Two places share a stop if a mirror or a link asked for that, and never otherwise. So using a name
  in two snippets links nothing, and nor does inserting a snippet twice.
- Blanks are put in visiting order, and the final cursor is chosen, as described above.
- No default in the snippet contains its own mirror, even by way of other blanks or links. Such a
  circle through a blank that the parts declare or expose is refused even if a link drops it.
- Every name that accepted parts declare or expose is the name of a stop.
- Parts with any of the other problems above are refused.
- Parts are refused only for a problem that they really have, and any name in the `Problem` is one
  that's at fault. For `:exposed_blank_dropped`, this says just that the blank was dropped.
- `variables()` lists just the variables in the stored snippet, each once and in order.

**Snippet text,** as it's read by the protocol's grammar
- It's well formed, has exactly one final cursor, and has all of the snippet's stops, numbered 1, 2,
  3 and so on with no gap. Any variable in it has one of the names above.
- A text or an option that has been escaped reads back as it was, and doesn't change what follows
  it.

**Plain text,** in bytes, UTF-16 units and code points
- Its stops have those same numbers, and any names that the outermost snippet declared or exposed.
- Its ranges and its cursor lie within the text.
- Every range that's listed as a mirror holds the same text as its blank's range.

**Three steps of the layout**
- What a variable shows can't change the indentation that's handed on to what follows it.
- The step that writes one of the selection's later lines loses none of its characters, if the line
  has anything but spaces and tabs.
- In the text that the user first sees, mirrors included, the trimming step changes nothing but
  spaces and tabs that end a line.

The main claims are in snippets.stet. Their terms are defined in core/outline.stet,
core/refusals.stet, core/grammar.stet and core/plain.stet, and trimming's in
core/proofs/trimming.stet.

## What's only tested
Besides the cases that are written out, the tests try thousands of random snippets and layouts. They
compare the outputs with a slow model, character for character, and read snippet text with a
stand-in editor. Both that editor and core/grammar.stet are our own readings of the protocol. **No
real editor was tried.**

None of these is proved:
- **The text itself is right,** with its options, values, fallbacks, indentation, tabs and line
  endings. All of the author's texts and options reach it, and are escaped in snippet text.
- **Each stop and the cursor stand in the right place** in an output, with or without trimming. The
  right one of a stop's places is its blank, and plain text lists all the others as mirrors.
- **The two outputs agree** on the text, the ranges and the mirrors.
- **`:exposed_blank_dropped` names a blank that was exposed.**
- **`variables()` lists the variables that are in the snippet text.**
- **What a variable shows doesn't change the text around it,** such as which later tabs become
  spaces.
- **A value arrives whole.** Every line of the selection is written, and the right ones are
  indented, by the right text.
- **Trimming removes the right spaces and tabs, and adds none.** Each output then has that text, and
  nothing is trimmed with the setting off.

Nor is it proved that a call never panics, or that it ends. Some things are checked on every call,
and would panic. For example, each stop has to have a place in the plain text, snippet text has to
be UTF-8, and indexes have to be in range.

## Size
**These sizes hold for native builds.** A JavaScript or WebAssembly build has a much smaller stack,
and can panic by the time that defaults or fallbacks are nested 2,000 deep.

There's no set limit, and nothing is refused for its size. A million blanks with a mirror each take
about 1.5 s and 850 MB. With a variable in each, that's about 4 s and 1.2 GB. A selection of 100 MB
takes half a second. Trimming two million lines adds about a second.
- Fallbacks nested 100,000 deep work.
- Defaults nested 100,000 deep work. By 250,000 the stack overflows, which is a panic, and may only
  come when the snippet is written out. So does a chain of a million that each mirror the next.
- Plain text spells out every mirror, so a chain of defaults that each mirror the last one twice
  doubles it at each link. Snippet text stays short and quick, with any layout.
- Plain text for a long chain of defaults that each mirror the next is costly, even with no
  doubling. With 10,000, the text is 10 KB, but listing its mirrors takes 3 s and 1.9 GB.
- An inserted snippet is copied, so pass a long list of parts in one call. Adding 10,000 rows one at
  a time, each in a new snippet around the last, takes over 10 s.
