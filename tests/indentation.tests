// What's placed on an indented line is indented to match.
import snippets { Part, Snippet }
import ./helpers { ordinary_chars }
import ./recipes

fn block(head: Str, body: Part) -> Snippet { Snippet([:text("{head} \{\n\t"), body, :text("\n}")]) }

fn plain_text(parts: [Part]) -> Text { Snippet(parts).to_plain(:bytes).text }

test "an inserted snippet is indented like the line that it's placed on, at any depth" {
  nested = block("a", :insert(block("b", :insert(block("c", :cursor)))))
  expect nested.to_plain(:bytes).text == "a \{\n\tb \{\n\t\tc \{\n\t\t\t\n\t\t}\n\t}\n}"
}

test "only the line's leading spaces and tabs count" {
  two_lines = Part.insert(Snippet([:text("a\nb")]))
  expect plain_text([:text("    old\n \t"), :text(" x = "), two_lines])
    == "    old\n \t x = a\n \t b"
  expect plain_text([:text(" "), :blank("x", ""), :text("  "), two_lines]) == "   a\n b"
}

test "an empty line stays empty, even if its two breaks were in different parts" {
  spaced = Snippet([:text("a\n"), :text("\nb")])
  expect plain_text([:text("  "), :insert(spaced)]) == "  a\n\n  b"
}

test "defaults and options are indented too, at any depth" {
  expect Snippet([
    :text("  "),
    :choice("a", ["1\n2", "3\n4"]),
    :nested("b", [:text("(\n  "), :blank("c", "5\n6"), :text("\n)")]),
  ]).to_snippet_text() == "  $\{1|1\n  2,3\n  4|}$\{2:(\n    $\{3:5\n    6}\n  )}$0"
}

test "a default can add to the indentation of the line that it starts on" {
  expect plain_text([:text(" "), :nested("a", [:text(" "), :blank("b", "1\n2")])]) == "  1\n  2"
}

test "a default's or a fallback's white space is indentation inside it, and not after it" {
  two_lines = Part.insert(Snippet([:text("p\nq")]))
  expect plain_text([:nested("a", [:text("  "), two_lines])]) == "  p\n  q"
  expect plain_text([:blank("a", "  "), two_lines]) == "  p\nq"

  inner = Part.variable("TM_FILENAME", [:text("p\nq")])
  expect plain_text([:variable("CLIPBOARD", [:text("  "), inner])]) == "  p\n  q"
  expect plain_text([:variable("CLIPBOARD", [:text("  ")]), inner]) == "  p\nq"
}

test "a mirror on another line has the very same text as its blank" {
  plain = Snippet([:text("  "), :blank("a", "1\n2"), :text("\n\t"), :mirror("a")]).to_plain(:bytes)
  expect plain.text == "  1\n  2\n\t1\n  2"
}

test "CR LF and CR are line breaks as well" {
  expect plain_text([:text(" "), :blank("a", "1\r\n2\r3"), :choice("b", ["\r\n"])])
    == " 1\n 2\n 3\n "
}

test "an inserted snippet's defaults and options are indented, and so is what follows its cursor" {
  inner = Snippet([:choice("a", ["1\n2", "3\n4"]), :blank("b", "5\n6"), :cursor, :text("\n.")])
  expect Snippet([:text("\t"), :insert(inner)]).to_snippet_text()
    == "\t$\{1|1\n\t2,3\n\t4|}$\{2:5\n\t6}$0\n\t."
}

test "a default's leading space isn't indentation in the middle of a line" {
  spaced = Part.nested("a", [:text(" "), :blank("b", "1\n2")])
  expect plain_text([:text("\tx ="), spaced]) == "\tx = 1\n\t2"
  expect plain_text([:text("\t"), :blank("x", ""), spaced]) == "\t 1\n\t2"
  expect plain_text([:text("\tx ="), :nested("outer", [spaced])]) == "\tx = 1\n\t2"
}

test "no character but a space or a tab is indentation, even if it looks blank" {
  for char in ordinary_chars() {
    expect plain_text([:text(" {char} "), :blank("a", "1\n2")]) == " {char} 1\n 2"
  }
}

test "an inserted snippet's leading space isn't indentation in the middle of a line" {
  body = Snippet([:text("\{\n\t"), :blank("body", "work();"), :text("\n}")])
  otherwise = Snippet([:text(" else "), :insert(copy body)])
  expect plain_text([:text("if (x) "), :insert(body), :insert(otherwise)])
    == "if (x) \{\n\twork();\n} else \{\n\twork();\n}"

  spaced = Snippet([:text(" "), :choice("a", ["1\n2"]), :blank("b", "3\n4")])
  expect plain_text([:text("\tx ="), :insert(copy spaced)]) == "\tx = 1\n\t23\n\t4"
  expect plain_text([:text("\t"), :insert(spaced)]) == "\t 1\n\t 23\n\t 4"
}

test "a blank that moves to a mirror's place is indented like that line" {
  inner = Snippet([
    :text("\t\t"),
    :nested("value", [:blank("item", "1\n2")]),
    :text("\n "),
    :mirror("item"),
  ])

  expect plain_text([:insert_linked(inner, [:mirror("value", "a")]), :blank("a", "")])
    == "\t\t\n 1\n 2"
}

test "an empty line stays empty, even if an inserted snippet's last break begins it" {
  statement = Part.insert(Snippet([:text("x = 1\n")]))
  expect plain_text([:text("\{\n\t"), statement, :text("\n}")]) == "\{\n\tx = 1\n\n}"
  expect plain_text([:text("\{\n\t"), statement, statement]) == "\{\n\tx = 1\n\tx = 1\n\t"
}

test "the line after an inserted snippet's final break is indented like that snippet" {
  (before, inserted, after, expected) = each(
    ("\t", "@cache\n", "def f", "\t@cache\n\tdef f"),
    ("if c:\n\t", "a()\n", "b()", "if c:\n\ta()\n\tb()"),
    ("if c:\n\t", "a()", "\nb()", "if c:\n\ta()\nb()"),
  )

  expect plain_text([:text(before), :insert(Snippet([:text(inserted)])), :text(after)]) == expected
}

test "moving the rest of a line into a snippet of its own changes nothing" {
  start = Part.text(each("", "\t", "\tx", "x\n "))
  space = Part.text(each("", " \t"))
  for sample in recipes.samples(200, recipes.draw) {
    rest = Part.insert(sample.snippet)
    expect Snippet([start, :insert(Snippet([space, rest]))]).to_snippet_text()
      == Snippet([start, space, rest]).to_snippet_text()
  }
}
