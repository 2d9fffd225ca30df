// The selection, whose later lines already have the file's indentation.
import snippets { Layout, Part, Snippet, Unit }
import ./helpers { range, with_value }
import ./recipes

const selected: Text = "TM_SELECTED_TEXT"
const selection = Part.variable(selected, [])

test "a selection can be wrapped, and keeps its shape" {
  snippet = Snippet([
    :text("try \{\n\t"),
    selection,
    :text("\n} catch ("),
    :blank("error", "e"),
    :text(`) {}`),
  ])

  expect snippet.to_snippet_text() == "try \{\n\t$\{TM_SELECTED_TEXT}\n" + `\} catch (${1:e}) {\}$0`

  values: Map<Text, Text> = Map.of_pairs([(selected, "if (a) \{\n    b();\n\n  }")])
  plain = snippet.to_plain(:bytes, Layout { indent: "  ", spaces_per_tab: 2 }, values)
  expect plain.text == "try \{\n    if (a) \{\n      b();\n\n    }\n  } catch (e) \{}"
  expect plain.stops[0].range == range(48, 49)
}

test "the selection's later lines stay as they are, unless they're only the indent's white space" {
  (indent, value, expected) = each(
    ("\t ", "\t a\n\t  b\n\tc\n \td", "\t a\n\t  b\n\tc\n \td"),
    ("  ", "a\r  \n \r\n  b", "a\n\n\n  b"),
    ("// ", "a\n//b", "a\n//b"),
    (" é", "a\n è\n éb", "a\n è\n éb"),
  )

  plain = with_value(selected, value, [selection], Layout { indent })
  expect plain.text == expected
}

test "a selected line that starts with only part of the indent loses nothing" {
  comment = "a\n/usr/bin\n//\n// \n// b"
  plain = with_value(selected, comment, [selection], Layout { indent: "// " })
  expect (plain.text, plain.cursor) == (comment, 22)
  expect with_value(selected, "a\n */", [selection], Layout { indent: " * " }).text == "a\n */"
}

test "a selected line that lacks the indent isn't moved right" {
  code = "a()\nb()\n c()\n\td()"
  expect with_value(selected, code, [selection], Layout { indent: "  " }).text == code
}

test "wrapping a selection moves only the lines that have the indent" {
  parts: List<Part> = [
    :text("try \{\n\t"),
    selection,
    :text("\n} catch ("),
    :blank("error", "e"),
    :text(")"),
  ]
  layout = Layout { indent: "  ", spaces_per_tab: 2 }
  plain = with_value(selected, "a();\n#if X\n \n  b();\n#endif", parts, layout)
  expect plain.text == "try \{\n    a();\n#if X\n\n    b();\n#endif\n  } catch (e)"
  expect plain.stops[0].range == range(49, 50)
}

test "a selected line that stays as it is gets its line ending, and is mirrored untrimmed" {
  parts: List<Part> = [:text("\t"), :nested("s", [selection]), :text("\n"), :mirror("s")]
  layout = Layout { indent: "  ", line_ending: :crlf, trim_line_ends: true }
  plain = with_value(selected, "a\nb \n  c", parts, layout)
  expect plain.text == "\ta\r\nb \r\n  \tc\r\n  a\r\nb \r\n  \tc"
  expect plain.stops[0].range == range(1, 12)
  expect plain.stops[0].mirrors == [range(16, 27)]
}

test "the selection has its own rule in a fallback, and the variable around it doesn't share that" {
  (name, expected) = each((selected, "a\nb"), ("CLIPBOARD", "a\n  b"))
  plain = with_value(name, "a\nb", [:variable("CLIPBOARD", [selection])], Layout { indent: "  " })
  expect plain.text == expected
}

test "no other value loses its indent, and nor does the selection's fallback" {
  clipboard = Part.variable("CLIPBOARD", [])
  layout = Layout { indent: " " }
  expect with_value("CLIPBOARD", "a\n b", [clipboard], layout).text == "a\n  b"

  with_fallback = Part.variable(selected, [:text("a\n b"), clipboard])
  expect with_value("CLIPBOARD", "\n c", [with_fallback], layout).text == "a\n  b\n   c"
}

test "a selected line of white space is emptied, moved or left, by how it matches the indent" {
  (line, in_middle, at_end) = each(
    ("", "", "  \t"),
    (" ", "", "  \t"),
    ("  ", "", "  \t"),
    ("   ", "  \t ", "  \t "),
    (" \t", " \t", " \t"),
  )

  plain =
    with_value(selected, "a\n{line}\n{line}", [:text("\t"), selection], Layout { indent: "  " })
  expect plain.text == "\ta\n{in_middle}\n{at_end}"
}

test "an empty line stays empty before a selected line that lacks the indent" {
  plain = with_value(selected, "a\n\nb", [:text("\t"), selection], Layout { indent: "  " })
  expect plain.text == "\ta\n\nb"
}

test "the selection's empty last line gets the indent" {
  plain = with_value(selected, "a\n", [selection], Layout { indent: "// " })
  expect (plain.text, plain.cursor) == ("a\n// ", 5)
}

test "a mirrored selection has its ranges in each unit, with every setting of the layout" {
  (unit, end, mirror) = each(
    (Unit.bytes, 17, range(21, 36)),
    (Unit.utf16, 14, range(18, 30)),
    (Unit.code_points, 13, range(17, 28)),
  )

  snippet = Snippet([:text("\t"), :nested("s", [selection]), :text(" \n"), :mirror("s")])
  layout = Layout { indent: "  ", spaces_per_tab: 2, line_ending: :crlf, trim_line_ends: true }
  plain = snippet.to_plain(unit, layout, Map.of_pairs([(selected, "😀\n  é\nx")]))
  expect plain.text == "  😀\r\n    é\r\nx\r\n  😀\r\n    é\r\nx"
  expect plain.stops[0].range == range(2, end)
  expect plain.stops[0].mirrors == [mirror] and plain.cursor == mirror.end
}

fn try_finally() -> List<Part> {
  [:text("try:\n  "), selection, :text("\nfinally:\n  "), :blank("cleanup", "pass")]
}

test "whole lines keep their first line's indentation and their final break, even with trimming" {
  layout = Layout { indent: "  ", trim_line_ends: each(false, true) }
  expect with_value(selected, "  a()\n  b()\n", try_finally(), layout).text
    == "try:\n      a()\n    b()\n    \n  finally:\n    pass"
}

test "whole lines are wrapped in line with each other, once the selection is narrowed" {
  plain = with_value(selected, "a()\n  b()", try_finally(), Layout { indent: "  " })
  expect plain.text == "try:\n    a()\n    b()\n  finally:\n    pass"
  expect plain.stops[0].range == range(36, 40)
}

fn lines_of(text: Str) -> List<Text> {
  text.replace("\r\n", "\n").replace("\r", "\n").split('\n').map(line => copy line)
}

fn visible(text: Str) -> Text { text.replace(" ", "").replace("\t", "") }

fn line_break(layout: Layout) -> Text {
  if layout.line_ending is :crlf { "\r\n" } else { "\n" }
}

fn expect_given_back(value: Text, layout: Layout) {
  text = with_value(selected, value, [selection], layout).text
  shown = text.split_text(line_break(layout)).map(line => copy line)
  for at, line in lines_of(value) {
    if visible(line) != "" { expect shown[at] == line }
  }
}

test "just the selection gives back each line that isn't blank" (line: Text, layout: Layout) {
  for size in 0..=layout.indent.size {
    start = layout.indent.first_bytes(size)
    expect_given_back("{start}{line}\n{start}\r\n{start}{line}", layout)
  }
}

test "just the selection gives back random lines that are much like the indent" {
  for seed in 0..4000 {
    layout = Layout { ..recipes.draw_layout(u64(seed)), trim_line_ends: seed % 3 == 0 }
    for _, value in recipes.draw_values(u64(seed), layout.indent) {
      expect_given_back(value, layout)
    }
  }
}

test "wherever a value stands, its lines gain or lose nothing but indentation" {
  var checked = 0
  for sample in recipes.samples(2000, recipes.draw_ragged) {
    layout = Layout { ..sample.layout, trim_line_ends: sample.seed % 5 < 2 }

    // Nothing that's drawn has a < or a > of its own, so those show where each value is.
    values =
      Map.of(sample.values().entry_list(), entry => (copy entry.key, "<{entry.key}={entry.value}>"))

    text = sample.snippet.to_plain(:bytes, layout, values).text
    for place in text.split('<').list()[1..] {
      name = place.cut('=').0
      expect_whole("<{place.cut('>').0}>", name, values[name], layout)
      checked += 1
    }
  }

  expect checked > 2000
}

fn expect_whole(shown: Str, name: Str, value: Str, layout: Layout) {
  // The selection comes from the file, so only other values need the file's indent.
  indent = if name == "TM_SELECTED_TEXT" { "" } else { layout.indent }
  lines = lines_of(value)
  later = lines[1..].map(line => if line == "" { line } else { indent + line })
  expect visible(shown) == visible(([lines[0]] + later).join(line_break(layout)))
}
