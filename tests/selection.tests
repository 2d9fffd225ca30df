// The selection, whose later lines already have the file's indentation.
import snippets { Layout, Part, Plain, Range, Snippet }

const selection = Part.variable("TM_SELECTED_TEXT", [])

fn with_selected(value: Text, parts: [Part], layout: Layout) -> Plain {
  Snippet(parts).to_plain(:bytes, layout, Map.of_pairs([("TM_SELECTED_TEXT", value)]))
}

test "a selected line that starts with only part of the indent loses nothing" {
  comment = "a\n/usr/bin\n//\n// \n// b"
  plain = with_selected(comment, [selection], Layout { indent: "// " })
  expect (plain.text, plain.cursor) == (comment, 22)
  expect with_selected("a\n */", [selection], Layout { indent: " * " }).text == "a\n */"
}

test "a selected line that lacks the indent isn't moved right" {
  code = "a()\nb()\n c()\n\td()"
  expect with_selected(code, [selection], Layout { indent: "  " }).text == code
}

test "wrapping a selection moves only the lines that have the indent" {
  parts: List<Part> = [
    :text("try \{\n\t"),
    selection,
    :text("\n} catch ("),
    :blank("error", "e"),
    :text(")"),
  ]
  layout = Layout { indent: "  ", spaces_per_tab: 2 }
  plain = with_selected("a();\n#if X\n \n  b();\n#endif", parts, layout)
  expect plain.text == "try \{\n    a();\n#if X\n\n    b();\n#endif\n  } catch (e)"
  expect plain.stops[0].range == Range { start: 49, end: 50 }
}

test "a selected line that stays as it is gets its line ending, and is mirrored untrimmed" {
  parts: List<Part> = [:text("\t"), :nested("s", [selection]), :text("\n"), :mirror("s")]
  layout = Layout { indent: "  ", line_ending: :crlf, trim_line_ends: true }
  plain = with_selected("a\nb \n  c", parts, layout)
  expect plain.text == "\ta\r\nb \r\n  \tc\r\n  a\r\nb \r\n  \tc"
  expect plain.stops[0].range == Range { start: 1, end: 12 }
  expect plain.stops[0].mirrors == [Range { start: 16, end: 27 }]
}

test "the selection has its own rule in a fallback, and the variable around it doesn't share that" {
  (name, expected) = each(("TM_SELECTED_TEXT", "a\nb"), ("CLIPBOARD", "a\n  b"))
  snippet = Snippet([:variable("CLIPBOARD", [selection])])
  plain = snippet.to_plain(:bytes, Layout { indent: "  " }, Map.of_pairs([(name, "a\nb")]))
  expect plain.text == expected
}
