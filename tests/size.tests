// Snippets far larger than anyone would type, which a program might still generate.
import snippets { Layout, Part, Snippet }
import ./helpers { range }

const every_setting = Layout {
  indent: " ",
  spaces_per_tab: 2,
  line_ending: :crlf,
  trim_line_ends: true,
}

// Returns blanks named 1 to `length`, each followed by `after`. Each one's default is made from a
// mirror of the one before, so the chain needs a blank named 0.
fn chain(length: Size, default: fn(Part) -> List<Part>, after: [Part] = []) -> List<Part> {
  var parts = List<Part>()
  for link in 1..=length {
    parts.push(:nested("{link}", default(:mirror("{link - 1}"))))
    parts.extend(after)
  }

  parts
}

fn doubling_chain(length: Size) -> List<Part> { chain(length, mirror => [mirror, mirror]) }

test "a snippet can hold 20,000 others, each linked to it" {
  row = Snippet([:blank("table", ""), :text(".\n"), :blank("column", "c")])
  var parts: List<Part> = [:blank("table", "t")]
  for _ in 0..20_000 {
    parts.push(:insert_linked(copy row, [:mirror("table", "table")]))
  }

  snippet = Snippet(parts)
  expect snippet.to_snippet_text().ends_with("$1.\n$\{20001:c}$0")
  expect snippet.to_plain(:utf16).stops[0].mirrors.size == 20_000
}

test "defaults can be nested 2,000 deep, and a mirror at the bottom is still found" {
  var harmless: List<Part> = [:text("x")], circular: List<Part> = [:mirror("1999")]
  for level in 0..2000 {
    harmless = [:nested("{level}", harmless)]
    circular = [:nested("{level}", circular)]
  }

  expect Snippet(harmless).to_plain(:bytes).stops.size == 2000
  expect Snippet(circular) fails :contains_own_mirror("1999")
}

test "defaults can be nested 100,000 deep, in both outputs" {
  (layout, text) = each((Layout {}, "a \n\tb"), (every_setting, "a\r\n   b"))
  depth = 100_000
  var parts: List<Part> = [:text("a \n\tb")]
  for level in 0..depth { parts = [:nested("{level}", parts)] }

  snippet = Snippet(parts)
  starts = List.filled_by(depth, level => "$\{{level + 1}:").join("")
  expect snippet.to_snippet_text(layout) == starts + text + "}".repeat(depth) + "$0"

  plain = snippet.to_plain(:bytes, layout)
  expect plain.text == text and plain.stops.size == depth
  expect plain.stops.all(stop => stop.range == range(0, text.size))
}

test "a chain of mirrors that doubles at each link is checked without being written out" {
  var parts: List<Part> = [:blank("0", "x")]
  parts.append(doubling_chain(200))

  expect Snippet(parts).to_snippet_text().ends_with("$\{201:$200$200}$0")
}

test "defaults nested 2,000 deep can each add to the indentation" {
  var parts: List<Part> = [:blank("innermost", "a\nb")]
  for level in 0..2000 { parts = [:nested("{level}", [Part.text(" ")] + parts)] }

  indent = " ".repeat(2000)
  expect Snippet(parts).to_plain(:bytes).text == "{indent}a\n{indent}b"
}

test "a tab after a doubling chain of mirrors is judged without writing the chain out" {
  (first, tab) = each(("x", "\t"), (" ", "  "), ("", "  "), ("x\n", "  "))
  var parts: List<Part> = [:mirror("200"), :text("\t."), :blank("0", first)]
  parts.append(doubling_chain(200))

  text =
    Snippet(parts).to_snippet_text(Layout { indent: " ", spaces_per_tab: 2, line_ending: :crlf })
  expect text.starts_with("$201{tab}.") and text.ends_with("$\{201:$200$200}$0")
}

test "a tab can come after a chain of 200,000 mirrors" {
  var parts: List<Part> = [:mirror("200000"), :text("\t."), :blank("0", "")]
  parts.append(chain(200_000, mirror => [mirror]))

  expect Snippet(parts).to_snippet_text(Layout { spaces_per_tab: 2 }).starts_with("$200001  .")
}

test "fallbacks can be nested 2,000 deep, and each add to a value's indentation" {
  var parts: List<Part> = [:variable("CLIPBOARD", [])]
  for _ in 0..2000 { parts = [:variable("TM_FILENAME", [Part.text(" ")] + parts)] }

  snippet = Snippet(parts)
  indent = " ".repeat(2000)
  expect snippet.variables() == ["CLIPBOARD", "TM_FILENAME"]
  expect snippet.to_plain(:bytes, values: Map.of_pairs([("CLIPBOARD", "a\nb")])).text
    == "{indent}a\n{indent}b"
}

test "fallbacks can be nested 100,000 deep, in both outputs" {
  (layout, text) = each((Layout {}, "a\n\tb"), (every_setting, "a\r\n   b"))
  depth = 100_000
  var parts: List<Part> = [:variable("TM_SELECTED_TEXT", [:text("a\n\tb")])]
  for _ in 0..depth { parts = [:variable("CLIPBOARD", parts)] }

  snippet = Snippet(parts)
  expect snippet.variables() == ["CLIPBOARD", "TM_SELECTED_TEXT"]
  expect snippet.to_snippet_text(layout)
    == "$\{CLIPBOARD:".repeat(depth) + "$\{TM_SELECTED_TEXT:{text}}" + "}".repeat(depth) + "$0"
  expect snippet.to_plain(:bytes, layout).text == text
  expect snippet.to_plain(:bytes, layout, Map.of_pairs([("TM_SELECTED_TEXT", "s")])).text == "s"
}

test "a variable under a doubling chain of mirrors is found without writing the chain out" {
  var parts: List<Part> = [:mirror("200"), :text("\t."), :nested("0", [:variable("CLIPBOARD", [])])]
  parts.append(doubling_chain(200))

  snippet = Snippet(parts)
  expect snippet.variables() == ["CLIPBOARD"]
  expect snippet.to_snippet_text(Layout { spaces_per_tab: 2 }).starts_with("$201\t.")
}

test "a default under a doubling chain of mirrors is trimmed without writing the chain out" {
  (after, default) = each(("\n", "x"), (".", "x "))
  var parts: List<Part> = [:mirror("200"), :text(after), :blank("0", "x "), :text("\n")]
  parts.append(chain(200, mirror => [mirror, :text(" \n"), mirror], after: [:text("\n")]))

  text = Snippet(parts).to_snippet_text(Layout { trim_line_ends: true })
  expect text.starts_with("$201{after}$\{1:{default}}\n")
    and text.ends_with("$\{201:$200\n$200}\n$0")
}

test "a default keeps its last space for the sake of a mirror 200,000 links away" {
  var parts: List<Part> = [:mirror("200000"), :text("."), :blank("0", "x "), :text(" \n")]
  parts.append(chain(200_000, mirror => [mirror], after: [:text("\n")]))

  text = Snippet(parts).to_snippet_text(Layout { trim_line_ends: true })
  expect text.starts_with("$200001.$\{1:x }\n")
}
