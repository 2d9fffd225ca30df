// Trimming the spaces and tabs that end a line.
import snippets { Layout, Part, Snippet }
import ./helpers { ordinary_chars, range }
import ./recipes

const trimming = Layout { trim_line_ends: true }

fn trimmed(parts: [Part]) -> Text { Snippet(parts).to_plain(:bytes, trimming).text }

test "each line but the last loses the spaces and tabs at its end, if that's asked for" {
  snippet = Snippet([:text("// "), :insert(Snippet([:text(" ")])), :text("\nx = 1; \t\n \ny ")])
  plain = snippet.to_plain(:bytes, trimming)
  expect (plain.text, plain.cursor) == ("//\nx = 1;\n\ny ", 13)
  expect snippet.to_snippet_text(trimming) == "//\nx = 1;\n\ny $0"
  expect snippet.to_plain(:bytes).text == "//  \nx = 1; \t\n \ny "
}

test "trimming halts at an empty blank and at the cursor" {
  snippet = Snippet([:text("return "), :blank("a", ""), :text(" \n\t"), :cursor, :text(" \n}")])
  expect snippet.to_snippet_text(trimming) == "return $1\n\t$0\n\\}"

  plain = snippet.to_plain(:bytes, trimming)
  expect plain.text == "return \n\t\n}"
  expect (plain.stops[0].range, plain.cursor) == (range(7, 7), 9)
}

test "trimming halts at an empty mirror" {
  snippet = Snippet([:blank("n", ""), :text(": \nend "), :mirror("n"), :text(" \n")])
  expect snippet.to_snippet_text(trimming) == "$1:\nend $1\n$0"

  plain = snippet.to_plain(:bytes, trimming)
  expect plain.text == ":\nend \n"
  expect plain.stops[0].range == range(0, 0) and plain.stops[0].mirrors == [range(6, 6)]
}

test "trimming halts at an inner snippet's cursor, and where a default of several lines starts" {
  expect trimmed([:insert(Snippet([:text("a "), :cursor])), :text(" \n"), :cursor]) == "a \n"
  expect trimmed([:text("a "), :blank("b", " \nb"), :text(" "), :mirror("b")]) == "a \nb \nb"
}

test "a choice or a variable is one letter" {
  snippet =
    Snippet([:choice("a", ["a ", "b"]), :text(" \n// "), :variable("CLIPBOARD", []), :text(" \n")])
  expect snippet.to_snippet_text(trimming) == "$\{1|a ,b|}\n// $\{CLIPBOARD}\n$0"
  expect snippet.to_plain(:bytes, trimming).text == "a \n// \n"
  expect snippet.to_plain(:bytes, trimming, Map.of_pairs([("CLIPBOARD", "x \ny ")])).text
    == "a \n// x \ny \n"
}

test "a value of only white space is neither trimmed nor turned into spaces" {
  snippet = Snippet([:variable("CLIPBOARD", [:text("none")]), :text("\n")])
  layout = Layout { ..trimming, spaces_per_tab: 2 }
  expect snippet.to_plain(:bytes, layout, Map.of_pairs([("CLIPBOARD", "\t ")])).text == "\t \n"
}

test "a line break in an option or a fallback trims nothing, and their indentation stays" {
  part = each(Part.choice("a", [" \nb \n"]), Part.variable("CLIPBOARD", [:text(" \nb \n")]))
  expect trimmed([:text("\ta "), part, :text(" \n")]) == "\ta  \n\tb \n\t\n"
}

test "no character but a space or a tab is trimmed, even if it looks blank" {
  for char in ordinary_chars() { expect trimmed([:text(" {char} \n")]) == " {char}\n" }
}

test "the layout's indent is trimmed like any other text" {
  (indent, expected) = each(("// ", "a\n//\n// b"), (" \n", "a\n\n\n\nb"), (" \r.", "a\n\r.\n\r.b"))
  plain = Snippet([:text("a\n \nb")]).to_plain(:bytes, Layout { ..trimming, indent })
  expect plain.text == expected
}

test "a default loses its last spaces if it ends a line" {
  snippet =
    Snippet([:text("# "), :blank("a", "TODO: "), :text(" \n"), :blank("b", "pub "), :text("fn")])
  expect snippet.to_snippet_text(trimming) == "# $\{1:TODO:}\n$\{2:pub }fn$0"

  plain = snippet.to_plain(:bytes, trimming)
  expect plain.text == "# TODO:\npub fn"
  expect plain.stops.map(stop => stop.range) == [range(2, 7), range(8, 12)]
}

test "trimming comes after the rest of the layout" {
  layout = Layout { ..trimming, indent: "  ", spaces_per_tab: 2, line_ending: :crlf }
  plain = Snippet([:text("\t"), :blank("a", "a \nb\n"), :text("\nc")]).to_plain(:bytes, layout)
  expect plain.text == "  a\r\n    b\r\n\r\n  c"
  expect plain.stops[0].range == range(2, 12)
}

test "a default may end up empty, and trimming halts at its start" {
  snippet = Snippet([:nested("a", [:text("a "), :blank("b", "  ")]), :text("\n")])
  expect snippet.to_snippet_text(trimming) == "$\{1:a $2}\n$0"

  plain = snippet.to_plain(:bytes, trimming)
  expect plain.text == "a \n"
  expect plain.stops.map(stop => stop.range) == [range(0, 2), range(2, 2)]
}

test "trimming works back through the ends of several defaults" {
  expect trimmed([:nested("a", [:blank("b", "b\t"), :text(" ")]), :text("\t\n")]) == "b\n"
}

test "a mirrored default loses its last spaces only if they end a line in both places" {
  (first, second) =
    each((Part.blank("a", "a "), Part.mirror("a")), (Part.mirror("a"), Part.blank("a", "a ")))
  expect trimmed([first, :text(" \n"), second, :text(" \n")]) == "a\na\n"
  expect trimmed([first, :text(" \n"), second, :text("b\n")]) == "a \na b\n"
  expect trimmed([first, :text("b\n"), second, :text(" \n")]) == "a b\na \n"
  expect trimmed([first, :text(" \n"), second, :cursor, :text("\n")]) == "a \na \n"
  expect trimmed([first, :text(" \n"), second]) == "a \na "
}

test "a mirrored default's earlier lines are trimmed wherever it stands" {
  expect trimmed([:blank("a", "1 \n2 "), :mirror("a"), :text(".")]) == "1\n2 1\n2 ."
}

test "a blank at the end of a default keeps its last spaces if that default has to" {
  outer = Part.nested("outer", [:blank("inner", "a "), :text("\t")])
  expect trimmed([outer, :text("\n"), :mirror("outer"), :text("\n")]) == "a\na\n"
  expect trimmed([outer, :text("\n"), :mirror("outer"), :text("b")]) == "a \t\na \tb"
  expect trimmed([outer, :text("\n"), :mirror("inner"), :text("b")]) == "a \na b"
}

test "a linked blank counts as a mirror, and a mirror that's dropped doesn't count" {
  line = Part.blank("a", "a ")
  linked = Part.insert_linked(Snippet([:blank("b", ""), :text("b")]), [:mirror("b", "a")])
  expect trimmed([line, :text("\n"), linked]) == "a \na b"

  inner = Snippet([line, :text("\n"), :nested("b", [:mirror("a"), :text("b")])])
  expect trimmed([:insert_linked(inner, [:mirror("b", "c")]), :blank("c", "c")]) == "a\ncc"
}

test "each line of a random snippet loses only white space at its end, and the last loses nothing" {
  var shortened = 0
  for sample in recipes.samples(2000, recipes.draw_ragged) {
    snippet = sample.snippet
    values = sample.values()
    whole = split_at_cr_and_lf(snippet.to_plain(:bytes, sample.layout, values).text)
    left = split_at_cr_and_lf(snippet.to_plain(:bytes, sample.trimming_layout(), values).text)
    expect left.size == whole.size and left.last() == whole.last()
    for at, line in whole {
      expect line.strip_prefix(left[at]) is some(lost)
        and lost.bytes.all(byte => byte is (' ' | '\t'))
      if line != left[at] { shortened += 1 }
    }
  }

  expect shortened > 5000
}

// A CR LF splits twice, since trimming can bring together a CR and an LF that were apart.
fn split_at_cr_and_lf(text: Str) -> List<Text> {
  text.replace("\r", "\n").split('\n').map(line => copy line)
}
