// Asking for spaces in place of the tabs that start a line.
import snippets { Layout, Part, Plain, Snippet }
import ./helpers { do_end, range }
import ./recipes

const two_spaces = Layout { spaces_per_tab: 2 }

fn spaced(parts: [Part]) -> Text { Snippet(parts).to_plain(:bytes, two_spaces).text }

test "each tab that starts a line becomes as many spaces as are asked for, and no other does" {
  width = each(1, 3, 4, 8, 100)
  tab = " ".repeat(width)
  snippet = Snippet([:text("\t\ta\t"), :blank("b", "\t"), :choice("c", ["x", "y\tz"])])
  expect snippet.to_snippet_text(Layout { spaces_per_tab: width })
    == "{tab}{tab}a\t$\{1:\t}$\{2|x,y\tz|}$0"
}

test "the snippet's tabs can become spaces, and the given indentation is left as it is" {
  layout = Layout { indent: "\t", spaces_per_tab: 2 }
  expect do_end().to_plain(:bytes, layout).text == "do\n\n\t  a\n\t  b\n\tend"
}

test "a tab in a string literal stays a tab" {
  snippet = Snippet([:text("for row in f:\n\tcols = row.split(\"\t\")")])
  expect snippet.to_plain(:bytes, Layout { spaces_per_tab: 4 }).text
    == "for row in f:\n    cols = row.split(\"\t\")"
}

test "a choice in the middle of a line still offers a tab" {
  snippet = Snippet([:text("sep = \""), :choice("sep", ["\t", "  ", ";"]), :text("\"")])
  expect snippet.to_snippet_text(two_spaces) == "sep = \"$\{1|\t,  ,;|}\"$0"

  stop = snippet.to_plain(:bytes, two_spaces).stops[0]
  expect stop.range == range(7, 8)
  expect stop.options == ["\t", "  ", ";"]
}

test "each option is judged as if it was chosen, and what follows a choice by its first option" {
  snippet =
    Snippet([:text("class A:\n"), :choice("decorator", ["\t@a\n", "\t@b\t#\n"]), :text("\tdef f")])

  expect snippet.to_snippet_text(Layout { indent: "\t", spaces_per_tab: 2 })
    == "class A:\n\t$\{1|  @a\n\t,  @b\t#\n\t|}  def f$0"
  expect spaced([:choice("a", [" ", "x"]), :text("\t.")]) == "   ."
  expect spaced([:choice("a", ["x", "\n"]), :text("\t.")]) == "x\t."
}

test "a blank or a mirror counts as the text that it starts out with" {
  expect spaced([:mirror("p"), :text("\ta\n"), :blank("p", ""), :text("\tb")]) == "  a\n  b"
  expect spaced([:mirror("p"), :text("\ta\n"), :blank("p", "#"), :text("\tb")]) == "#\ta\n#\tb"
}

test "a default is judged at its blank's place, and a mirror copies it" {
  snippet = Snippet([:text("x"), :blank("a", "\t1\n\t2"), :text("\n"), :mirror("a")])
  plain = snippet.to_plain(:bytes, two_spaces)
  expect plain.text == "x\t1\n  2\n\t1\n  2"
  expect plain.stops[0].range == range(1, 7)
  expect plain.stops[0].mirrors == [range(8, 14)]
  expect spaced([:blank("a", "\t1"), :mirror("a")]) == "  1  1"
}

test "a cursor and the ends of an inserted snippet count as nothing" {
  inner = Part.insert(Snippet([:text("\ty")]))
  expect spaced([inner, inner]) == "  y\ty"
  expect spaced([:cursor, inner]) == "  y"
}

test "the layout's indent has no say in which tabs start a line" {
  indent = each("// ", "\t", "\n")
  plain = Snippet([:text("a\n\tb\tc")]).to_plain(:bytes, Layout { indent, spaces_per_tab: 2 })
  expect plain.text == "a\n{indent}  b\tc"
}

test "a mirror counts as the first option, even before its own choice" {
  expect Snippet([:mirror("a"), :choice("a", [" ", "\tx"])]).to_snippet_text(two_spaces)
    == "$1$\{1| ,  x|}$0"
  expect Snippet([:mirror("a"), :choice("a", ["x", "\t"])]).to_snippet_text(two_spaces)
    == "$1$\{1|x,\t|}$0"
}

fn is_in_mirror(plain: Plain, at: Int) -> Bool {
  plain.stops.any(stop => stop.mirrors.any(mirror => mirror.start <= at < mirror.end))
}

// It's proved that a mirror has its blank's text, so this looks at all the rest.
test "outside mirrors, asking for spaces changes just the tabs that start a line of the plain text" {
  var replaced = 0, kept = 0
  for sample in recipes.samples(2000, recipes.draw_mostly_white) {
    with_tabs = sample.snippet.to_plain(:bytes)
    var expected = List<u8>(), starts_line = true
    for at, byte in with_tabs.text.bytes {
      if byte is not (' ' | '\t') { starts_line = byte == '\n' }
      if is_in_mirror(with_tabs, at) { continue }

      if byte == '\t' and starts_line {
        expected.extend("  ")
        replaced += 1
      } else {
        expected.push(byte)
        if byte == '\t' { kept += 1 }
      }
    }

    with_spaces = sample.snippet.to_plain(:bytes, two_spaces)
    var found = List<u8>()
    for at, byte in with_spaces.text.bytes {
      if not is_in_mirror(with_spaces, at) { found.push(byte) }
    }

    expect found == expected
  }

  expect replaced > 1000 and kept > 1000
}
