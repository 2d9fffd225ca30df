// Fitting a snippet to the file that it's going into.
import snippets { Layout, Snippet }
import ./helpers { range }

fn block() -> Snippet {
  Snippet([:text("do\n\n\t"), :blank("body", "a\nb"), :text("\nend")])
}

test "each line but the first gets the indentation, unless it's empty" {
  expect block().to_plain(:bytes, Layout { indent: "  " }).text == "do\n\n  \ta\n  \tb\n  end"
}

test "the snippet's tabs can become spaces, and the given indentation is left as it is" {
  layout = Layout { indent: "\t", spaces_per_tab: 2 }
  expect block().to_plain(:bytes, layout).text == "do\n\n\t  a\n\t  b\n\tend"
}

test "ranges count the text as it's laid out" {
  plain = block().to_plain(:bytes, Layout { indent: " ", line_ending: :crlf })
  expect plain.text == "do\r\n\r\n \ta\r\n \tb\r\n end"
  expect plain.stops[0].range == range(8, 14)
  expect plain.cursor == plain.text.size
}

test "snippet text is laid out too, and the indentation is escaped like any other text" {
  snippet = Snippet([:text("a\n"), :choice("b", ["1\n2"])])
  expect snippet.to_snippet_text(Layout { indent: "$,", line_ending: :crlf })
    == "a\r\n\\$,$\{1|1\r\n$\\,2|}$0"
}

test "each tab that starts a line becomes as many spaces as are asked for, and no other does" {
  width = each(1, 3, 4, 8, 100)
  tab = " ".repeat(width)
  snippet = Snippet([:text("\t\ta\t"), :blank("b", "\t"), :choice("c", ["x", "y\tz"])])
  expect snippet.to_snippet_text(Layout { spaces_per_tab: width })
    == "{tab}{tab}a\t$\{1:\t}$\{2|x,y\tz|}$0"
}

test "the line ending doesn't rewrite the given indentation" {
  indent = each("\n", "\r\n")
  plain = Snippet([:text("a\nb")]).to_plain(:bytes, Layout { indent, line_ending: :crlf })
  expect plain.text == "a\r\n{indent}b"
}
