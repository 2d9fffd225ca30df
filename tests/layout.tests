// Fitting a snippet to the file that it's going into.
import snippets { Layout, Snippet }
import ./helpers { do_end, range }

test "each line but the first gets the indentation, unless it's empty" {
  expect do_end().to_plain(:bytes, Layout { indent: "  " }).text == "do\n\n  \ta\n  \tb\n  end"
}

test "ranges count the text as it's laid out" {
  plain = do_end().to_plain(:bytes, Layout { indent: " ", line_ending: :crlf })
  expect plain.text == "do\r\n\r\n \ta\r\n \tb\r\n end"
  expect plain.stops[0].range == range(8, 14)
  expect plain.cursor == plain.text.size
}

test "snippet text is laid out too, and the indentation is escaped like any other text" {
  snippet = Snippet([:text("a\n"), :choice("b", ["1\n2"])])
  expect snippet.to_snippet_text(Layout { indent: "$,", line_ending: :crlf })
    == "a\r\n\\$,$\{1|1\r\n$\\,2|}$0"
}

test "the line ending doesn't rewrite the given indentation" {
  indent = each("\n", "\r\n")
  plain = Snippet([:text("a\nb")]).to_plain(:bytes, Layout { indent, line_ending: :crlf })
  expect plain.text == "a\r\n{indent}b"
}
