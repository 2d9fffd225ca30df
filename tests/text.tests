// Literal text and the final cursor.
import snippets { Snippet }

test "the cursor is at the end unless it's marked" {
  expect Snippet([]).to_snippet_text() == "$0"
  expect Snippet([:text("f()")]).to_snippet_text() == "f()$0"
  expect Snippet([:text("f("), :cursor, :text(")")]).to_snippet_text() == "f($0)"
}

test "a second cursor is refused" {
  expect Snippet([:cursor, :text("x"), :cursor]) fails :second_cursor
}

test "text that looks like a stop is escaped" {
  expect Snippet([:text(`${1:é} $HOME a|b,c \`)]).to_snippet_text() == `\${1:é\} \$HOME a|b,c \\$0`
}

test "backticks aren't escaped" {
  expect Snippet([:text("`date`")]).to_snippet_text() == "`date`$0"
}

test "a digit after the cursor doesn't join its number" {
  expect Snippet([:cursor, :text(""), :text("7")]).to_snippet_text() == `${0}7`
}

test "spaces and tabs at the end of a line are kept" {
  text = "a  \nb\t\n \n "
  expect Snippet([:text(text)]).to_snippet_text() == "{text}$0"
  expect Snippet([:blank("a", text)]).to_snippet_text() == "$\{1:{text}}$0"
  expect Snippet([:choice("a", [text])]).to_snippet_text() == "$\{1|{text}|}$0"
}

test "a CR LF is one line break, even if it's divided between two texts" {
  expect Snippet([:text("a\r"), :text("\nb")]).to_snippet_text() == "a\nb$0"
  expect Snippet([:text("a\r"), :text(""), :text("\n"), :text("\nb")]).to_snippet_text()
    == "a\n\nb$0"
  expect Snippet([:text("a\r"), :cursor, :text("\nb")]).to_snippet_text() == "a\n$0\nb"
  expect Snippet([:text("a\r"), :insert(Snippet([:cursor])), :text("\nb")]).to_snippet_text()
    == "a\n$0\nb"
}

test "a CR LF can be divided by an empty snippet, but not between two snippets" {
  empty = each(Snippet([]), Snippet([:text("")]), Snippet([:insert(Snippet([]))]))
  expect Snippet([:text("a\r"), :insert(empty), :text("\nb")]).to_plain(:bytes).text == "a\nb"
  expect Snippet([:text("a\r"), :insert(Snippet([:text("\nb")]))]).to_plain(:bytes).text == "a\n\nb"
  expect Snippet([:insert(Snippet([:text("a\r")])), :text("\nb")]).to_plain(:bytes).text == "a\n\nb"
}
