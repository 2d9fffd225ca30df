// One snippet placed inside another.
import snippets { Snippet }
import ./helpers { tag }

fn call_with_cursor() -> Snippet {
  Snippet([:blank("name", "f"), :text("("), :cursor, :text(")")])
}

test "an inner snippet's stops are renumbered, and so are those after it" {
  outer = Snippet([:blank("first", ""), :insert(tag()), :blank("last", "")])
  expect outer.to_snippet_text() == `$1<${2:p}></$2>$3$0`
}

test "blanks aren't linked by having the same name, or by coming from the same snippet" {
  outer = Snippet([:blank("name", "x"), :insert(tag()), :insert(tag()), :mirror("name")])
  expect outer.to_snippet_text() == `${1:x}<${2:p}></$2><${3:p}></$3>$1$0`
  expect outer.to_plain(:bytes).stops.map(stop => stop.name) == ["name", none, none]
}

test "an inner snippet's names can't be mirrored from outside" {
  expect Snippet([:insert(tag()), :mirror("name")]) fails :unknown_name("name")
}

test "the outer snippet's cursor is final wherever it stands" {
  expect Snippet([:insert(call_with_cursor()), :cursor]).to_snippet_text() == `${1:f}($2)$0`
  expect Snippet([:cursor, :insert(call_with_cursor())]).to_snippet_text() == `$0${1:f}($2)`
}

test "without one, the last inner cursor is final" {
  two = Snippet([:insert(call_with_cursor()), :insert(call_with_cursor()), :insert(tag())])
  expect two.to_snippet_text() == `${1:f}($2)${3:f}($0)<${4:p}></$4>`
  expect Snippet([:insert(two), :text(";")]).to_snippet_text()
    == `${1:f}($2)${3:f}($0)<${4:p}></$4>;`
}

test "an inner cursor is still visited after that snippet's blanks" {
  repeat = Snippet([:text("do "), :cursor, :text(" while "), :blank("test", "")])
  expect Snippet([:insert(repeat), :blank("next", ""), :cursor]).to_snippet_text()
    == "do $2 while $1$3$0"
}

test "a cursor that's inserted into a default is never final" {
  expect Snippet([:nested("value", [:insert(call_with_cursor())])]).to_snippet_text()
    == `${1:${2:f}($3)}$0`
}

test "an inserted digit doesn't join a blank's number, even past an empty snippet" {
  snippet = Snippet([:blank("a", ""), :insert(Snippet([])), :insert(Snippet([:text("7")]))])
  expect snippet.to_snippet_text() == `${1}7$0`
}
