// Mirrors within one snippet.
import snippets { Snippet }

test "a mirror has its blank's number, and takes none of its own" {
  tag = Snippet([:blank("tag", "p"), :text(" "), :mirror("tag"), :text("1"), :blank("next", "")])
  expect tag.to_snippet_text() == `${1:p} ${1}1$2$0`
}

test "a mirror that comes early doesn't change the visiting order" {
  function = Snippet([:mirror("argument"), :blank("name", "f"), :choice("argument", ["x", "y"])])
  expect function.to_snippet_text() == `$2${1:f}${2|x,y|}$0`
}

test "a default can mirror another blank, even one inside it" {
  getter = Snippet([:nested("getter", [:text("get_"), :mirror("field")]), :blank("field", "x")])
  expect getter.to_snippet_text() == `${1:get_$2}${2:x}$0`
  expect Snippet([:nested("a", [:blank("b", "x"), :mirror("b")])]).to_snippet_text()
    == `${1:${2:x}$2}$0`
}

test "a mirror of a name that no blank has is refused" {
  expect Snippet([:blank("item", ""), :mirror("itme")]) fails :unknown_name("itme")
}

test "a default that contains its own mirror is refused" {
  expect Snippet([:nested("a", [:mirror("a")])]) fails :contains_own_mirror("a")
  expect Snippet([:nested("a", [:nested("b", [:mirror("a")])])]) fails :contains_own_mirror("a")
}

test "defaults that mirror each other are refused, and the failure names one of them" {
  expect Snippet([
    :nested("bystander", [:mirror("a")]),
    :nested("a", [:mirror("b")]),
    :nested("b", [:mirror("a")]),
  ]) fails :contains_own_mirror("a")
}

test "a name can be empty, or look like a stop" {
  snippet = Snippet([:blank("", "x"), :blank("$1", "y"), :mirror(""), :mirror("$1")])
  expect snippet.to_snippet_text() == `${1:x}${2:y}$1$2$0`
  expect snippet.to_plain(:bytes).stops[0].name is some("")
}
