// Blanks, defaults and choices.
import snippets { Snippet }

test "blanks are numbered in the order that they're written" {
  call = Snippet([:blank("name", "f"), :text("("), :blank("arguments", ""), :text(")")])
  expect call.to_snippet_text() == `${1:f}($2)$0`
}

test "a blank comes before those in its default" {
  call = Snippet([:nested("call", [:text("f("), :blank("x", "1"), :text(")")]), :blank("y", "")])
  expect call.to_snippet_text() == `${1:f(${2:1})}$3$0`
}

test "a digit after an empty blank doesn't join its number" {
  expect Snippet([:blank("tens", ""), :text("0")]).to_snippet_text() == `${1}0$0`
}

test "a default and an option each have their own escapes" {
  expect Snippet([:blank("a", `$},|\`)]).to_snippet_text() == `${1:\$\},|\\}$0`
  expect Snippet([:choice("a", [`$},|\`, "b"])]).to_snippet_text() == `${1|$}\,\|\\,b|}$0`
}

test "a choice that snippet text can't express is refused" {
  expect Snippet([:choice("a", [])]) fails :no_options("a")
  expect Snippet([:choice("a", ["pub ", ""])]) fails :empty_option("a")
}

test "a name is used once, even inside a default" {
  expect Snippet([:blank("a", ""), :choice("a", ["x"])]) fails :duplicate_name("a")
  expect Snippet([:nested("a", [:blank("a", "")])]) fails :duplicate_name("a")
}

test "the cursor can't be inside a default" {
  expect Snippet([:nested("a", [:cursor])]) fails :cursor_in_default
}

test "a choice keeps all of its options in order, even those that repeat" {
  level = Snippet([:choice("level", ["warn", "debug", "info", "debug", "error"])])
  expect level.to_snippet_text() == `${1|warn,debug,info,debug,error|}$0`

  years = List.filled_by(300, at => "{2100 - at}")
  year = Snippet([:choice("year", years)])
  expect year.to_snippet_text() == "$\{1|{years.join(",")}|}$0"
  expect year.to_plain(:bytes).stops[0].options == years
}
