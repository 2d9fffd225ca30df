// Variables, which show a value that the editor knows, or else a fallback.
import snippets { Layout, Part, Range, Snippet }
import ./editor

fn range(start: Size, end: Size) -> Range { Range { start, end } }

fn variable(name: Str) -> Part { :variable(name, []) }

test "each of the editor's variables can be written, and isn't a stop" {
  name = each(editor.variable_names)
  snippet = Snippet([variable(name)])
  expect snippet.to_snippet_text() == "$\{{name}}$0"
  expect snippet.to_plain(:bytes).stops == []
}

test "any other name is refused, even in a fallback or a default" {
  name = each("clipboard", "", "1", "TM_FILE", "CLIPBOARD ", "UUID")
  expect Snippet([variable(name)]) fails :unknown_variable(name)
  expect Snippet([:variable("CLIPBOARD", [variable(name)])]) fails :unknown_variable(name)
  expect Snippet([:nested("a", [variable(name)])]) fails :unknown_variable(name)
  expect Snippet([:variable(name, [:cursor])]) fails :unknown_variable(name)
}

test "any other part in a fallback is refused, by the name of the variable that holds it" {
  part = each(
    Part.blank("a", ""),
    Part.nested("a", []),
    Part.choice("a", ["x"]),
    Part.mirror("a"),
    Part.cursor,
    Part.insert(Snippet([])),
    Part.insert_linked(Snippet([]), []),
  )

  expect Snippet([
    :variable("TM_SELECTED_TEXT", [:variable("CLIPBOARD", [part])]),
  ]) fails :invalid_fallback("CLIPBOARD")
  expect Snippet([
    :mirror("a"),
    :variable("TM_FILENAME", [variable("CLIPBOARD"), part]),
  ]) fails :invalid_fallback("TM_FILENAME")
}

test "a fallback is written only if it has a character or a variable" {
  expect Snippet([:variable("CLIPBOARD", [:text(""), :text("")])]).to_snippet_text()
    == `${CLIPBOARD}$0`
  expect Snippet([:variable("CLIPBOARD", [variable("CLIPBOARD")])]).to_snippet_text()
    == `${CLIPBOARD:${CLIPBOARD}}$0`
}

test "a CR LF can be divided between a fallback's texts, but not by a variable's start or end" {
  fallback: List<Part> = [:text("\na\r"), :text(""), :text("\nb\r")]
  expect Snippet([:text("\r"), :variable("CLIPBOARD", fallback), :text("\n")]).to_plain(:bytes).text
    == "\n\na\nb\n\n"
}

test "a class can be named after its file" {
  snippet = Snippet([
    :text("class "),
    :nested("name", [:variable("TM_FILENAME_BASE", [:text("Main")])]),
    :text(` {} // `),
    :mirror("name"),
  ])

  expect snippet.to_snippet_text() == `class ${1:${TM_FILENAME_BASE:Main}} {\} // $1$0`
  expect snippet.to_plain(:bytes).text == `class Main {} // Main`
}

test "a variable falls back on another, and that on text" {
  word = Part.variable("TM_CURRENT_WORD", [:text(`${x}`)])
  snippet = Snippet([:text("log("), :variable("TM_SELECTED_TEXT", [word]), :text(")")])
  expect snippet.to_snippet_text() == `log(${TM_SELECTED_TEXT:${TM_CURRENT_WORD:\${x\}}})$0`
  expect snippet.to_plain(:bytes).text == `log(${x})`
}

test "a variable is laid out like a default, and is one letter to what's around it" {
  snippet = Snippet([
    :text("a\n\t"),
    :variable("CLIPBOARD", [:text("\tf")]),
    :text("\tb\n"),
    variable("LINE_COMMENT"),
    :text("\nc"),
  ])

  layout = Layout { indent: "\t", spaces_per_tab: 2 }
  expect snippet.to_plain(:bytes, layout).text == "a\n\t    f\tb\n\t\n\tc"
}

test "a variable is one letter when it's seen through a blank or a mirror" {
  snippet =
    Snippet([:nested("c", [variable("LINE_COMMENT")]), :text("\ta\n"), :mirror("c"), :text("\tb")])
  plain = snippet.to_plain(:bytes, Layout { spaces_per_tab: 2 })
  expect plain.text == "\ta\n\tb"
  expect plain.stops[0].range == range(0, 0)
  expect plain.stops[0].mirrors == [range(3, 3)]
}
