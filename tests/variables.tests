// Variables, which show a value that the editor knows, or else a fallback.
import snippets { Layout, Part, Snippet }
import ./editor
import ./helpers { range, with_value }
import ./recipes { Step }

fn variable(name: Str) -> Part { :variable(name, []) }

test "each of the editor's variables can be written, and isn't a stop" {
  name = each(editor.known_variables)
  snippet = Snippet([variable(name)])
  expect snippet.to_snippet_text() == "$\{{name}}$0"
  expect snippet.to_plain(:bytes).stops == []
}

test "any other name is refused, even in a fallback or a default" {
  name = each("clipboard", "", "1", "TM_FILE", "CLIPBOARD ", "UUID")
  expect Snippet([variable(name)]) fails :unknown_variable(name)
  expect Snippet([:variable("CLIPBOARD", [variable(name)])]) fails :unknown_variable(name)
  expect Snippet([:nested("a", [variable(name)])]) fails :unknown_variable(name)
  expect Snippet([:variable(name, [:cursor])]) fails :unknown_variable(name)
}

test "any other part in a fallback is refused, by the name of the variable that holds it" {
  part = each(
    Part.blank("a", ""),
    Part.nested("a", []),
    Part.choice("a", ["x"]),
    Part.mirror("a"),
    Part.cursor,
    Part.insert(Snippet([])),
    Part.insert_linked(Snippet([]), []),
  )

  expect Snippet([
    :variable("TM_SELECTED_TEXT", [:variable("CLIPBOARD", [part])]),
  ]) fails :invalid_fallback("CLIPBOARD")
  expect Snippet([
    :mirror("a"),
    :variable("TM_FILENAME", [variable("CLIPBOARD"), part]),
  ]) fails :invalid_fallback("TM_FILENAME")
}

test "a fallback is written only if it has a character or a variable" {
  expect Snippet([:variable("CLIPBOARD", [:text(""), :text("")])]).to_snippet_text()
    == `${CLIPBOARD}$0`
  expect Snippet([:variable("CLIPBOARD", [variable("CLIPBOARD")])]).to_snippet_text()
    == `${CLIPBOARD:${CLIPBOARD}}$0`
}

test "a CR LF can be divided between a fallback's texts, but not by a variable's start or end" {
  fallback: List<Part> = [:text("\na\r"), :text(""), :text("\nb\r")]
  expect Snippet([:text("\r"), :variable("CLIPBOARD", fallback), :text("\n")]).to_plain(:bytes).text
    == "\n\na\nb\n\n"
}

test "a class can be named after its file" {
  snippet = Snippet([
    :text("class "),
    :nested("name", [:variable("TM_FILENAME_BASE", [:text("Main")])]),
    :text(` {} // `),
    :mirror("name"),
  ])

  expect snippet.to_snippet_text() == `class ${1:${TM_FILENAME_BASE:Main}} {\} // $1$0`
  expect snippet.to_plain(:bytes).text == `class Main {} // Main`

  values: Map<Text, Text> = Map.of_pairs([("TM_FILENAME_BASE", "Café")])
  bytes = snippet.to_plain(:bytes, values: values)
  expect bytes.text == `class Café {} // Café`
  expect (bytes.stops[0].range, bytes.cursor) == (range(6, 11), 23)
  expect bytes.stops[0].mirrors == [range(18, 23)]

  utf16 = snippet.to_plain(:utf16, values: values)
  expect (utf16.stops[0].range, utf16.cursor) == (range(6, 10), 21)
  expect utf16.stops[0].mirrors == [range(17, 21)]
}

test "a variable falls back on another, and that on text" {
  word = Part.variable("TM_CURRENT_WORD", [:text(`${x}`)])
  snippet = Snippet([:text("log("), :variable("TM_SELECTED_TEXT", [word]), :text(")")])
  expect snippet.to_snippet_text() == `log(${TM_SELECTED_TEXT:${TM_CURRENT_WORD:\${x\}}})$0`
  expect snippet.to_plain(:bytes).text == `log(${x})`

  word_only: Map<Text, Text> = Map.of_pairs([("TM_SELECTED_TEXT", ""), ("TM_CURRENT_WORD", "n")])
  expect snippet.to_plain(:bytes, values: word_only).text == "log(n)"

  all: Map<Text, Text> = Map.of_pairs([
    ("TM_SELECTED_TEXT", `$1 ${CLIPBOARD}`),
    ("TM_CURRENT_WORD", "n"),
    ("CLIPBOARD", "c"),
  ])
  plain = snippet.to_plain(:bytes, values: all)
  expect plain.text == `log($1 ${CLIPBOARD})` and plain.stops == []
}

test "a variable is laid out like a default, and is one letter to what's around it" {
  snippet = Snippet([
    :text("a\n\t"),
    :variable("CLIPBOARD", [:text("\tf")]),
    :text("\tb\n"),
    variable("LINE_COMMENT"),
    :text("\nc"),
  ])

  layout = Layout { indent: "\t", spaces_per_tab: 2 }
  expect snippet.to_plain(:bytes, layout).text == "a\n\t    f\tb\n\t\n\tc"
  expect snippet.to_plain(:bytes, layout, Map.of_pairs([("CLIPBOARD", "\tx\r\n\ty\n")])).text
    == "a\n\t  \tx\n\t  \ty\n\t  \tb\n\t\n\tc"
}

test "a variable is one letter when it's seen through a blank or a mirror" {
  snippet =
    Snippet([:nested("c", [variable("LINE_COMMENT")]), :text("\ta\n"), :mirror("c"), :text("\tb")])
  plain = snippet.to_plain(:bytes, Layout { spaces_per_tab: 2 })
  expect plain.text == "\ta\n\tb"
  expect plain.stops[0].range == range(0, 0)
  expect plain.stops[0].mirrors == [range(3, 3)]
}

test "a value is indented at each variable's place, and a mirror copies it exactly" {
  selection = variable("TM_SELECTED_TEXT")
  parts: List<Part> = [
    :text("\t"),
    :nested("s", [selection]),
    :text("\n"),
    :mirror("s"),
    :text("\n"),
    selection,
  ]
  plain = with_value("TM_SELECTED_TEXT", "a\nb", parts, Layout { line_ending: :crlf })
  expect plain.text == "\ta\r\n\tb\r\na\r\n\tb\r\na\r\nb"
  expect plain.stops[0].range == range(1, 6)
  expect plain.stops[0].mirrors == [range(8, 13)]
}

test "values under other names are ignored, and a blank's name means nothing to them" {
  snippet = Snippet([:blank("TM_FILENAME", "a"), :variable("CLIPBOARD", [:text("b")])])
  values: Map<Text, Text> = Map.of_pairs([("TM_FILENAME", "x"), ("clipboard", "y"), ("", "z")])
  expect snippet.to_plain(:bytes, values: values) == snippet.to_plain(:bytes)
}

test "a snippet lists each of its variables once, in ASCII order" {
  all = editor.known_variables.map(name => variable(name))
  expect Snippet(all + all).variables() == editor.known_variables.sorted()
  expect Snippet([:cursor, variable("CLIPBOARD")]).variables() == ["CLIPBOARD"]
  expect Snippet([:blank("CLIPBOARD", `${CLIPBOARD}`)]).variables() == []
}

test "a variable in a default that a link drops isn't listed" {
  inner = Snippet([
    :nested("x", [variable("CLIPBOARD")]),
    :text(" "),
    :variable("TM_FILENAME", [variable("CURRENT_YEAR")]),
  ])

  expect inner.variables() == ["CLIPBOARD", "CURRENT_YEAR", "TM_FILENAME"]

  outer =
    Snippet([:blank("TM_FILENAME", "v"), :insert_linked(inner, [:mirror("x", "TM_FILENAME")])])
  expect outer.variables() == ["CURRENT_YEAR", "TM_FILENAME"]
  expect outer.to_snippet_text() == `${1:v}$1 ${TM_FILENAME:${CURRENT_YEAR}}$0`
  expect outer.to_plain(:bytes, values: Map.of_pairs([("TM_FILENAME", "f")])).text == "vv f"
}

fn as_letters(steps: [Step]) -> List<Step> {
  steps.map(step => match step {
    :variable(_, _) => Step.text("V")
    :blank(name, default) => Step.blank(name, as_letters(default))
    :insert(inner, links) => Step.insert(as_letters(inner), links)
    else => step
  })
}

test "whatever their fallbacks, random variables leave all the rest as letters would" {
  letters = Map.of(editor.known_variables, name => (copy name, copy "V"))
  with_letters = recipes.samples(1500, seed => as_letters(recipes.draw_with_variables(seed)))
  expect with_letters.size > 1000
  for sample in with_letters {
    with_variables = recipes.build(recipes.draw_with_variables(sample.seed))
    expected = editor.expand(sample.snippet.to_snippet_text(sample.layout))
    found = editor.expand(with_variables.to_snippet_text(sample.layout), letters)
    expect found.marked == expected.marked and found.options == expected.options
  }
}

test "any value arrives whole, and changes nothing around it" (start: Text, end: Text) {
  name = each("TM_SELECTED_TEXT", "CLIPBOARD")
  value = start + each("", "\n", "\r\n\t", `${1:$CLIPBOARD}`) + end
  snippet = Snippet([
    :text("\n"),
    :nested("a", [variable(name)]),
    :text("\t"),
    :blank("b", "\t1\n\t2"),
    :text("\n"),
    :mirror("a"),
    :text("\t"),
  ])

  whole = value.replace("\r\n", "\n").replace("\r", "\n")
  plain = snippet.to_plain(:bytes, Layout { spaces_per_tab: 2 }, Map.of_pairs([(name, value)]))
  expect plain.text == "\n{whole}\t\t1\n  2\n{whole}\t" and plain.cursor == plain.text.size
  expect plain.stops.map(stop => stop.range)
    == [range(1, 1 + whole.size), range(2 + whole.size, 8 + whole.size)]
}
