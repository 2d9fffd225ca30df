// A program that uses the package. It places a loop inside a function, and prints the result for
// both kinds of editor.
import snippets { Layout, Snippet }

fn for_each() -> Snippet {
  Snippet([
    :text("foreach ($"),
    :blank("list", "items"),
    :text(" as $"),
    :blank("item", "item"),
    :text(") \{\n\t"),
    :choice("verb", ["echo", "yield"]),
    :text(" $"),
    :mirror("item"),
    :text(";"),
    :cursor,
    :text("\n}"),
  ])
}

fn function() -> Snippet {
  Snippet([
    :text("function "),
    :nested("name", [:text("show_"), :mirror("parameter")]),
    :text("($"),
    :blank("parameter", "rows"),
    :text(") \{\n\t"),
    :insert_linked(for_each(), [:mirror(inner: "list", outer: "parameter")]),
    :text("\n}"),
  ])
}

fn main() {
  snippet = function()
  Console.print("{snippet.to_snippet_text()}\n")

  plain = snippet.to_plain(:utf16, Layout { spaces_per_tab: 2 })
  Console.print("{plain.text}\n")
  for stop in plain.stops {
    ranges = ([stop.range] + stop.mirrors).map(range => "{range.start}..{range.end}")
    Console.print("stop {stop.number}: {ranges.join(", ")}")
  }

  Console.print("cursor: {plain.cursor}")
}
