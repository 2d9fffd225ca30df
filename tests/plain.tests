// Plain text with ranges.
import snippets { Plain, Snippet, Stop }
import ./helpers { range }

test "plain text has no escapes, and a range for each blank and mirror" {
  snippet = Snippet([
    :mirror("name"),
    :text("$"),
    :choice("kind", ["let", "var"]),
    :cursor,
    :text("}"),
    :blank("name", "ab"),
  ])

  expect snippet.to_plain(:bytes) == Plain {
    text: "ab$let}ab",
    stops: [
      Stop { number: 1, name: "kind", range: range(3, 6), mirrors: [], options: ["let", "var"] },
      Stop { number: 2, name: "name", range: range(7, 9), mirrors: [range(0, 2)], options: [] },
    ],
    cursor: 6,
  }
}

test "an empty snippet has only a cursor" {
  expect Snippet([]).to_plain(:bytes) == Plain { text: "", stops: [], cursor: 0 }
}

test "a blank inside a mirrored default is mirrored too" {
  call = Snippet([:mirror("call"), :nested("call", [:text("f("), :blank("x", "1"), :text(")")])])
  plain = call.to_plain(:bytes)
  expect plain.text == "f(1)f(1)"
  expect plain.stops.map(stop => stop.range) == [range(4, 8), range(6, 7)]
  expect plain.stops.map(stop => stop.mirrors) == [[range(0, 4)], [range(2, 3)]]
}

test "positions are counted in the unit that's asked for" {
  snippet = Snippet([:text("é"), :blank("face", "😀"), :text("!")])
  expect snippet.to_plain(:bytes).stops[0].range == range(2, 6)
  expect snippet.to_plain(:utf16).stops[0].range == range(1, 3)
  expect snippet.to_plain(:code_points).stops[0].range == range(1, 2)
  expect snippet.to_plain(:utf16).cursor == 4
}
