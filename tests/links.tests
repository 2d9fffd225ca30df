// Links between the blanks of different snippets.
import snippets { Link, Part, Snippet, Stop }
import ./helpers { range, tag }

// The blank "item" is inside the default of "value", and is mirrored outside it.
fn assignment() -> Snippet {
  Snippet([
    :nested("value", [:blank("item", "x"), :blank("unit", "px")]),
    :text(" // "),
    :mirror("item"),
    :mirror("item"),
    :blank("note", ""),
  ])
}

// The blank "arg" is inside the default of "call", and has no mirror.
fn call_with_argument() -> Snippet {
  Snippet([:nested("call", [:text("f("), :blank("arg", "x"), :text(")")])])
}

// Returns what the author is told, if the parts are refused.
fn refusal(parts: [Part]) -> Text? {
  _ = Snippet(parts) catch problem { return "{problem}" }
  none
}

test "a linked blank and its mirrors repeat the outer blank, and leave no gap" {
  outer = Snippet([
    :insert_linked(tag(), [:mirror(inner: "name", outer: "kind")]),
    :insert(tag()),
    :blank("kind", "div"),
  ])

  expect outer.to_snippet_text() == `<$2></$2><${1:p}></$1>${2:div}$0`
  expect outer.to_plain(:bytes).text == "<div></div><p></p>div"
}

test "an exposed blank keeps its default, and can be linked to a sibling's" {
  outer = Snippet([
    :insert_linked(tag(), [:expose(inner: "name", outer: "kind")]),
    :insert_linked(tag(), [:mirror(inner: "name", outer: "kind")]),
  ])

  expect outer.to_snippet_text() == `<${1:p}></$1><$1></$1>$0`
  expect outer.to_plain(:bytes).stops[0].name == "kind"
}

test "a blank two snippets down can be linked only if the one between exposes it" {
  links: List<Link> = [:mirror("name", "top")]
  exposing = Snippet([:insert_linked(tag(), [:expose("name", "name")])])
  expect Snippet([:blank("top", "a"), :insert_linked(exposing, links)]).to_snippet_text()
    == `${1:a}<$1></$1>$0`
  expect Snippet([
    :blank("top", "a"),
    :insert_linked(Snippet([:insert(tag())]), links),
  ]) fails :unknown_inner_name("name")
}

test "the blanks in a default that's given up go with it, unless they're still mirrored" {
  outer = Snippet([:blank("a", "0"), :insert_linked(assignment(), [:mirror("value", "a")])])
  expect outer.to_snippet_text() == `${1:0}$1 // ${2:x}$2$3$0`
  expect outer.to_plain(:bytes).text == "00 // xx"
}

test "a link is refused if either name is wrong" {
  expect Snippet([
    :blank("a", ""),
    :insert_linked(tag(), [:mirror("nmae", "a")]),
  ]) fails :unknown_inner_name("nmae")
  expect Snippet([:insert_linked(tag(), [:mirror("name", "a")])]) fails :unknown_name("a")
  expect Snippet([
    :blank("a", ""),
    :insert_linked(tag(), [:expose("name", "a")]),
  ]) fails :duplicate_name("a")
}

test "a blank can't be linked twice" {
  first = each(Link.mirror("name", "a"), Link.expose("name", "b"))
  second = each(Link.mirror("name", "a"), Link.expose("name", "c"))
  expect Snippet([:blank("a", ""), :insert_linked(tag(), [first, second])]) fails :linked_twice(
    "name"
  )
}

test "a link that puts a mirror in its own default is refused" {
  expect Snippet([
    :nested("a", [:insert_linked(tag(), [:mirror("name", "a")])]),
  ]) fails :contains_own_mirror("a")
  expect Snippet([
    :insert_linked(assignment(), [:expose("value", "a"), :mirror("item", "a")]),
  ]) fails :contains_own_mirror("a")
}

test "that failure names a blank that the outer author knows" {
  inner = Snippet([:nested("hidden", [:blank("leaf", "")]), :nested("top", [:mirror("hidden")])])
  expect Snippet([
    :insert_linked(inner, [:expose("top", "a"), :mirror("leaf", "a")]),
  ]) fails :contains_own_mirror("a")
}

test "a circle is refused even if it goes with a default that's given up" {
  inner = Snippet([:nested("outer", [:nested("middle", [:blank("leaf", "")])])])
  circle: List<Link> = [:expose("middle", "b"), :mirror("leaf", "b")]
  dropping = Part.insert_linked(inner, circle + [Link.mirror("outer", "a")])
  expect Snippet([:insert_linked(inner, circle)]) fails :contains_own_mirror("b")
  expect refusal([:blank("a", "x"), dropping])
    == `the exposed blank "b" is in a default that is given up`
  expect Snippet([:blank("a", "x"), dropping, :mirror("b")]) fails :contains_own_mirror("b")
}

test "a blank that moves into a later default keeps its turn, and prefers a place outside any" {
  parts: List<Part> = [
    :nested("value", [:blank("item", "x")]),
    :nested("getter", [:text("get_"), :mirror("item")]),
  ]

  links: List<Link> = [:mirror("value", "a")]
  expect Snippet([:blank("a", ""), :insert_linked(Snippet(parts), links)]).to_snippet_text()
    == `$1$1${3:get_${2:x}}$0`
  expect Snippet([:blank("a", ""), :insert_linked(Snippet(parts + [Part.mirror("item")]), links)])
      .to_snippet_text()
    == `$1$1${3:get_$2}${2:x}$0`
}

// Inserts these parts after a blank "v", which their blank "value" gives up its default to mirror.
fn giving_up_value(inner: [Part]) -> Snippet {
  Snippet([:blank("v", "0"), :insert_linked(Snippet(inner), [:mirror("value", "v")])])
}

test "a choice that moves to its first mirror keeps its options" {
  snippet = giving_up_value([
    :nested("value", [:choice("unit", ["px", "em"])]),
    :text(" "),
    :mirror("unit"),
    :text(" "),
    :mirror("unit"),
  ])
  expect snippet.to_snippet_text() == `${1:0}$1 ${2|px,em|} $2$0`

  plain = snippet.to_plain(:bytes)
  expect plain.text == "00 px px"
  expect plain.stops[1] == Stop {
    number: 2,
    name: none,
    range: range(3, 5),
    mirrors: [range(6, 8)],
    options: ["px", "em"],
  }
}

test "a blank that's mirrored only in defaults moves to the earliest of them" {
  snippet = giving_up_value([
    :nested("value", [:blank("item", "x")]),
    :nested("getter", [:text("get_"), :mirror("item")]),
    :nested("setter", [:text("set_"), :mirror("item")]),
  ])
  expect snippet.to_snippet_text() == `${1:0}$1${3:get_${2:x}}${4:set_$2}$0`

  plain = snippet.to_plain(:bytes)
  expect plain.text == "00get_xset_x"
  expect plain.stops[1].range == range(6, 7)
  expect plain.stops[1].mirrors == [range(11, 12)]
}

fn linked_call(links: List<Link>) -> List<Part> {
  [
    :blank("v", "1"),
    :text(" "),
    :insert_linked(call_with_argument(), [Link.mirror("call", "v")] + links),
  ]
}

test "exposing a blank in a default that's given up is refused, unless a mirror saves it" {
  exposing = linked_call([:expose("arg", "p")])
  expect refusal(exposing) == `the exposed blank "p" is in a default that is given up`
  expect Snippet(exposing + [Part.text(" "), Part.mirror("p")]).to_snippet_text()
    == `${1:1} $1 ${2:x}$0`
  expect Snippet(linked_call([])).to_snippet_text() == `${1:1} $1$0`
}

test "the inner snippet's own mirror saves an exposed blank, unless that's dropped too" {
  links: List<Link> = [:expose("item", "p"), :mirror("value", "v")]
  saved = Snippet([:blank("v", ""), :insert_linked(assignment(), links)])
  expect saved.to_plain(:bytes).stops.map(stop => stop.name) == ["v", "p", none]

  inner = Snippet([:nested("value", [:blank("item", "x"), :mirror("item")])])
  expect refusal([:blank("v", ""), :insert_linked(inner, links)])
    == `the exposed blank "p" is in a default that is given up`
}

test "a blank can give up its default to mirror a blank that was in it" {
  unwrapped =
    Snippet([:insert_linked(call_with_argument(), [:mirror("call", "p"), :expose("arg", "p")])])
  expect unwrapped.to_snippet_text() == `${1:x}$0`
}

test "a blank that a snippet further in exposed can be dropped, unless it's exposed again" {
  middle =
    Snippet([:insert_linked(call_with_argument(), [:expose("call", "c"), :expose("arg", "a")])])
  expect Snippet([:blank("v", "1"), :insert_linked(middle, [:mirror("c", "v")])]).to_snippet_text()
    == `${1:1}$1$0`
  expect refusal([:blank("v", "1"), :insert_linked(middle, [:mirror("c", "v"), :expose("a", "p")])])
    == `the exposed blank "p" is in a default that is given up`
}

test "a circle that stays in the snippet is reported before a dropped blank" {
  circle = Part.nested("a", [:mirror("a")])
  expect Snippet(linked_call([:expose("arg", "p")]) + [circle]) fails :contains_own_mirror("a")
}
