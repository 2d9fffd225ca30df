// A slow model of a snippet's exact text, which blanks are linked, how they're numbered and what's
// refused, written from SPEC.md and NOTES.md. It works a character at a time, and knows each blank
// by its snippet's number and its name, as in "2/a". It indents nothing until all the snippets are
// put together, and then reads each line's indentation from the text so far.
import snippets { Layout, Link, Range, Snippet }
import ./editor
import ./recipes { Sample, Step }

// An inserted snippet's start and its line breaks have its number. Any other break is a `char`.
type Node =
  | char(Char)
  | blank(Text)
  | mirror(Text)
  | start(Int)
  | line_break(Int)
  | variable(Text)
  | tab_in_value
  // The break before a line of the selection that arrives as it is.
  | unindented_break

type Token = char(Char) | open(Text) | close | variable_end
type Refusal = own_mirror | link_to_nothing | names_lost(List<Text>)

type Kind = default | choice | variable

// What a blank or a variable holds. A choice has a row for each option, and the others have one.
data Content { kind: Kind, rows: List<List<Node>> }

type Model {
  values: Map<Text, Text>,
  indent: Text,
  snippet_count: Int = 0,
  contents: Map<Text, Content> = Map(),
  same_as: Map<Text, Text> = Map(),
}

// One snippet as it's read. The order is that of visiting, and includes the cursors.
type Reading {
  number: Int,
  order: List<Text> = [],
  cursors: List<Text> = [],
  exposed: List<Text> = [],
  has_bad_link: Bool = false,
}

type Finished { number: Int, body: List<Node>, order: List<Text>, cursor: Text? }

fn Model.read_snippet(edit self, steps: [Step]) -> Finished fails Refusal {
  @snippet_count += 1
  var reading = Reading { number: @snippet_count }
  var body = @read(steps, edit reading, in_default: false)

  // A link is refused only now, since the snippets after it were built before this one.
  if reading.has_bad_link { fail :link_to_nothing }
  tokens = @unfold(body, inside: [])
  lost = reading.exposed.filter(name => not tokens.has(:open(@resolve("{reading.number}/{name}"))))
  if not lost.is_empty() { fail :names_lost(lost) }

  @give_places(edit body, reading.order.filter(id => tokens.has(:open(id))))

  has_own = steps.any(step => step is :cursor)
  cursor: Text? = if has_own { "{reading.number}/cursor" } else { reading.cursors.last() }
  Finished { number: reading.number, body, order: reading.order.filter(id => id != cursor), cursor }
}

fn Model.read(edit self, steps: [Step], edit reading: Reading, in_default: Bool) -> List<Node>
    fails Refusal {
  var nodes = List<Node>()
  here = reading.number
  for step in steps {
    match step {
      :text(text) => for char in text.chars {
        if char == '\n' and nodes.last() == :char('\r') { _ = nodes.pop() }
        nodes.push(:char(char))
      }
      :mirror(name) => nodes.push(:mirror("{here}/{name}"))
      :cursor => nodes.push(:blank("{here}/cursor"))
      :blank(name, default) => nodes.push(@declare(name, :default, [default], edit reading))
      :choice(name, options) =>
        nodes.push(@declare(name, :choice, options.map(only_text), edit reading))
      :variable(name, fallback) => nodes.push(@read_variable(name, fallback, edit reading))
      :insert(inner_steps, links) => {
        inner = @read_snippet(inner_steps)
        @link(inner, here, links) catch _ { reading.has_bad_link = true }
        for link in links {
          if link is :expose(_, name) { reading.exposed.push(name) }
        }

        if not inner.body.is_empty() { nodes.push(:start(inner.number)) }
        for node in inner.body {
          nodes.push(if node == :char('\n') { :line_break(inner.number) } else { node })
        }

        reading.order.extend(inner.order)
        if inner.cursor is some(cursor) {
          reading.order.push(cursor)
          if not in_default { reading.cursors.push(cursor) }
        }
      }
    }
  }

  nodes.map(node => if node == :char('\r') { Node.char('\n') } else { node })
}

fn only_text(text: Text) -> List<Step> { [:text(text)] }

fn Model.declare(
  edit self,
  name: Str,
  kind: Kind,
  rows: [List<Step>],
  edit reading: Reading,
) -> Node fails Refusal {
  id = "{reading.number}/{name}"
  reading.order.push(id)
  all_read = rows.map(steps => @read(steps, edit reading, in_default: true))
  @contents[id] = Content { kind, rows: all_read }
  :blank(id)
}

fn Model.read_variable(edit self, name: Str, fallback: [Step], edit reading: Reading) -> Node
    fails Refusal {
  value: Text = @values.get(name) else ""
  steps: List<Step> = if value.is_empty() { fallback } else { only_text(value) }
  var shown = @read(steps, edit reading, in_default: true)
  id = "variable {@contents.size}"
  if not value.is_empty() {
    if name == "TM_SELECTED_TEXT" { shown = as_selected(shown, nodes_of(@indent)) }
    shown = shown.map(node => if node == :char('\t') { Node.tab_in_value } else { node })
  }

  @contents[id] = Content { kind: :variable, rows: [shown] }
  :variable(id)
}

fn as_selected(nodes: [Node], indent: [Node]) -> List<Node> {
  last_break = nodes.find_last_where(node => node is :char('\n')) else return nodes
  earlier = as_selected(nodes[..last_break], indent)
  line = nodes[last_break + 1..]
  if line.all(node => node is :char(' ' | '\t')) and indent.first_items(line.size) == line {
    earlier + [Node.char('\n')]
  } else if line.size > indent.size and line[..indent.size] == indent {
    earlier + [Node.char('\n')] + line[indent.size..]
  } else {
    earlier + [Node.unindented_break] + line
  }
}

fn Model.link(edit self, inner: Finished, here: Int, links: [Link]) fails Refusal {
  tokens = @unfold(inner.body, inside: [])
  for link in links {
    match link {
      :mirror(name, _) | :expose(name, _) => {
        if not tokens.has(:open(@resolve("{inner.number}/{name}"))) { fail :link_to_nothing }
      }
    }
  }

  for link in links {
    match link {
      :mirror(name, outer) => @same_as[@resolve("{inner.number}/{name}")] = "{here}/{outer}"
      :expose(name, outer) => @same_as["{here}/{outer}"] = "{inner.number}/{name}"
    }
  }
}

// A blank that has lost its place takes that of its first mirror, in the body if there's one there.
fn Model.give_places(edit self, edit body: List<Node>, shown: [Text]) {
  defaults = shown.filter(id => @contents.has(id))
  for id in shown {
    rows = [body] + defaults.map(outer => @contents[outer].rows[0])
    if rows.any(row => row.has(:blank(id))) { continue }

    first = rows.find_where(row => row.any(node => @shows(node, id))) else panic("it isn't shown")
    at = rows[first].find_where(node => @shows(node, id)) else panic("it was just found")
    if first == 0 {
      body[at] = :blank(id)
    } else {
      @contents[defaults[first - 1]].rows[0][at] = :blank(id)
    }
  }
}

fn Model.shows(self, node: Node, id: Text) -> Bool {
  node is (:blank(alias) | :mirror(alias)) and @resolve(alias) == id
}

// Indents these nodes, which come after `before`, and the blanks that have their place among them.
fn Model.indented(edit self, nodes: [Node], before: [Node]) -> List<Node> {
  var out = List<Node>(), indents = Map<Int, List<Node>>()
  var empty_line_at: Size? = none
  for node in nodes {
    match node {
      :start(number) => indents[number] = last_indent(before + out)
      :char('\n') | :line_break(_) => {
        if empty_line_at is some(start) { out.truncate(start) }
        out.push(:char('\n'))
        empty_line_at = out.size
        out.extend(if node is :line_break(number) { indents[number] } else { last_indent(before) })
      }
      :unindented_break => {
        if empty_line_at is some(start) { out.truncate(start) }
        out.push(node)
        empty_line_at = none
      }
      else => {
        if node is (:blank(id) | :variable(id))
            and @resolve(id) == id
            and @contents.get(id) is some(content) {
          rows = (copy content.rows).map(row => @indented(row, before + out))
          @contents[id].rows = rows
        }

        out.push(node)
        empty_line_at = none
      }
    }
  }

  out
}

fn last_indent(nodes: [Node]) -> List<Node> {
  line = nodes[(nodes.find_last_where(node => node is :char('\n')) else -1) + 1..]
  line[..(line.find_where(node => node is not :char(' ' | '\t')) else line.size)]
}

// Replaces the tabs that start a line, in these nodes and in the blanks that have their place among
// them. The user sees them after `before`.
fn Model.spaced(edit self, nodes: [Node], before: [Node], width: Int) -> List<Node> fails Refusal {
  var out = List<Node>()
  for node in nodes {
    if node is (:blank(id) | :variable(id))
        and @resolve(id) == id
        and @contents.get(id) is some(content) {
      rows = (copy content.rows).map(row => @spaced(row, before + out, width))
      @contents[id].rows = rows
    }

    if node == :char('\t') and is_line_blank(@unfold(before + out, inside: [])) {
      out.append(nodes_of(" ".repeat(width)))
    } else {
      out.push(node)
    }
  }

  out
}

fn is_line_blank(seen: [Token]) -> Bool {
  line = seen[(seen.find_last_where(token => token is :char('\n')) else -1) + 1..]
  line.all(token => token is (:char(' ' | '\t') | :open(_) | :close))
}

fn with_endings_and_file_indent(nodes: [Node], layout: Layout) -> List<Node> {
  line_ending = if layout.line_ending is :crlf { "\r\n" } else { "\n" }
  var out = List<Node>()
  for at, node in nodes {
    out.append(match node {
      :char('\n') if nodes.get(at + 1) is some(:char('\n') | :unindented_break) =>
        nodes_of(line_ending)
      :char('\n') => nodes_of(line_ending + layout.indent)
      :unindented_break => nodes_of(line_ending)
      else => [node]
    })
  }

  out
}

// One thing that the user sees. A character is known by its place in the body or in a default, so
// it's the same one in each mirror.
type Sight = char(Char, owner: Text, at: Size) | stop_start | letter

fn Model.sights(self, nodes: [Node], owner: Text) -> List<Sight> {
  var out = List<Sight>()
  for at, node in nodes {
    match node {
      :char(char) => out.push(:char(char, owner, at))
      :variable(_) => out.push(:letter)
      :blank(alias) | :mirror(alias) => {
        id = @resolve(alias)
        out.push(:stop_start)
        content = @contents.get(id) else continue  // A cursor holds nothing.
        if content.kind is :choice {
          out.push(:letter)
        } else {
          out.append(@sights(content.rows[0], id))
        }
      }
      else => panic("these nodes have been laid out")
    }
  }

  out
}

// Trims the body and the defaults. A character goes only if trimming reaches each copy of it.
fn Model.trimmed(edit self, body: [Node]) -> List<Node> {
  var kept = Set<(Text, Size)>(), is_trimming = false
  for sight in reverse @sights(body, "body") {
    if is_trimming and sight is :char(' ' | '\t', _, _) { continue }
    is_trimming = sight is :char('\r' | '\n', _, _)
    if sight is :char(_, owner, at) { kept.add((copy owner, at)) }
  }

  for id in @contents.keys() {
    edit content = @contents[id]
    if content.kind is :default { content.rows[0] = only_kept(content.rows[0], id, kept) }
  }

  only_kept(body, "body", kept)
}

fn only_kept(nodes: [Node], owner: Text, kept: Set<(Text, Size)>) -> List<Node> {
  var out = List<Node>()
  for at, node in nodes {
    if node is not :char(_) or kept.has((copy owner, at)) { out.push(node) }
  }

  out
}

fn nodes_of(text: Str) -> List<Node> { text.char_list().map(char => Node.char(char)) }

fn Model.resolve(self, id: Text) -> Text {
  if @same_as.get(id) is some(other) { @resolve(other) } else { id }
}

fn Model.unfold(self, nodes: [Node], inside: List<Text>) -> List<Token> fails Refusal {
  var tokens = List<Token>()
  for node in nodes {
    match node {
      :char(char) => tokens.push(:char(char))
      :tab_in_value => tokens.push(:char('\t'))
      :unindented_break => tokens.push(:char('\n'))
      :start(_) | :line_break(_) => {}
      :variable(id) => {
        tokens.append(@unfold(@contents[id].rows[0], inside))
        tokens.push(:variable_end)
      }
      :blank(alias) | :mirror(alias) => {
        id = @resolve(alias)
        if inside.has(id) { fail :own_mirror }
        tokens.push(:open(id))
        if @contents.get(id) is some(content) {
          tokens.append(@unfold(content.rows[0], inside + [id]))
        }

        tokens.push(:close)
      }
    }
  }

  tokens
}

// The text with each stop written as <NUMBER:TEXT>, and the options of each choice by its number.
data Expected { marked: Text, options: Map<Int, List<Text>> }

fn predict(steps: [Step], layout: Layout, values: Map<Text, Text> = Map()) -> Expected
    fails Refusal {
  var model = Model { values, indent: layout.indent }
  snippet = model.read_snippet(steps)
  var body = model.indented(snippet.body, before: [])
  if layout.spaces_per_tab is some(width) { body = model.spaced(body, [], width) }
  for id in model.contents.keys() {
    for edit row in model.contents[id].rows { row = with_endings_and_file_indent(row, layout) }
  }

  body = with_endings_and_file_indent(body, layout)
  if layout.trim_line_ends { body = model.trimmed(body) }

  tokens = model.unfold(body, inside: [])
  stops = snippet.order.filter(id => tokens.has(:open(id)))
  marks = tokens.map(token => match token {
    :char(char) => "{char}"
    :open(id) if id == snippet.cursor => "<0:"
    :open(id) => "<{(stops.find(id) else panic("a blank is never visited")) + 1}:"
    :close => ">"
    :variable_end => ""
  })

  var options = Map<Int, List<Text>>()
  for at, id in stops {
    if model.contents.get(id) is some(content) and content.kind is :choice {
      options[at + 1] = content.rows.map(text_of)
    }
  }

  Expected { marked: marks.join("") + if snippet.cursor is none { "<0:>" } else { "" }, options }
}

fn text_of(option: List<Node>) -> Text {
  option
    .map(node => if node is :char(char) { "{char}" } else { panic("a stop in an option") })
    .join("")
}

fn expect_as_predicted(snippet: Snippet, steps: [Step], layout: Layout) {
  expected = predict(steps, layout)
  buffer = editor.expand(snippet.to_snippet_text(layout))
  expect buffer.marked.utf8_lossy() == expected.marked
  expect buffer.options == expected.options
}

fn names_lost(steps: [Step]) -> List<Text> {
  _ = predict(steps, Layout {}) catch :names_lost(names) { return names }
  []
}

test "random snippets are linked, numbered, laid out and refused as the model says" {
  var built = 0, own_mirrors = 0, lost_names = 0
  for seed in 0..4000 {
    steps = recipes.draw(u64(seed))
    layout = recipes.draw_layout(u64(seed))
    snippet = recipes.build(steps) catch problem {
      match problem {
        :contains_own_mirror(_) => {
          expect predict(steps, layout) fails :own_mirror
          own_mirrors += 1
        }
        :unknown_inner_name(_) => expect predict(steps, layout) fails :link_to_nothing
        :exposed_blank_dropped(name) => {
          expect names_lost(steps).has(name)
          lost_names += 1
        }
        else => panic("seed {seed}: {problem}")
      }

      continue
    }

    expect_as_predicted(snippet, steps, layout)
    built += 1
  }

  expect built > 2500 and own_mirrors > 250 and lost_names > 5
}

test "random snippets that are mostly white space have their tabs replaced as the model says" {
  samples = recipes.samples(2000, recipes.draw_mostly_white)
  expect samples.size > 1250
  for sample in samples {
    layout = Layout { ..sample.layout, spaces_per_tab: 1 + Int(sample.seed % 3) }
    expect_as_predicted(sample.snippet, sample.steps, layout)
  }
}

// Returns the text without its marks, and each stop's ranges. No recipe has a < or a > of its own.
fn unmarked(marked: Str) -> (List<u8>, Map<Int, List<Range>>) {
  var text = List<u8>(), ranges = Map<Int, List<Range>>(), open = List<(Int, Size)>(), at = 0
  while at < marked.size {
    match marked[at] {
      '<' => {
        (digits, _) = marked.bytes[at + 1..].cut(':')
        open.push((digits.to_int() else panic("a mark has a number"), text.size))
        at += digits.size + 1
      }
      '>' => {
        (number, start) = open.pop() else panic("marks come in pairs")
        ranges.get_or_insert(number, []).push(Range { start, end: text.size })
      }
      else => text.push(marked[at])
    }

    at += 1
  }

  (text, ranges)
}

// Checks the snippet text, and then the plain text with the sample's values.
fn expect_both_as_predicted(sample: Sample, layout: Layout) {
  expect_as_predicted(sample.snippet, sample.steps, layout)

  values = sample.values()
  expected = predict(sample.steps, layout, values)
  (text, ranges) = unmarked(expected.marked)
  plain = sample.snippet.to_plain(:bytes, layout, values)
  expect plain.text.bytes == text and plain.cursor == ranges[0][0].start
  for stop in plain.stops {
    expect (stop.mirrors + [stop.range]).sorted_by(range => range.start) == ranges[stop.number]
    expect stop.options == (expected.options.get(stop.number) else [])
  }
}

test "random snippets show their fallbacks, and any values, as the model says" {
  set_time_limit(120s)
  samples = recipes.samples(2000, recipes.draw_with_variables)
  expect samples.size > 1250
  for sample in samples { expect_both_as_predicted(sample, sample.layout) }
}

test "random snippets are trimmed as the model says, in both outputs" {
  set_time_limit(120s)
  samples = recipes.samples(2000, recipes.draw_ragged)
  expect samples.size > 1250
  for sample in samples { expect_both_as_predicted(sample, sample.trimming_layout()) }
}
