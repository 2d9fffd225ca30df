// A stand-in for an editor, which reads snippet text by the grammar of the Language Server
// Protocol. It shares nothing with the package, and panics at any text that isn't well formed.
import snippets { Layout, Range, Snippet }
import ./recipes

pub const known_variables: List<Text> = [
  "TM_SELECTED_TEXT", "TM_CURRENT_LINE", "TM_CURRENT_WORD", "TM_LINE_INDEX", "TM_LINE_NUMBER",
  "TM_FILENAME", "TM_FILENAME_BASE", "TM_DIRECTORY", "TM_FILEPATH", "RELATIVE_FILEPATH",
  "WORKSPACE_NAME", "CLIPBOARD", "CURRENT_YEAR", "CURRENT_MONTH", "CURRENT_DATE", "LINE_COMMENT",
  "BLOCK_COMMENT_START", "BLOCK_COMMENT_END",
]

type Node = byte(u8) | stop(number: Int, has_default: Bool)

// What an editor shows once it has expanded a snippet. Stop 0 is the final cursor.
pub data Buffer {
  text: List<u8> = [],
  // The same, with each stop written as <NUMBER:TEXT>.
  marked: List<u8> = [],
  ranges: Map<Int, List<Range>> = Map(),
  // Where each default is written out, as opposed to being repeated.
  origins: Map<Int, Range> = Map(),
  options: Map<Int, List<Text>> = Map(),
  // Every variable that was read, even in a fallback that isn't shown.
  variables: Set<Text> = Set(),
}

type Reader {
  source: List<u8>,
  values: Map<Text, Text>,
  variables: Set<Text> = Set(),
  at: Int = 0,
  defaults: Map<Int, List<Node>> = Map(),
  options: Map<Int, List<Text>> = Map(),
}

pub fn expand(source: Str, values: Map<Text, Text> = Map()) -> Buffer {
  var reader = Reader { source: copy source.bytes, values }
  body = reader.read_nodes()
  if reader.at < source.size { panic("a brace closes nothing") }

  var buffer = Buffer { options: reader.options, variables: reader.variables }
  buffer.show(body, reader.defaults, is_copy: false)
  buffer
}

fn Reader.read_nodes(edit self) -> List<Node> {
  var nodes = List<Node>()
  while @at < @source.size and @source[@at] != '}' {
    if @source[@at..] is ['$', '{', 'A'..='Z', ..] {
      nodes.append(@read_variable())
    } else {
      nodes.push(if @accept('$') { @read_stop() } else { :byte(@read_byte("$}\\")) })
    }
  }

  nodes
}

fn Reader.read_variable(edit self) -> List<Node> {
  @at += 2
  start = @at
  while @source[@at] is not (':' | '}') { @at += 1 }
  name = @source[start..@at].utf8_lossy()
  if not known_variables.has(name) { panic("an unknown variable would become a stop") }
  @variables.add(name)

  fallback: List<Node> = if @accept(':') { @read_nodes() } else { [] }
  if not @accept('}') { panic("a variable isn't closed") }
  if @values.get(name) is some(value) and not value.is_empty() {
    value.bytes.map(byte => Node.byte(byte))
  } else {
    fallback
  }
}

fn Reader.read_stop(edit self) -> Node {
  has_braces = @accept('{')
  start = @at
  while @source.get(@at) is some('0'..='9') { @at += 1 }
  number = @source[start..@at].to_int() else panic("a dollar sign has no number")
  if not has_braces or @accept('}') { return :stop(number, has_default: false) }

  var default = List<Node>()
  if @accept(':') {
    default = @read_nodes()
  } else {
    options = @read_options()
    default = options[0].bytes.map(byte => Node.byte(byte))
    @options[number] = options
  }

  if not @accept('}') { panic("a stop isn't closed") }
  if @defaults.has(number) { panic("a stop has two defaults") }
  @defaults[number] = default
  :stop(number, has_default: true)
}

fn Reader.read_options(edit self) -> List<Text> {
  if not @accept('|') { panic("a stop has neither a default nor options") }
  var options = List<Text>()
  loop {
    var option = List<u8>()
    while @source[@at] is not (',' | '|') { option.push(@read_byte(",|\\")) }
    if option.is_empty() { panic("an option is empty") }
    options.push(option.into_text() else panic("an option isn't UTF-8"))
    if @accept('|') { return options }
    @at += 1
  }
}

// A backslash before anything that can't be escaped stands for itself.
fn Reader.read_byte(edit self, escapable: [u8]) -> u8 {
  if @source[@at] == '\\' and @source.get(@at + 1) is some(next) and escapable.has(next) {
    @at += 1
  }

  @at += 1
  @source[@at - 1]
}

fn Reader.accept(edit self, byte: u8) -> Bool {
  if @source.get(@at) != byte { return false }
  @at += 1
  true
}

fn Buffer.show(edit self, nodes: [Node], defaults: Map<Int, List<Node>>, is_copy: Bool) {
  for node in nodes {
    match node {
      :byte(byte) => {
        @text.push(byte)
        @marked.push(byte)
      }
      :stop(number, has_default) => {
        start = @text.size
        is_origin = has_default and not is_copy
        @marked.extend("<{number}:")
        if defaults.get(number) is some(default) {
          @show(default, defaults, is_copy: not is_origin)
        }

        @marked.push('>')

        range = Range { start, end: @text.size }
        @ranges.get_or_insert(number, []).push(range)
        if is_origin { @origins[number] = range }
      }
    }
  }
}

fn expect_same_in_both_editors(snippet: Snippet, layout: Layout, values: Map<Text, Text> = Map()) {
  buffer = expand(snippet.to_snippet_text(layout), values)
  plain = snippet.to_plain(:bytes, layout, values)
  expect buffer.variables.keys().sorted() == snippet.variables()
  expect buffer.text == plain.text.bytes
  expect buffer.ranges.keys().sorted() == List.filled_by(plain.stops.size + 1, number => number)
  expect buffer.ranges[0] == [Range { start: plain.cursor, end: plain.cursor }]

  for at, stop in plain.stops {
    expect stop.number == at + 1
    ranges = buffer.ranges[stop.number]
    own = ranges.find(stop.range) else panic("the editor has no such range")
    expect stop.mirrors == ranges[..own] + ranges[own + 1..]
    if stop.range.start < stop.range.end { expect stop.range == buffer.origins[stop.number] }
    expect (buffer.options.get(stop.number) else []) == stop.options
  }
}

test "the editor reads the forms that the protocol gives" {
  expect expand(`\$\a${1:b${2|c\,,d|}}$2${1}3$0`).marked
    == `$\a<1:b<2:c,>><2:c,><1:b<2:c,>>3<0:>`.bytes
}

test "editors with and without snippet support get the same text and stops" {
  layout = each(Layout {}, Layout { indent: "$\t", spaces_per_tab: 2, line_ending: :crlf })
  samples = recipes.samples(3000, recipes.draw)
  expect samples.size > 2000
  for sample in samples { expect_same_in_both_editors(sample.snippet, layout) }
}

fn one_line_values(seed: u64) -> Map<Text, Text> {
  Map.of(
    recipes.draw_values(seed, "").entry_list(),
    entry => (copy entry.key, entry.value.replace("\n", "\t").replace("\r", "")),
  )
}

test "both editors get the same text and stops from the same values of one line" {
  samples = recipes.samples(2000, recipes.draw_with_variables)
  expect samples.size > 1250
  for sample in samples {
    expect_same_in_both_editors(sample.snippet, sample.layout, one_line_values(sample.seed))
  }
}

test "both editors get the same text and stops when lines are trimmed" {
  samples = recipes.samples(2000, recipes.draw_ragged)
  expect samples.size > 1250
  for sample in samples {
    values = one_line_values(sample.seed)
    expect_same_in_both_editors(sample.snippet, sample.trimming_layout(), values)
  }
}

test "any text arrives as it was written, in a body, a default or an option" (text: Text) {
  snippet = Snippet([:mirror("a"), :text(text), :blank("a", text), :choice("b", ["{text}."])])
  expect_same_in_both_editors(snippet, Layout {})
  if not text.has('\n') and not text.has('\r') {
    expect snippet.to_plain(:bytes).text == "{text.repeat(4)}."
  }
}

test "each unit gives positions of the same places" (seed: u64) {
  snippet = recipes.build(recipes.draw(seed)) catch _ { return }
  layout = recipes.draw_layout(seed)
  plain = snippet.to_plain(:bytes, layout)
  before = positions(plain).map(at => plain.text.first_bytes(at).char_list())
  expect positions(snippet.to_plain(:code_points, layout)) == before.map(chars => chars.size)
  expect positions(snippet.to_plain(:utf16, layout))
    == before.map(chars => chars.size + chars.count(char => Int(char) > 0xFFFF))
}

fn positions(plain: snippets.Plain) -> List<Size> {
  ranges = plain.stops.flat_map(stop => stop.mirrors + [stop.range])
  ranges.flat_map(range => [range.start, range.end]) + [plain.cursor]
}
