// A slow model of a snippet's exact text, its stops and what's refused. It's written from SPEC.md,
// README.md and NOTES.md, and calls none of the package's code.
import snippets { Layout, Range }
import ../recipes { Step }
import ./building { read_snippet }
import ./layout { lay_out }
import ./nodes { Model, Node, Refusal }
import ./trimming { trim }

// The text with each stop written as <NUMBER:TEXT>, and the options of each choice by its number.
pub data Expected { marked: Text, options: Map<Int, List<Text>> }

pub fn predict(steps: [Step], layout: Layout, values: Map<Text, Text> = Map()) -> Expected
    fails Refusal {
  var model = Model { values, indent: layout.indent }
  snippet = read_snippet(edit model, steps)
  var body = lay_out(edit model, snippet.body, layout)
  if layout.trim_line_ends { body = trim(edit model, body) }

  tokens = model.unfold(body, inside: [])
  stops = snippet.order.filter(id => tokens.has(:open(id)))
  marks = tokens.map(token => match token {
    :char(char) => "{char}"
    :open(id) if id == snippet.cursor => "<0:"
    :open(id) => "<{(stops.find(id) else panic("a blank is never visited")) + 1}:"
    :close => ">"
    :variable_end => ""
  })

  var options = Map<Int, List<Text>>()
  for at, id in stops {
    if model.contents.get(id) is some(content) and content.kind is :choice {
      options[at + 1] = content.rows.map(text_of)
    }
  }

  Expected { marked: marks.join("") + if snippet.cursor is none { "<0:>" } else { "" }, options }
}

fn text_of(option: List<Node>) -> Text {
  option
    .map(node => if node is :char(char) { "{char}" } else { panic("a stop in an option") })
    .join("")
}

// Returns the text without its marks, and each stop's ranges. No recipe has a < or a > of its own.
pub fn unmarked(marked: Str) -> (List<u8>, Map<Int, List<Range>>) {
  var text = List<u8>(), ranges = Map<Int, List<Range>>(), open = List<(Int, Size)>(), at = 0
  while at < marked.size {
    match marked[at] {
      '<' => {
        (digits, _) = marked.bytes[at + 1..].cut(':')
        open.push((digits.to_int() else panic("a mark has a number"), text.size))
        at += digits.size + 1
      }
      '>' => {
        (number, start) = open.pop() else panic("marks come in pairs")
        ranges.get_or_insert(number, []).push(Range { start, end: text.size })
      }
      else => text.push(marked[at])
    }

    at += 1
  }

  (text, ranges)
}
