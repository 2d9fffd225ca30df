// A slow model of which blanks are linked, how they're numbered and what's refused, written from
// SPEC.md and NOTES.md. It knows each blank by its snippet's number and its name, as in "2/a".
import snippets { Link }
import ./editor
import ./recipes { Step }

type Node = text(Text) | blank(Text)
type Token = text(Text) | open(Text) | close
type Refusal = own_mirror | link_to_nothing

type Model {
  snippet_count: Int = 0,
  defaults: Map<Text, List<Node>> = Map(),
  same_as: Map<Text, Text> = Map(),
}

// One snippet as it's read. The order is that of visiting, and includes the cursors.
type Reading { number: Int, order: List<Text> = [], cursors: List<Text> = [] }

type Finished { number: Int, body: List<Node>, order: List<Text>, cursor: Text? }

fn Model.read_snippet(edit self, steps: [Step]) -> Finished fails Refusal {
  @snippet_count += 1
  var reading = Reading { number: @snippet_count }
  body = @read(steps, edit reading, in_default: false)
  _ = @unfold(body, inside: [])

  has_own = steps.any(step => step is :cursor)
  cursor: Text? = if has_own { "{reading.number}/cursor" } else { reading.cursors.last() }
  Finished { number: reading.number, body, order: reading.order.filter(id => id != cursor), cursor }
}

fn Model.read(edit self, steps: [Step], edit reading: Reading, in_default: Bool) -> List<Node>
    fails Refusal {
  var nodes = List<Node>()
  here = reading.number
  for step in steps {
    match step {
      :text(text) => nodes.push(:text(text))
      :mirror(name) => nodes.push(:blank("{here}/{name}"))
      :cursor => nodes.push(:blank("{here}/cursor"))
      :blank(name, default) => nodes.push(@declare("{here}/{name}", default, edit reading))
      :choice(name, options) => {
        nodes.push(@declare("{here}/{name}", [:text(options[0])], edit reading))
      }
      :insert(inner_steps, links) => {
        inner = @read_snippet(inner_steps)
        @link(inner, here, links)
        nodes.extend(inner.body)
        reading.order.extend(inner.order)
        if inner.cursor is some(cursor) {
          reading.order.push(cursor)
          if not in_default { reading.cursors.push(cursor) }
        }
      }
    }
  }

  nodes
}

fn Model.declare(edit self, id: Text, default: [Step], edit reading: Reading) -> Node
    fails Refusal {
  reading.order.push(id)
  nodes = @read(default, edit reading, in_default: true)
  @defaults[id] = nodes
  :blank(id)
}

fn Model.link(edit self, inner: Finished, here: Int, links: [Link]) fails Refusal {
  tokens = @unfold(inner.body, inside: [])
  for link in links {
    match link {
      :mirror(name, _) | :expose(name, _) => {
        if not tokens.has(:open(@resolve("{inner.number}/{name}"))) { fail :link_to_nothing }
      }
    }
  }

  for link in links {
    match link {
      :mirror(name, outer) => @same_as[@resolve("{inner.number}/{name}")] = "{here}/{outer}"
      :expose(name, outer) => @same_as["{here}/{outer}"] = "{inner.number}/{name}"
    }
  }
}

fn Model.resolve(self, id: Text) -> Text {
  if @same_as.get(id) is some(other) { @resolve(other) } else { id }
}

fn Model.unfold(self, nodes: [Node], inside: List<Text>) -> List<Token> fails Refusal {
  var tokens = List<Token>()
  for node in nodes {
    match node {
      :text(text) => tokens.push(:text(text))
      :blank(alias) => {
        id = @resolve(alias)
        if inside.has(id) { fail :own_mirror }
        tokens.push(:open(id))
        if @defaults.get(id) is some(default) { tokens.append(@unfold(default, inside + [id])) }
        tokens.push(:close)
      }
    }
  }

  tokens
}

// Returns the text with each stop written as <NUMBER:TEXT>.
fn expected_marks(steps: [Step]) -> Text fails Refusal {
  var model = Model {}
  snippet = model.read_snippet(steps)
  tokens = model.unfold(snippet.body, inside: [])
  stops = snippet.order.filter(id => tokens.has(:open(id)))
  marks = tokens.map(token => match token {
    :text(text) => text
    :open(id) if id == snippet.cursor => "<0:"
    :open(id) => "<{(stops.find(id) else panic("a blank is never visited")) + 1}:"
    :close => ">"
  })

  marks.join("") + if snippet.cursor is none { "<0:>" } else { "" }
}

// The model leaves indentation and line endings to the examples.
fn without_layout(text: [u8]) -> Text {
  text.filter(byte => byte is not (' ' | '\t' | '\r')).utf8_lossy()
}

test "random snippets are linked, numbered and refused as the model says" {
  var built = 0, own_mirrors = 0
  for seed in 0..4000 {
    steps = recipes.draw(u64(seed))
    snippet = recipes.build(steps) catch problem {
      match problem {
        :contains_own_mirror(_) => {
          expect expected_marks(steps) fails :own_mirror
          own_mirrors += 1
        }
        :unknown_inner_name(_) => expect expected_marks(steps) fails :link_to_nothing
        else => panic("seed {seed}: {problem}")
      }

      continue
    }

    marked = editor.expand(snippet.to_snippet_text()).marked
    expect without_layout(marked) == without_layout(expected_marks(steps))
    built += 1
  }

  expect built > 2500 and own_mirrors > 250
}
