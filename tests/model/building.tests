// The model of which blanks are linked, the order that they're visited in, and what's refused.
import snippets { Link }
import ../recipes { Step }
import ./layout { as_selected }
import ./nodes { Content, Kind, Model, Node, Refusal, nodes_of }

// One snippet as it's read. The order is that of visiting, and includes the cursors.
type Reading {
  number: Int,
  order: List<Text> = [],
  cursors: List<Text> = [],
  exposed: List<Text> = [],
  has_bad_link: Bool = false,
}

pub data Finished { number: Int, body: List<Node>, order: List<Text>, cursor: Text? }

pub fn read_snippet(edit model: Model, steps: [Step]) -> Finished fails Refusal {
  model.snippet_count += 1
  var reading = Reading { number: model.snippet_count }
  var body = model.read(steps, edit reading, in_default: false)

  // A link is refused only now, since the snippets after it were built before this one.
  if reading.has_bad_link { fail :link_to_nothing }
  tokens = model.unfold(body, inside: [])
  lost =
    reading.exposed.filter(name => not tokens.has(:open(model.resolve("{reading.number}/{name}"))))
  if not lost.is_empty() { fail :names_lost(lost) }

  model.give_places(edit body, reading.order.filter(id => tokens.has(:open(id))))

  has_own = steps.any(step => step is :cursor)
  cursor: Text? = if has_own { "{reading.number}/cursor" } else { reading.cursors.last() }
  Finished { number: reading.number, body, order: reading.order.filter(id => id != cursor), cursor }
}

fn Model.read(edit self, steps: [Step], edit reading: Reading, in_default: Bool) -> List<Node>
    fails Refusal {
  var nodes = List<Node>()
  here = reading.number
  for step in steps {
    match step {
      :text(text) => for char in text.chars {
        if char == '\n' and nodes.last() == :char('\r') { _ = nodes.pop() }
        nodes.push(:char(char))
      }
      :mirror(name) => nodes.push(:mirror("{here}/{name}"))
      :cursor => nodes.push(:blank("{here}/cursor"))
      :blank(name, default) => nodes.push(@declare(name, :default, [default], edit reading))
      :choice(name, options) =>
        nodes.push(@declare(name, :choice, options.map(only_text), edit reading))
      :variable(name, fallback) => nodes.push(@read_variable(name, fallback, edit reading))
      :insert(inner_steps, links) => {
        inner = read_snippet(edit self, inner_steps)
        @link(inner, here, links) catch _ { reading.has_bad_link = true }
        for link in links {
          if link is :expose(_, name) { reading.exposed.push(name) }
        }

        if not inner.body.is_empty() { nodes.push(:start(inner.number)) }
        for node in inner.body {
          nodes.push(if node == :char('\n') { :line_break(inner.number) } else { node })
        }

        reading.order.extend(inner.order)
        if inner.cursor is some(cursor) {
          reading.order.push(cursor)
          if not in_default { reading.cursors.push(cursor) }
        }
      }
    }
  }

  nodes.map(node => if node == :char('\r') { Node.char('\n') } else { node })
}

fn Model.link(edit self, inner: Finished, here: Int, links: [Link]) fails Refusal {
  tokens = @unfold(inner.body, inside: [])
  for link in links {
    match link {
      :mirror(name, _) | :expose(name, _) => {
        if not tokens.has(:open(@resolve("{inner.number}/{name}"))) { fail :link_to_nothing }
      }
    }
  }

  for link in links {
    match link {
      :mirror(name, outer) => @same_as[@resolve("{inner.number}/{name}")] = "{here}/{outer}"
      :expose(name, outer) => @same_as["{here}/{outer}"] = "{inner.number}/{name}"
    }
  }
}

fn only_text(text: Text) -> List<Step> { [:text(text)] }

fn Model.declare(
  edit self,
  name: Str,
  kind: Kind,
  rows: [List<Step>],
  edit reading: Reading,
) -> Node fails Refusal {
  id = "{reading.number}/{name}"
  reading.order.push(id)
  all_read = rows.map(steps => @read(steps, edit reading, in_default: true))
  @contents[id] = Content { kind, rows: all_read }
  :blank(id)
}

fn Model.read_variable(edit self, name: Str, fallback: [Step], edit reading: Reading) -> Node
    fails Refusal {
  value: Text = @values.get(name) else ""
  steps: List<Step> = if value.is_empty() { fallback } else { only_text(value) }
  var shown = @read(steps, edit reading, in_default: true)
  id = "variable {@contents.size}"
  if not value.is_empty() {
    if name == "TM_SELECTED_TEXT" { shown = as_selected(shown, nodes_of(@indent)) }
    shown = shown.map(node => if node == :char('\t') { Node.tab_in_value } else { node })
  }

  @contents[id] = Content { kind: :variable, rows: [shown] }
  :variable(id)
}

// A blank that has lost its place takes that of its first mirror, in the body if there's one there.
fn Model.give_places(edit self, edit body: List<Node>, shown: [Text]) {
  defaults = shown.filter(id => @contents.has(id))
  for id in shown {
    rows = [body] + defaults.map(outer => @contents[outer].rows[0])
    if rows.any(row => row.has(:blank(id))) { continue }

    first = rows.find_where(row => row.any(node => @shows(node, id))) else panic("it isn't shown")
    at = rows[first].find_where(node => @shows(node, id)) else panic("it was just found")
    if first == 0 {
      body[at] = :blank(id)
    } else {
      @contents[defaults[first - 1]].rows[0][at] = :blank(id)
    }
  }
}

fn Model.shows(self, node: Node, id: Text) -> Bool {
  node is (:blank(alias) | :mirror(alias)) and @resolve(alias) == id
}
