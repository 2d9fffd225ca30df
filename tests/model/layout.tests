// The model of indentation, tabs and line endings. It indents nothing until all the snippets are
// put together, and then reads each line's indentation from the text so far.
import snippets { Layout }
import ./nodes { Model, Node, Refusal, Token, nodes_of }

// Lays out the model's contents, and returns the body laid out. It trims nothing.
pub fn lay_out(edit model: Model, body: [Node], layout: Layout) -> List<Node> fails Refusal {
  var out = model.indented(body, before: [])
  if layout.spaces_per_tab is some(width) { out = model.spaced(out, [], width) }
  for id in model.contents.keys() {
    for edit row in model.contents[id].rows { row = with_endings_and_file_indent(row, layout) }
  }

  with_endings_and_file_indent(out, layout)
}

// Indents these nodes, which come after `before`, and the blanks that have their place among them.
fn Model.indented(edit self, nodes: [Node], before: [Node]) -> List<Node> {
  var out = List<Node>(), indents = Map<Int, List<Node>>()
  var empty_line_at: Size? = none
  for node in nodes {
    match node {
      :start(number) => indents[number] = last_indent(before + out)
      :char('\n') | :line_break(_) => {
        if empty_line_at is some(start) { out.truncate(start) }
        out.push(:char('\n'))
        empty_line_at = out.size
        out.extend(if node is :line_break(number) { indents[number] } else { last_indent(before) })
      }
      :unindented_break => {
        if empty_line_at is some(start) { out.truncate(start) }
        out.push(node)
        empty_line_at = none
      }
      else => {
        if node is (:blank(id) | :variable(id))
            and @resolve(id) == id
            and @contents.get(id) is some(content) {
          rows = (copy content.rows).map(row => @indented(row, before + out))
          @contents[id].rows = rows
        }

        out.push(node)
        empty_line_at = none
      }
    }
  }

  out
}

fn last_indent(nodes: [Node]) -> List<Node> {
  line = nodes[(nodes.find_last_where(node => node is :char('\n')) else -1) + 1..]
  line[..(line.find_where(node => node is not :char(' ' | '\t')) else line.size)]
}

// Replaces the tabs that start a line, in these nodes and in the blanks that have their place among
// them. The user sees them after `before`.
fn Model.spaced(edit self, nodes: [Node], before: [Node], width: Int) -> List<Node> fails Refusal {
  var out = List<Node>()
  for node in nodes {
    if node is (:blank(id) | :variable(id))
        and @resolve(id) == id
        and @contents.get(id) is some(content) {
      rows = (copy content.rows).map(row => @spaced(row, before + out, width))
      @contents[id].rows = rows
    }

    if node == :char('\t') and is_line_blank(@unfold(before + out, inside: [])) {
      out.append(nodes_of(" ".repeat(width)))
    } else {
      out.push(node)
    }
  }

  out
}

fn is_line_blank(seen: [Token]) -> Bool {
  line = seen[(seen.find_last_where(token => token is :char('\n')) else -1) + 1..]
  line.all(token => token is (:char(' ' | '\t') | :open(_) | :close))
}

fn with_endings_and_file_indent(nodes: [Node], layout: Layout) -> List<Node> {
  line_ending = if layout.line_ending is :crlf { "\r\n" } else { "\n" }
  var out = List<Node>()
  for at, node in nodes {
    out.append(match node {
      :char('\n') if nodes.get(at + 1) is some(:char('\n') | :unindented_break) =>
        nodes_of(line_ending)
      :char('\n') => nodes_of(line_ending + layout.indent)
      :unindented_break => nodes_of(line_ending)
      else => [node]
    })
  }

  out
}

// Applies the selection's own rule to its later lines, before anything is indented.
pub fn as_selected(nodes: [Node], indent: [Node]) -> List<Node> {
  last_break = nodes.find_last_where(node => node is :char('\n')) else return nodes
  earlier = as_selected(nodes[..last_break], indent)
  line = nodes[last_break + 1..]
  if line.all(node => node is :char(' ' | '\t')) and indent.first_items(line.size) == line {
    earlier + [Node.char('\n')]
  } else if line.size > indent.size and line[..indent.size] == indent {
    earlier + [Node.char('\n')] + line[indent.size..]
  } else {
    earlier + [Node.unindented_break] + line
  }
}
