// The model of trimming the ends of lines.
import ./nodes { Model, Node }

// One thing that the user sees. A character is known by its place in the body or in a default, so
// it's the same one in each mirror.
type Sight = char(Char, owner: Text, at: Size) | stop_start | letter

// Trims the body and the defaults. A character goes only if trimming reaches each copy of it.
pub fn trim(edit model: Model, body: [Node]) -> List<Node> {
  var kept = Set<(Text, Size)>(), is_trimming = false
  for sight in reverse model.sights(body, "body") {
    if is_trimming and sight is :char(' ' | '\t', _, _) { continue }
    is_trimming = sight is :char('\r' | '\n', _, _)
    if sight is :char(_, owner, at) { kept.add((copy owner, at)) }
  }

  for id in model.contents.keys() {
    edit content = model.contents[id]
    if content.kind is :default { content.rows[0] = only_kept(content.rows[0], id, kept) }
  }

  only_kept(body, "body", kept)
}

fn Model.sights(self, nodes: [Node], owner: Text) -> List<Sight> {
  var out = List<Sight>()
  for at, node in nodes {
    match node {
      :char(char) => out.push(:char(char, owner, at))
      :variable(_) => out.push(:letter)
      :blank(alias) | :mirror(alias) => {
        id = @resolve(alias)
        out.push(:stop_start)
        content = @contents.get(id) else continue  // A cursor holds nothing.
        if content.kind is :choice {
          out.push(:letter)
        } else {
          out.append(@sights(content.rows[0], id))
        }
      }
      else => panic("these nodes have been laid out")
    }
  }

  out
}

fn only_kept(nodes: [Node], owner: Text, kept: Set<(Text, Size)>) -> List<Node> {
  var out = List<Node>()
  for at, node in nodes {
    if node is not :char(_) or kept.has((copy owner, at)) { out.push(node) }
  }

  out
}
