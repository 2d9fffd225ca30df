// How the model holds a snippet, which is a character at a time. It knows each blank by its
// snippet's number and its name, as in "2/a".

// An inserted snippet's start and its line breaks have its number. Any other break is a `char`.
pub type Node =
  | char(Char)
  | blank(Text)
  | mirror(Text)
  | start(Int)
  | line_break(Int)
  | variable(Text)
  | tab_in_value
  // The break before a line of the selection that arrives as it is.
  | unindented_break

pub type Token = char(Char) | open(Text) | close | variable_end
pub type Refusal = own_mirror | link_to_nothing | names_lost(List<Text>)

pub type Kind = default | choice | variable

// What a blank or a variable holds. A choice has a row for each option, and the others have one.
pub data Content { kind: Kind, rows: List<List<Node>> }

pub data Model {
  values: Map<Text, Text>,
  indent: Text,
  snippet_count: Int = 0,
  contents: Map<Text, Content> = Map(),
  same_as: Map<Text, Text> = Map(),
}

pub fn nodes_of(text: Str) -> List<Node> { text.char_list().map(char => Node.char(char)) }

// Follows any links, to the blank that holds the text.
pub fn Model.resolve(self, id: Text) -> Text {
  if @same_as.get(id) is some(other) { @resolve(other) } else { id }
}

// Spells out every blank, mirror and variable. `inside` lists the blanks around these nodes.
pub fn Model.unfold(self, nodes: [Node], inside: List<Text>) -> List<Token> fails Refusal {
  var tokens = List<Token>()
  for node in nodes {
    match node {
      :char(char) => tokens.push(:char(char))
      :tab_in_value => tokens.push(:char('\t'))
      :unindented_break => tokens.push(:char('\n'))
      :start(_) | :line_break(_) => {}
      :variable(id) => {
        tokens.append(@unfold(@contents[id].rows[0], inside))
        tokens.push(:variable_end)
      }
      :blank(alias) | :mirror(alias) => {
        id = @resolve(alias)
        if inside.has(id) { fail :own_mirror }
        tokens.push(:open(id))
        if @contents.get(id) is some(content) {
          tokens.append(@unfold(content.rows[0], inside + [id]))
        }

        tokens.push(:close)
      }
    }
  }

  tokens
}
