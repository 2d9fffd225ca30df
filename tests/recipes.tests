// Random recipes for snippets. Every snippet names its blanks 0, 1, 2 and so on, so names always
// collide between snippets. Names are seldom wrong, since that would hide everything else.
import random { Rng }
import snippets { Layout, Link, Part, Snippet }

// A Part, except that an inserted snippet is still a list of steps.
pub type Step =
  | text(Text)
  | blank(Text, List<Step>)
  | choice(Text, List<Text>)
  | mirror(Text)
  | cursor
  | insert(List<Step>, List<Link>)
  | variable(Text, List<Step>)

pub fn build(steps: [Step]) -> Snippet fails snippets.Problem { Snippet(parts_for(steps)) }

fn parts_for(steps: [Step]) -> List<Part> fails snippets.Problem {
  steps.map(step => match step {
    :text(text) => Part.text(text)
    :blank(name, [:text(default)]) => Part.blank(name, default)
    :blank(name, default) => Part.nested(name, parts_for(default))
    :choice(name, options) => Part.choice(name, options)
    :mirror(name) => Part.mirror(name)
    :cursor => Part.cursor
    :insert(inner, []) => Part.insert(build(inner))
    :insert(inner, links) => Part.insert_linked(build(inner), links)
    :variable(name, fallback) => Part.variable(name, parts_for(fallback))
  })
}

// A random snippet that was accepted, with its recipe and the layout that its seed draws.
pub data Sample { seed: u64, steps: List<Step>, snippet: Snippet, layout: Layout }

// Builds the recipe of each seed below `seed_count`, and leaves out those that are refused.
pub fn samples(seed_count: u64, draw_recipe: fn(u64) -> List<Step>) -> List<Sample> {
  var accepted = List<Sample>()
  for seed in 0..seed_count {
    steps = draw_recipe(seed)
    snippet = build(steps) catch _ { continue }
    accepted.push(Sample { seed, steps, snippet, layout: draw_layout(seed) })
  }

  accepted
}

pub fn Sample.values(self) -> Map<Text, Text> { draw_values(@seed, @layout.indent) }

pub fn Sample.trimming_layout(self) -> Layout { Layout { ..@layout, trim_line_ends: true } }

// How many names one snippet has declared, and how many it has to by its end.
type Names { declared: Int = 0, needed: Int = 0 }

pub fn draw(seed: u64) -> List<Step> {
  var rng = random.new(seed)
  draw_snippet(edit rng, depth: 3).0
}

pub fn draw_mostly_white(seed: u64) -> List<Step> { mostly_white(draw(seed)) }

// Draws the same recipe with variables among its steps. Every third one is mostly white space.
pub fn draw_with_variables(seed: u64) -> List<Step> {
  var rng = random.new(seed)
  steps = add_variables(draw_snippet(edit rng, depth: 3).0, edit rng)
  if seed % 3 == 0 { mostly_white(steps) } else { steps }
}

// Draws the same recipe again, with many more lines and defaults that end in white space.
pub fn draw_ragged(seed: u64) -> List<Step> {
  var rng = random.new(seed +% 2)
  add_white_space(draw_with_variables(seed), edit rng)
}

fn add_white_space(steps: [Step], edit rng: Rng) -> List<Step> {
  var out = List<Step>()
  for step in steps {
    out.push(match step {
      :blank(name, default) => Step.blank(name, add_white_space(default, edit rng))
      :insert(inner, links) => Step.insert(add_white_space(inner, edit rng), links)
      else => step
    })

    out.push(:text(["", " ", "\t ", "\n", " \n"][rng.below(5)]))
  }

  out
}

const drawn_variables: List<Text> = [
  "TM_SELECTED_TEXT", "CLIPBOARD", "TM_FILENAME", "TM_FILENAME_BASE",
]

fn add_variables(steps: [Step], edit rng: Rng) -> List<Step> {
  var out = steps.map(step => match step {
    :blank(name, default) => Step.blank(name, add_variables(default, edit rng))
    :insert(inner, links) => Step.insert(add_variables(inner, edit rng), links)
    else => step
  })

  for _ in 0..rng.below(3) {
    out.insert(rng.below(out.size + 1), draw_variable(edit rng, depth: 2))
  }

  out
}

fn draw_variable(edit rng: Rng, depth: Int) -> Step {
  fallback = List.filled_by(rng.below(4), _ => if depth > 0 and rng.below(3) == 0 {
    draw_variable(edit rng, depth - 1)
  } else {
    Step.text(draw_text(edit rng, rng.below(4)))
  })

  :variable(drawn_variables[rng.below(drawn_variables.size)], fallback)
}

// Some values are missing or empty, and some have lines that begin with part of this indent.
pub fn draw_values(seed: u64, indent: Str) -> Map<Text, Text> {
  var rng = random.new(seed +% 1), values = Map<Text, Text>()
  for name in drawn_variables {
    if rng.below(4) == 0 { continue }
    values[name] = List
      .filled_by(rng.below(5), _ => if rng.below(3) == 0 {
        "\n{indent.first_bytes(rng.below(indent.size + 1))}"
      } else {
        draw_text(edit rng, 1 + rng.below(2))
      })
      .join("")
  }

  values
}

// Every other seed gets the layout that changes nothing.
pub fn draw_layout(seed: u64) -> Layout {
  if seed % 2 == 0 { return Layout {} }

  var rng = random.new(~seed)
  Layout {
    indent: if rng.below(2) == 0 {
      ["", " ", "\t", "\t  ", "$,é"][rng.below(5)]
    } else {
      draw_text(edit rng, 2)
    },
    spaces_per_tab: snippets.TabWidth.of(rng.below(12) - 3),
    line_ending: if rng.below(2) == 0 { :lf } else { :crlf },
  }
}

// Turns most of a recipe's characters into tabs, so that a line's white space runs past stops.
fn mostly_white(steps: [Step]) -> List<Step> {
  steps.map(step => match step {
    :text(text) => Step.text(with_tabs(text))
    :blank(name, default) => Step.blank(name, mostly_white(default))
    :choice(name, options) => Step.choice(name, options.map(with_tabs))
    :insert(inner, links) => Step.insert(mostly_white(inner), links)
    :variable(name, fallback) => Step.variable(name, mostly_white(fallback))
    :mirror(_) | :cursor => step
  })
}

fn with_tabs(text: Str) -> Text {
  text.char_list().map(char => if "aé$ \r\n".contains("{char}") { "{char}" } else { "\t" }).join("")
}

fn draw_snippet(edit rng: Rng, depth: Int) -> (List<Step>, Names) {
  var names = Names {}
  var steps = draw_steps(edit rng, edit names, depth)
  while names.declared < names.needed { steps.push(:blank(names.fresh(), [:text("z")])) }
  if rng.below(2) == 0 { steps.insert(rng.below(steps.size + 1), :cursor) }
  (steps, names)
}

fn draw_steps(edit rng: Rng, edit names: Names, depth: Int) -> List<Step> {
  List.filled_by(rng.below(5), _ => draw_step(edit rng, edit names, depth))
}

fn draw_step(edit rng: Rng, edit names: Names, depth: Int) -> Step {
  match rng.below(if depth > 0 { 9 } else { 5 }) {
    0 | 1 => :text(draw_text(edit rng, rng.below(4)))
    2 => :blank(names.fresh(), [:text(draw_text(edit rng, rng.below(3)))])
    3 => :choice(names.fresh(), List.filled_by(1 + rng.below(5), _ => draw_text(edit rng, 2)))
    4 => :mirror(names.pick(edit rng))
    5 | 6 => {
      name = names.fresh()
      :blank(name, draw_steps(edit rng, edit names, depth - 1))
    }
    else => draw_insert(edit rng, edit names, depth - 1)
  }
}

fn draw_insert(edit rng: Rng, edit names: Names, depth: Int) -> Step {
  (inner, inner_names) = draw_snippet(edit rng, depth)
  var links = List<Link>()
  for name in 0..inner_names.declared {
    match rng.below(5) {
      0 => links.push(:mirror("{name}", names.pick(edit rng)))
      1 => links.push(:expose("{name}", names.fresh()))
      else => {}
    }
  }

  // The inner snippet has no blank of this name.
  if rng.below(200) == 0 {
    links.push(:mirror("{inner_names.declared}", names.pick(edit rng)))
  }

  :insert(inner, links)
}

const fragments: List<Text> = [
  "$",
  "\{",
  "}",
  "\\",
  "|",
  ",",
  ":",
  "0",
  "1",
  "9",
  "a",
  "é",
  "😀",
  "\n",
  "\n  ",
  "\n\t",
  "\r\n",
  "\r",
  " ",
  "\t",
]

fn draw_text(edit rng: Rng, count: Int) -> Text {
  List.filled_by(count, _ => copy fragments[rng.below(fragments.size)]).join("")
}

fn Names.fresh(edit self) -> Text {
  @declared += 1
  "{@declared - 1}"
}

// Returns a name that's been declared, or one of the next two.
fn Names.pick(edit self, edit rng: Rng) -> Text {
  name = rng.below(@declared + 2)
  @needed = max(@needed, name + 1)
  "{name}"
}
