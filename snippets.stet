// Builds editor snippets: text with blanks that the user visits by pressing Tab.

pub module

import ./core/compose
import ./core/cycles
import ./core/dollar
import ./core/grammar
import ./core/layout as layouts
import ./core/outline
import ./core/plain
import ./core/refusals
import ./core/template { Template }

pub type Layout = layouts.Layout
pub type LineEnding = layouts.LineEnding
pub type TabWidth = layouts.TabWidth
pub type Plain = plain.Plain
pub type Stop = plain.Stop
pub type Range = plain.Range
pub type Unit = plain.Unit

// What a snippet is made of.
pub type Part =
  // Literal text. No character in it is special.
  | text(Text)
  // A blank that starts out holding some text, which may be empty.
  | blank(name: Text, default: Text)
  // A blank whose default is made of parts, such as other blanks.
  | nested(name: Text, default: List<Part>)
  // A blank that offers a list, and starts out holding the first option.
  | choice(name: Text, options: List<Text>)
  // Repeats the text of this snippet's blank of that name, which may come earlier or later.
  | mirror(name: Text)
  // Where the cursor ends up, after the last blank.
  | cursor
  // Another snippet. Its blanks are visited here, in its own order, and their names stay private.
  // If it marks a cursor, that's visited after them. The last such cursor outside any default is
  // the final one, unless this snippet marks its own.
  | insert(Snippet)
  // The same, but some of its blanks are tied to names in this snippet.
  | insert_linked(Snippet, List<Link>)
  // A value that the editor knows, such as TM_SELECTED_TEXT. If that's missing or empty, it shows
  // the fallback, which can hold only text and variables. It isn't a stop.
  | variable(name: Text, fallback: List<Part>)

// Ties a blank of an inserted snippet, by its `inner` name, to a name in the `outer` snippet.
pub type Link =
  // The inner blank gives up its default, and repeats the outer one.
  | mirror(inner: Text, outer: Text)
  // The inner blank becomes one of the outer snippet's own, so that others can mirror it.
  | expose(inner: Text, outer: Text)

// Why a list of parts doesn't make a snippet.
pub type Problem =
  | duplicate_name(Text)
  | unknown_name(Text)
  | unknown_inner_name(Text)
  | linked_twice(Text)
  | contains_own_mirror(Text)
  | no_options(Text)
  | empty_option(Text)
  | second_cursor
  | cursor_in_default
  | exposed_blank_dropped(Text)
  | unknown_variable(Text)
  | invalid_fallback(Text)

Problem is Shown {
  fn text(self) -> Text {
    match self {
      :duplicate_name(name) => "two blanks are named \"{name}\""
      :unknown_name(name) => "no blank is named \"{name}\""
      :unknown_inner_name(name) => "the inserted snippet has no blank named \"{name}\""
      :linked_twice(name) => "the inserted snippet's blank \"{name}\" is linked twice"
      :contains_own_mirror(name) => "the default of \"{name}\" contains its own mirror"
      :no_options(name) => "the choice \"{name}\" has no options"
      :empty_option(name) => "the choice \"{name}\" has an empty option"
      :second_cursor => "a snippet can mark only one final cursor"
      :cursor_in_default => "the final cursor can't be inside a default"
      :exposed_blank_dropped(name) =>
        "the exposed blank \"{name}\" is in a default that is given up"
      :unknown_variable(name) => "no variable is named \"{name}\""
      :invalid_fallback(name) => "the fallback of \"{name}\" can hold only text and variables"
    }
  }
}

// A snippet that has been checked, so writing it out can't fail.
pub type Snippet { internal readonly template: Template }
  // Each of its blanks has a place in the text, and nothing else is written as a stop.
  claim @template.reaches_all() and @template.is_in_range()
  // A name in a link can only mean one blank.
  claim template.have_distinct_names(@template.blanks)

pub fn Snippet.new(parts: [Part]) -> Snippet fails Problem {
  // No default contains its own mirror, however many blanks and links lie between.
  claim if succeeds { cycles.has_no_cycle(result.template.blanks) }

  // Two places share a stop only if a mirror or a link asked for that, and then they always do.
  claim if succeeds { outline.is_followed_by(outline.of(parts), result.template) }

  // Every name that the parts declare or expose is the name of a stop.
  claim if succeeds { outline.has_every_name(outline.of(parts), result.template) }

  // Parts are refused only for a problem that they really have, and such a problem isn't missed.
  claim if fails Problem(problem) { refusals.has_problem(parts, problem) }
  claim if succeeds { refusals.are_acceptable(parts) }

  Snippet { template: compose.compose(parts) }
}

// Returns the names of the variables in the snippet text, each once, in ASCII order. Reading the
// clipboard can prompt the user, so fetch only these values for `to_plain`.
pub fn Snippet.variables(self) -> List<Text> {
  claim every name: Text { result.has(name) == @template.uses_variable(name) }
  claim every at in 1..result.size { result[at - 1] < result[at] }

  @template.variable_names().keys().sorted()
}

// Returns dollar-sign snippet text, as the Language Server Protocol defines it.
pub fn Snippet.to_snippet_text(self, layout: Layout = Layout {}) -> Text {
  // An editor finds exactly one final cursor in it, and stops 1, 2, 3 and so on with no gap.
  claim grammar.has_stops_up_to(result, @template.blanks.size)

  dollar.write(layouts.apply(layout, @template, Map()))
}

// Returns the text that the user would first see, and where its stops are, for an editor that has
// no snippet support. The unit has no default, since a wrong one only shows up in text outside
// ASCII. `values` has the variables' values by name, and any other name in it is ignored.
pub fn Snippet.to_plain(
  self,
  unit: Unit,
  layout: Layout = Layout {},
  values: Map<Text, Text> = Map(),
) -> Plain {
  // It has the same stop numbers as snippet text, and each stop has its blank's name.
  claim plain.is_numbered_from_one(result) and result.stops.size == @template.blanks.size
  claim every at, stop in result.stops { stop.name == @template.blanks[at].name }

  // An editor that counts in this unit is never sent outside the text, and finds its mirrors equal.
  claim plain.stays_in_text(result, unit)
  claim plain.mirrors_match(result, unit)

  plain.write(layouts.apply(layout, @template, values), unit)
}
