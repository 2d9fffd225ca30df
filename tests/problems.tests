// What an author is told about a refusal.
import snippets { Problem }

fn message(problem: Problem) -> Text { "{problem}" }

test message {
  :duplicate_name("a")        => `two blanks are named "a"`
  :unknown_name("a")          => `no blank is named "a"`
  :unknown_inner_name("a")    => `the inserted snippet has no blank named "a"`
  :linked_twice("a")          => `the inserted snippet's blank "a" is linked twice`
  :contains_own_mirror("a")   => `the default of "a" contains its own mirror`
  :no_options("a")            => `the choice "a" has no options`
  :empty_option("a")          => `the choice "a" has an empty option`
  :second_cursor              => "a snippet can mark only one final cursor"
  :cursor_in_default          => "the final cursor can't be inside a default"
  :exposed_blank_dropped("a") => `the exposed blank "a" is in a default that is given up`
  :unknown_variable("a")      => `no variable is named "a"`
  :invalid_fallback("a")      => `the fallback of "a" can hold only text and variables`
}
