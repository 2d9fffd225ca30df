// What the written-out tests share. Random snippets come from recipes.tests.
import snippets { Layout, Part, Plain, Range, Snippet }

pub fn range(start: Size, end: Size) -> Range { Range { start, end } }

pub fn tag() -> Snippet {
  Snippet([:text("<"), :blank("name", "p"), :text("></"), :mirror("name"), :text(">")])
}

pub fn do_end() -> Snippet {
  Snippet([:text("do\n\n\t"), :blank("body", "a\nb"), :text("\nend")])
}

// Returns the plain text of these parts, in bytes, when just this variable has a value.
pub fn with_value(name: Str, value: Str, parts: [Part], layout: Layout = Layout {}) -> Plain {
  Snippet(parts).to_plain(:bytes, layout, Map.of_pairs([(copy name, copy value)]))
}

// Returns the first 256 characters and some wider spaces, but no space, tab, CR or LF.
pub fn ordinary_chars() -> List<Char> {
  (List.filled_by(256, code => code) + [0x2003, 0x2028, 0x3000])
    .map(code => Char.of(u32(code)) else panic("each of these is a character"))
    .filter(char => char is not (' ' | '\t' | '\n' | '\r'))
}
