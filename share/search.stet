// How a search is read. The server matches its words, and the page asks whether it has any.
import unicode

// Punctuation separates words as a space does.
pub fn words_in(typed: Str) -> List<Str> {
  unicode.split_where(typed.first_bytes(200), is_separator).filter(word => not word.is_empty())
}

// Unicode calls some of a keyboard's marks symbols, such as + and |. Any other symbol, such as an
// emoji, can be searched for.
fn is_separator(c: Char) -> Bool {
  c.is_space()
    or unicode.category(c).label.starts_with("P")
    or c is '$' | '+' | '<' | '=' | '>' | '^' | '`' | '|' | '~'
}
