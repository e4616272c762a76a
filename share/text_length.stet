// How a text is measured against its limit.
import ./direction { undirected }

// Direction controls don't count toward a text's limit. They're saved, though, so they get the same
// allowance again.
pub fn fits(text: Str, limit: Size) -> Bool {
  size = text.char_count()
  size <= limit or (size <= 2 * limit and undirected(text).char_count() <= limit)
}
