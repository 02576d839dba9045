// Tells a story from the prose that follows it.
import ./grid { Row }
import ./meaning

// How many plain words a paragraph has to start with to be taken for prose.
const sentence_words = 5

fn is_sentence(text: Str) -> Bool {
  text.words().filter(word => word.bytes.all(byte => byte.is_letter())).size >= sentence_words
}

// Finds the text that follows a story, which starts with a paragraph of prose and has no actions in
// it. Returns the number of rows above that.
pub fn story_height(rows: [Row]) -> Size {
  var end = rows.size
  for y in reverse 1..rows.size {
    fragments = grid.fragments(rows[y])
    if fragments.any(fragment => meaning.has_actions(fragment.text)) { break }
    starts_paragraph = rows[y - 1].all(cell => grid.is_blank(cell))
    if starts_paragraph and fragments.first() is some(first) and is_sentence(first.text) { end = y }
  }

  end
}
