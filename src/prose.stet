// Tells a story from the prose that follows it.
import ./grid { Fragment, Row }
import ./header { Header }
import ./wrapping

// How many plain words a paragraph has to start with to be taken for prose.
const sentence_words = 5

fn is_sentence(text: Str) -> Bool {
  text.words().filter(word => word.bytes.all(byte => byte.is_letter())).size >= sentence_words
}

// A bar may be all that sets a step off from the one beside it.
fn has_step(fragment: Fragment) -> Bool {
  wrapping.begins_action(fragment.text)
    or (fragment.text.has('|')
      and fragment.text.split('|').any(text => wrapping.begins_action(text.trim())))
}

// Finds the text that follows a story, which starts with a paragraph of prose in the first column
// and has no actions in it. Returns the number of rows above that.
pub fn story_height(top: Header, rows: [Row]) -> Size {
  halfway = (top.names[0].start + top.names[1].start) / 2
  var end = rows.size
  for y in reverse 1..rows.size {
    fragments = grid.fragments(rows[y])
    if fragments.any(fragment => has_step(fragment)) { break }
    starts_paragraph = rows[y - 1].all(cell => grid.is_blank(cell))
    if starts_paragraph
        and fragments.first() is some(first)
        and first.start <= halfway
        and is_sentence(first.text) {
      end = y
    }
  }

  end
}
