// Tells a story from the prose that follows it.
import ./grid { Fragment, Row }
import ./header { Header }
import ./wrapping

// How many plain words a paragraph has to start with to be taken for prose.
const sentence_words = 5

fn is_sentence(text: Str) -> Bool {
  text.words().filter(word => word.bytes.all(byte => byte.is_letter())).size >= sentence_words
}

fn has_full_stop(fragment: Fragment) -> Bool {
  fragment.text.ends_with(".") and not fragment.text.ends_with("..")
}

// A bar may be all that sets a step off from the one beside it.
fn has_step(fragment: Fragment) -> Bool {
  wrapping.begins_action(fragment.text)
    or (fragment.text.has('|')
      and fragment.text.split('|').any(text => wrapping.begins_action(text.trim())))
}

// Returns the sentence that a row starts with, if that's in the first column.
fn opening_sentence(top: Header, row: Row) -> Fragment? {
  halfway = (top.names[0].start + top.names[1].start) / 2
  first = try grid.fragments(row).first()
  if first.start <= halfway and is_sentence(first.text) { first } else { none }
}

// A step in words may be a sentence too, but it usually keeps to its column.
fn is_running_text(top: Header, sentence: Fragment) -> Bool {
  sentence.end > top.names[1].start and not sentence.text.has('|')
}

// The last words of a sentence may read as an action, as "release it." does.
fn finishes_sentence(top: Header, above: Row, fragments: [Fragment]) -> Bool {
  [last] = fragments else return false
  sentence = opening_sentence(top, above) else return false
  last.start == sentence.start
    and has_full_stop(last)
    and is_running_text(top, sentence)
    and not has_full_stop(sentence)
}

// Finds the text that follows a story, which starts with a paragraph of prose in the first column
// and has no actions in it. Returns the number of rows above that.
pub fn story_height(top: Header, rows: [Row]) -> Size {
  var end = rows.size, is_punctuated = false
  for y in reverse 1..rows.size {
    fragments = grid.fragments(rows[y])
    if fragments.any(fragment => has_step(fragment))
        and not finishes_sentence(top, rows[y - 1], fragments) {
      break
    }

    is_punctuated = fragments.last() is some(last) and (is_punctuated or has_full_stop(last))
    starts_paragraph = rows[y - 1].all(cell => grid.is_blank(cell))
    if starts_paragraph
        and opening_sentence(top, rows[y]) is some(sentence)
        and (is_punctuated or is_running_text(top, sentence)) {
      end = y
    }
  }

  end
}
