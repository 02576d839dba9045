// Finds the line that names the threads, which may have prose above it.
import ./grid { Fragment, Row }
import ./meaning
import ./wrapping

pub data Header {
  row: Size,
  names: List<Fragment>,
  bars: List<Size>,  // where it has a `|`, if it has any
}

pub fn Header.texts(self) -> List<Text> { @names.map(name => name.text) }

const max_name_words = 5

// Whether a text is only an underline or a table's border.
pub fn is_rule(text: Str) -> Bool {
  text.chars.all(c => c is '-' | '=' | '_' | '+' | '|' | '~' | ':' | '═' | ' ' | '\t')
}

pub fn at_row(rows: [Row], row: Size) -> Header {
  cells = rows[row]
  var bars = List<Size>()
  for x, cell in cells {
    if cell == "|" { bars.push(x) }
  }

  words = grid.fragments(cells.map(cell => if cell == "|" { grid.hard_gap } else { cell }))

  // The margin of a comment isn't a thread.
  names = words.filter(name => not is_rule(name.text) and name.text is not "*" | "//" | "#")
  Header { row, names, bars }
}

fn is_short(text: Str) -> Bool { text.words().count() <= max_name_words }

fn could_name_thread(text: Str) -> Bool {
  is_short(text) and not text.ends_with(".") and not meaning.has_actions(text)
}

// A name such as "Signal handler" or "write path" reads as an action too.
fn is_plain_title(text: Str) -> Bool {
  is_short(text) and text.trim_suffix(":").bytes.all(c => c.is_letter() or c.is_digit() or c == ' ')
}

fn is_call(text: Str) -> Bool {
  text.find('(') is some(open) and open > 0 and text[open - 1].is_letter()
}

// A call such as `process_input()` is more likely to be a step.
fn mentions_thread(text: Str) -> Bool {
  lower = text.lower_ascii()
  not is_call(text)
    and ["cpu", "thread", "task", "process", "core"].any(word => lower.contains(word))
}

fn sounds_like_thread(text: Str) -> Bool {
  mentions_thread(text) or text.trim_end_chars(ascii_set("0123456789:")).size == 1
}

// Whether a line is a field and its value, as "Author:  Ann Lee" is.
fn Header.is_field(self) -> Bool {
  @names.size == 2 and @names[0].text.ends_with(":") and not @names[1].text.ends_with(":")
}

fn Header.starts_paragraph(self, rows: [Row]) -> Bool {
  @row == 0 or rows[@row - 1].all(grid.is_blank)
}

fn Header.is_underlined(self, rows: [Row]) -> Bool {
  below = (rows.get(@row + 1) else return false).join("")
  is_rule(below) and below.trim_chars(ascii_set("| \t")).size > 0
}

// Whether a line has a comment or a marker on it, and is in the middle of a paragraph.
fn Header.is_remark(self, rows: [Row]) -> Bool {
  not @starts_paragraph(rows)
    and @names.any(name => ["/*", "<-", "<=", "←"].any(mark => name.text.starts_with(mark)))
}

fn Header.could_be_names(self) -> Bool {
  @names.size >= 2 and @names.all(name => could_name_thread(name.text) or is_plain_title(name.text))
}

// Whether a line names the threads, though it could be read as steps. `is_first` is set if nothing
// above it looks like a part of a story.
fn Header.names_with_verbs(self, rows: [Row], is_first: Bool) -> Bool {
  if not @could_be_names() { return false }
  if @is_underlined(rows) { return is_first or @starts_paragraph(rows) }
  is_first and @names.any(name => mentions_thread(name.text))
}

fn is_stroke(text: Str) -> Bool { text.chars.any(c => c is '-' | '=' | '_' | '~' | '═') }

fn is_border(row: Row) -> Bool { is_rule(row.join("")) and row.any(cell => is_stroke(cell)) }

// Whether a line below some steps is underlined as names are. Steps may be above a rule too, in a
// table or where a story has several parts, so a line that isn't set apart has to look more like
// one.
pub fn Header.starts_another_story(self, rows: [Row]) -> Bool {
  rule = rows.get(@row + 1) else return false
  if @names.size < 2 or not is_border(rule) or not @could_be_names() { return false }
  if @texts().any(meaning.is_remark) { return false }
  if @texts().all(sounds_like_thread) { return true }

  underlines_each = rule.join("").words().filter(is_stroke).size == @names.size
  if not underlines_each
      and rule[min(@names[@names.size - 1].start, rule.size)..].all(grid.is_blank) {
    return false
  }

  is_boxed = is_border(rows[@row - 1])
  above = (rows.get(@row - if is_boxed { 2 } else { 1 }) else return false).join("")
  if above.is_blank() or above.trim_end().ends_with(":") { return true }
  not is_boxed
    and not @texts().any(meaning.has_actions)
    and (underlines_each or (@bars.is_empty() and not @texts().any(is_call)))
}

// Whether a text has an action that shows only once the story's wraps and arrows have been read.
fn hints_at_action(text: Str) -> Bool {
  parts = text.replace("<--", "-->")
  parts.split_text("-->").any(part => wrapping.begins_action(part.trim_chars(ascii_set("- "))))
}

// A line that's plainly a header is preferred. Any other is accepted only if it's above every
// action, since what's above the header isn't checked.
pub fn find(rows: [Row]) -> Header? {
  var fallback: Header? = none, has_seen_action = false
  for row in 0..rows.size {
    header = at_row(rows, row)
    is_first = fallback is none and not has_seen_action
    if header.names.size >= 2 and header.names.all(name => could_name_thread(name.text)) {
      if fallback is not none and header.is_remark(rows) { continue }
      if header.is_underlined(rows) or header.names.all(name => sounds_like_thread(name.text)) {
        return header
      }

      if is_first and not header.is_field() { fallback = header }
    } else if header.names.any(name => meaning.has_actions(name.text)) {
      if header.names_with_verbs(rows, is_first) { return header }
      if fallback is not none { return fallback }
      has_seen_action = true
    }

    if fallback is some(first) and first.row < row and header.texts().any(hints_at_action) {
      return first
    }
  }

  fallback
}
