// Changing names in a title, a summary or a note, which both renaming and recasting do.
import unicode
import ./facts { Name }

// Replaces names where they stand as whole words, and takes the longest where two begin alike. The
// spared names and the new ones are left as they are, though they may contain one that's replaced.
pub fn reworded(text: Str, new_names: Map<Name, Name>, spared: [Name] = []) -> Text {
  known = new_names.keys() + (spared + new_names.values()).filter(name => not new_names.has(name))
  var done = "", resume_at = 0, is_in_word = false
  for (at, letter) in unicode.char_indices(text) {
    if at >= resume_at {
      found = known.filter(name => not is_in_word and starts_with_word(text[at..], name))
      if found.max_by(name => name.size) is some(name) {
        resume_at = at + name.size
        done.add(
          if is_joined_on(text, at, resume_at) { name } else { new_names.get(name) else name }
        )
      } else {
        done.push_char(letter)
      }
    }

    is_in_word = joins_word(letter)
  }

  done
}

fn starts_with_word(text: Str, word: Str) -> Bool {
  rest = text.strip_prefix(word) else return false
  for letter in rest.chars { return not joins_word(letter) }
  true
}

const apostrophes: List<Char> = ['\'', '’']
const endings: List<Text> = ["s", "d", "ll"]

// An apostrophe makes this span a part of a longer word, as Don is of "O'Don" and "Don't", though
// not of "Don's".
fn is_joined_on(text: Str, start: Int, end: Int) -> Bool {
  var before = text[..start]
  if before.next_back() is not none and after_apostrophe(text, before.size) is not none {
    return true
  }

  after = after_apostrophe(text, end) else return false
  (ending, rest) = unicode.split_prefix_where(after, joins_word)
  not endings.has(ending.lower_ascii()) or after_apostrophe(text, text.size - rest.size) is not none
}

// The rest of the text, if there's an apostrophe between two letters at this position.
fn after_apostrophe(text: Str, at: Int) -> Str? {
  var before = text[..at], after = text[at..]
  if not apostrophes.has(try after.next_char()) { return none }
  var rest = after
  if is_letter(try before.next_back()) and is_letter(try rest.next_char()) { after } else { none }
}

// An accent that's written apart counts with its letter.
fn is_letter(letter: Char) -> Bool {
  joins_word(letter) and (unicode.is_letter(letter) or unicode.mark_category(letter) is not none)
}

// These put no space between a name and what follows it.
const unspaced: List<unicode.Script> = [
  :han, :hiragana, :katakana, :hangul, :thai, :lao, :khmer, :myanmar, :tibetan,
]

fn joins_word(letter: Char) -> Bool {
  unicode.is_word_char(letter) and not unspaced.has(unicode.script(letter))
}
