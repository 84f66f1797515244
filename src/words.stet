// What a word is. A word is a run of letters, digits and apostrophes, and any other mark ends it,
// so that none can hide a name or a reason. Its apostrophes are no part of its spelling.
import unicode

// This comes before any other reading of a line, so the rest knows one case and one apostrophe.
pub fn made_plain(typed: Str) -> Text {
  var plain = ""
  for c in typed.chars {
    plain.push_char(if c is '’' | '´' | '‘' | 'ʼ' | '`' { '\'' } else { c.lower_ascii() })
  }

  plain
}

// For "oskar's", `typed` is just that, and `spelling` is "oskars".
pub type Word { typed: Str, pub readonly spelling: Text }

pub fn words_of(text: Str) -> List<Word> {
  var words = List<Word>(), rest = text
  while not rest.is_empty() {
    typed = leading_word(rest)
    spelling = spelling_of(typed)
    if not spelling.is_empty() { words.push(Word { typed, spelling }) }
    rest = rest[typed.size..]
    _ = rest.next_char()  // This is the mark that ended the word.
    rest = rest.trim_start()
  }

  words
}

fn leading_word(text: Str) -> Str {
  var size = 0
  for c in text.chars {
    if not is_letter_or_digit(c) and c != '\'' { break }
    size += c.utf8_size()
  }

  text[..size]
}

fn is_letter_or_digit(c: Char) -> Bool { c is 'a'..='z' or unicode.is_letter(c) or c.is_digit() }

fn spelling_of(typed: Str) -> Text {
  if typed.has('\'') { typed.replace("'", "") } else { typed }
}

// What its apostrophes join, such as "oskar" and "ll". A word that has none joins nothing.
pub fn Word.joined_pieces(self) -> List<Str> {
  if @typed.has('\'') { @typed.split('\'').list() } else { [] }
}

// Its spelling without an "'s", even one that a closing quote follows.
pub fn Word.without_possessive(self) -> Text {
  spelling_of(@typed.trim_end_chars("'").trim_suffix("'s"))
}

// Beside a space, these change nothing. Any other mark is a stray, and so is one of these between
// two words, as in "2,4".
const punctuation = ascii_set(".,;:!\"'")
const spaces = ascii_set_where(c => c.is_space())
const spaces_and_punctuation = ascii_set_where(c => spaces.has(c) or punctuation.has(c))

pub fn has_stray_mark(text: Str) -> Bool {
  text.words().any(spaced => {
    bare = spaced.trim_chars(punctuation)
    leading_word(bare) != bare
  })
}

// A line's `head` is where its verb goes. It runs to the first space, and keeps any stray mark, so
// that "?" can be a verb and "quit?" isn't one. It's empty if the line has only punctuation.
pub data Line { head: Text, rest: Str }

pub fn Line.new(text: Str) -> Line {
  trimmed = text.trim_start_chars(spaces_and_punctuation)
  (head, rest) = trimmed.cut_in(spaces)
  Line { head: spelling_of(head.trim_end_chars(punctuation)), rest: rest else "" }
}

pub fn Line.begins_with(self, spelling: Str) -> Bool {
  words_of(@head) is [first, ..] and first.spelling == spelling
}

// The text before and after a keyword's first use. Here an apostrophe counts as a quote, and so
// doesn't make it part of a longer word.
pub fn cut_at_keyword(text: Str, keyword: Str) -> (Str, Str)? {
  var end = 0
  loop {
    start = end + (try text[end..].find_bytes(keyword))
    end = start + keyword.size
    var before = text[..start], after = text[end..]
    neighbors = [before.next_back(), after.next_char()]
    if not neighbors.any(neighbor => neighbor is some(c) and is_letter_or_digit(c)) {
      return (text[..start], text[end..])
    }
  }
}
