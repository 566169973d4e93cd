// Splits text into words, and evens out the differences of spelling that matching ignores.
//
// Keys and offsets are stored with each article. So a change to either needs a new version of the
// stored Article, which works them out again.
import sha256
import unicode
import ./spans { Span }

// `key` is the same for all spellings of a word. `start` and `end` are byte offsets in the text,
// and take in the punctuation that's attached to the word, so that "50%" never shows as "50".
pub data Word { key: u64, start: u32, end: u32 }

const tatweel: Char = '\u{640}'
const hamza_above: Char = '\u{654}'

fn is_mark(c: Char) -> Bool {
  unicode.category(c) is :nonspacing_mark | :spacing_mark | :enclosing_mark
}

// Vowel marks, the stroke that stretches a word, and invisible controls such as direction marks.
fn is_ignored(c: Char) -> Bool {
  c == tatweel or is_mark(c) or unicode.is_default_ignorable(c)
}

table usual_form(c: Char) -> Char {
  'ٱ'        => 'ا'
  'ى' or 'ی' => 'ي'
  'ة'        => 'ه'
  'ک'        => 'ك'
  'ڤ'        => 'ف'
  'چ'        => 'ج'
  'پ'        => 'ب'
  '٫'        => '.'
  '٬' or '،' => ','
  else       => unicode.fold_char(c)
}

// The spelling by which a word is matched. It's never shown.
pub fn even_out(word: Str) -> Text {
  var even = ""

  // NFKD undoes ligatures, and splits أ, إ, آ, ؤ and ئ into a letter and a mark.
  for c in unicode.nfkd(word).chars {
    // A hamza's seat varies, as in مسؤول and مسئول, so only the hamza is kept. A ي before it may be
    // its seat, or not, as in شئ, شيء and شيئ, so that goes too.
    is_seated = c == hamza_above and (even.ends_with("و") or even.ends_with("ي"))
    if is_seated or c == 'ء' {
      if is_seated { _ = even.pop() }
      while even.ends_with("ي") { _ = even.pop() }
      even.push_char('ء')
    } else if unicode.digit_value(c) is some(digit) {
      even.add_int(digit)
    } else if not (is_ignored(c) or c.is_space()) {
      even.push_char(usual_form(c))
    }
  }

  even
}

// A zero-width space is invisible too, but it parts two words.
fn is_gap(c: Char) -> Bool { c.is_space() or c == '\u{200b}' }

fn is_heeded(c: Char) -> Bool { is_gap(c) or not is_ignored(c) }

// A number such as 3.5 is one word, so that no excerpt ends in the middle of it.
fn is_in_word(chars: [(Size, Char)], at: Size) -> Bool {
  require at < chars.size

  c = chars[at].1
  if c is '.' | ',' | '٫' | '٬' | '،' {
    before = chars[..at].last_where(((_, other)) => is_heeded(other)) else return false
    after = chars[at + 1..].first_where(((_, other)) => is_heeded(other)) else return false
    return unicode.is_digit(before.1) and unicode.is_digit(after.1)
  }

  not is_gap(c) and (unicode.is_letter(c) or unicode.is_digit(c) or is_ignored(c))
}

fn key_of(even: Str) -> u64 {
  sha256.sha256(even).le64(0) else panic("a hash has 32 bytes")
}

// The text has to be under 4 GB.
pub fn split(text: Str) -> List<Word> {
  chars = unicode.char_indices(text).list()
  var words = List<Word>(), at: Size = 0
  var opening: Size? = none  // where punctuation that no word has taken yet begins
  while at < chars.size {
    (start, c) = chars[at]
    if is_gap(c) {
      opening = none
      at += 1
      continue
    }

    is_run = is_in_word(chars, at)
    at += 1
    while is_run and at < chars.size and is_in_word(chars, at) { at += 1 }
    end = if at < chars.size { chars[at].0 } else { text.size }

    // A run of strokes or marks with no letter, such as the dash ـــ, is punctuation too.
    even = if is_run { even_out(text[start..end]) } else { "" }
    if not even.is_empty() {
      words.push(Word { key: key_of(even), start: u32(opening else start), end: u32(end) })
      opening = none
    } else if words.last()?.end == u32(start) {
      words[words.size - 1].end = u32(end)
    } else if opening is none {
      opening = start
    }
  }

  words
}

// A word that an older version found in this text, with the key that it has now. It keeps its
// place, since credits and passes refer to words by their positions.
pub fn with_new_key(text: Str, word: Word) -> Word {
  claim never panics

  written = text.slice(word.start, word.end) else return word
  chars = unicode.char_indices(written).list()
  var even = "", run = ""
  for at, (_, c) in chars {
    if is_in_word(chars, at) { run.push_char(c) } else { even.add(even_out(replace(edit run, ""))) }
  }

  Word { ..word, key: key_of(even + even_out(run)) }
}

// The text's own characters for some of its words, with all that's between them.
pub fn cut(text: Str, words: [Word], span: Span) -> Text {
  require span.start < span.end <= words.size
  claim result.bytes == text.bytes[words[span.start].start..words[span.end - 1].end]

  text[words[span.start].start..words[span.end - 1].end]
}

// A letter or a digit, and not punctuation or a mark that's attached to a word.
fn is_spelled(c: Char) -> Bool {
  (unicode.is_letter(c) or unicode.is_digit(c)) and not even_out("{c}").is_empty()
}

// Whether these two neighbouring words are parts of one number, as in 3-1, 5 000 and و-2.
pub fn are_joined(text: Str, first: Word, second: Word) -> Bool {
  opening = text[second.start..second.end].char_list().first_where(c => is_spelled(c))
  if not (opening is some(c) and unicode.is_digit(c)) { return false }

  // Punctuation that touches a word is part of it, so only a space keeps two words from touching.
  if first.end == second.start { return true }
  text[first.start..first.end].char_list().last_where(c => is_spelled(c)) is some(closing)
    and unicode.is_digit(closing)
}

// Whether `words` begins with the words of `quote`, in any spelling.
pub fn starts_with(words: [Word], quote: [Word]) -> Bool {
  if words.size < quote.size { return false }
  for at, word in quote {
    if words[at].key != word.key { return false }
  }

  true
}

// Every place where `words` has the words of `quote` in a row, in any spelling.
pub fn find_all(words: [Word], quote: [Word]) -> List<Span> {
  var found = List<Span>()
  if quote.is_empty() { return found }
  for start in 0..=words.size - quote.size {
    if starts_with(words[start..], quote) { found.push(Span { start, end: start + quote.size }) }
  }

  found
}
