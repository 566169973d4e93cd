fn keys(text: Str) -> List<u64> { split(text).map(word => word.key) }

fn written(text: Str) -> List<Text> { split(text).map(word => "{text[word.start..word.end]}") }

test "spelling variants and vowel marks make no difference" {
  (one, other) = each(
    ("أَعْلَنَتِ الحُكُومَةُ", "اعلنت الحكومه"),
    ("إلى آخر ٱلأسبوع", "الي اخر الاسبوع"),
    ("مصـــر", "مصر"),
    ("مسؤول الشؤون", "مسئول الشئون"),
    ("مَسْؤُول", "مسئول"),
    ("شيء شاطىء", "شئ شاطئ"),
    ("٢٠٢٧ ۳٫۵", "2027 3.5"),
    ("\u{fefb} \u{fee3}\u{febc}\u{feae}", "لا مصر"),
    ("کریم", "كريم"),
    ("\u{200f}قال\u{200c}ت\u{200e}", "قالت"),
    ("ا\u{654}حمد", "أحمد"),
    ("«قال»، الوزير ـــ اليوم", "قال الوزير: اليوم."),
    ("OPEC Café", "opec cafe"),
  )
  expect keys(one) == keys(other)
}

// Each of these stands for one letter, in all the ways that NOTES.md says that it may be written.
const variants: List<List<Text>> = [
  ["ا", "أ", "إ", "آ", "ٱ"],
  ["ي", "ى"],
  ["ه", "ة"],
  ["ء", "ؤ", "ئ", "يء"],
  ["ف", "ڤ", "\u{fb6c}"],
  ["ج", "چ", "\u{fb7c}"],
  ["ب", "پ", "\u{fb58}"],
  ["و"],
  ["س"],
  [" "],
]

test "a letter's variants make no difference, whatever is next to them" (picks: List<(u8, u8)>) {
  letters = picks.first_items(12).map(((letter, way)) => (variants[letter % variants.size], way))
  expect keys(letters.map(((ways, way)) => ways[way % ways.size]).join(""))
    == keys(letters.map(((ways, _)) => ways[0]).join(""))
}

test "different words stay different" {
  (one, other) = each(
    ("قال", "مال"),
    ("3.5", "35"),
    ("ماء", "ما"),
    ("سؤال", "سوال"),
    ("لم", "لن"),
    ("ﷺ", "صلى الله عليه وسلم"),
    ("هيئة", "هيأة"),
    ("1,000", "1000"),
  )
  expect keys(one) != keys(other)
}

test "a stored word gets its new key, and keeps its place" {
  text = "قال: «سيئ»، 3.5%"
  expect split(text).map(word => with_new_key(text, Word { ..word, key: 0 })) == split(text)
}

test "a word takes the punctuation that's attached to it" {
  expect written("قال: «ارتفع 3.5%»، ـ أمس.") == ["قال:", "«ارتفع", "3.5%»،", "أمس."]
  expect written("نعم،لا -5 1.") == ["نعم،", "لا", "-5", "1."]
  expect written("قال\u{200b}لا") == ["قال", "لا"]
  expect written(each("", " \n", "... ـــ \u{64e}")).is_empty()
}

test "a direction mark doesn't cut a number in two" {
  expect written("ارتفع 3.\u{200e}5 مليار") == ["ارتفع", "3.\u{200e}5", "مليار"]
}

test "a cut keeps the text's own characters" {
  text = "القاهرة - أَعْلَنَتْ  مصـــر\u{200f}\nأمسِ، خطةً"
  expect cut(text, split(text), Span { start: 1, end: 4 }) == "أَعْلَنَتْ  مصـــر\u{200f}\nأمسِ،"
}

fn check_cuts(text: Str) {
  words = split(text)
  for start in 0..words.size {
    for end in start + 1..=words.size {
      excerpt = cut(text, words, Span { start, end })
      expect text.contains(excerpt)
      expect keys(excerpt) == words[start..end].map(word => word.key)
    }
  }

  expect words.map(word => with_new_key(text, Word { ..word, key: 0 })) == words
}

test "a cut has just the words that were asked for" (text: Text) {
  check_cuts(text.first_bytes(60))
}

const awkward: List<Text> = [
  "و",
  "ي",
  "ء",
  "\u{654}",
  "\u{64e}",
  "ـ",
  " ",
  "،",
  ".",
  "٣",
  "«",
  "\u{200f}",
  "\u{200b}",
  "\u{fe70}",
  "ﷺ",
]

test "a cut of awkward Arabic has just the words that were asked for" (picks: List<u8>) {
  check_cuts(picks.first_items(30).map(pick => awkward[pick % awkward.size]).join(""))
}

const ignored: List<Text> = [
  "\u{200e}",
  "\u{200f}",
  "\u{61c}",
  "\u{200c}",
  "\u{ad}",
  "\u{64e}",
  "ـ",
]

const plain: List<Text> = ["3", "٥", ".", "،", "3.", "٫5", " ", "%", "و", "ي", "ئ", "ء", "a"]

test "what matching ignores may be anywhere" (picks: List<(u8, u8?)>) {
  var bare = "", marked = ""
  for (pick, mark) in picks.first_items(20) {
    bare.add(plain[pick % plain.size])
    marked.add(plain[pick % plain.size])
    if mark is some(which) { marked.add(ignored[which % ignored.size]) }
  }

  expect keys(marked) == keys(bare)
  check_cuts(marked)
}

test "a quote is found wherever it is, in any spelling" {
  words = split("إلى مصر ثم الى مصر")
  expect find_all(words, split("الي مِصر")) == [Span { start: 0, end: 2 }, Span { start: 3, end: 5 }]
  expect find_all(words, split(each("...", "مصر الى", "إلى مصر ثم الى مصر أيضا"))).is_empty()
}
