// A search keeps one sheet for each article that it meets.
import ./passages { passage_words }
import ./words { Word }

// How far the search has got with a passage: its other places have been asked for, or found.
pub type Progress = unasked | asked | found

// The lists go by a word's position. `is_free` and `progress` are about the passage that starts
// there, which is free if it's known to have no stock word.
pub data Sheet { article: Text, keys: List<u64>, is_free: List<Bool>, progress: List<Progress> }

pub fn Sheet.new(article: Str, words: [Word], is_all_free: Bool) -> Sheet {
  Sheet {
    article,
    keys: words.map(word => word.key),
    is_free: List.filled(words.size, is_all_free),
    progress: List.filled(words.size, Progress.unasked),
  }
}

pub fn Sheet.passage(self, start: Size) -> [u64] { @keys[start..start + passage_words] }

// A word's position on one of the sheets, which are numbered as they're added.
pub data Place { sheet: Size, at: Size }

pub fn Place.moved_by(self, offset: Int) -> Place { Place { sheet: @sheet, at: @at + offset } }
