// Splits an entry into words, and evens out the ways in which people and programs type them.

import ./gap { Gap, Sign }
import ./numerals { geresh, gershayim }
import ./quoting
import ./symbols { Kind }

must not panic

// The most letters, digits and marks in an entry. The wordiest date has about 50. Words take many
// times the memory of their text, so with no limit a huge entry could use up the caller's.
pub const max_symbols = 200

pub data Word {
  // All that's between its first letter and the word before. The entry's start counts as a space.
  gap: Gap,
  // It's all digits, all lower-case Latin letters, or Hebrew letters with their marks.
  text: Text,
  // The parser sets this when it drops a word for "of", "of the month" or "the year of".
  follows_of: Bool = false,
}

pub fn Word.is_digits(self) -> Bool { @text.bytes.all(byte => byte.is_digit()) }

// Returns none for an unknown character, since one such as "?" may change what the entry means, and
// for too many symbols. Gaps and vowel points take no more memory if they're long, and so aren't
// counted.
pub fn split(text: Str) -> List<Word>? {
  // However long the text is, the steps after this one get little to work on.
  claim if result is some(found) {
    found.size <= max_symbols and every each in found { each.text.size <= 4 * max_symbols }
  }

  var splitter = Splitter {}, count = 0
  splitter.add_sign(:space)  // This stands for the entry's start.
  for typed in quoting.unquoted(text) {
    decreases _rest.bytes_left()
    invariant 0 <= count <= max_symbols and splitter.is_made_of_at_most(count)

    symbol = symbols.plain_lower_case(typed)
    kind = try symbols.kind_of(symbol)
    if kind == :ignored { continue }  // Leaving here keeps a long run of these quick.
    if kind is not :separator(_) { count += 1 }
    if count > max_symbols { return none }
    splitter.add(symbol, kind)
  }

  splitter.finish_word()
  splitter.words
}

// Builds an entry's words from its characters.
type Splitter {
  words: List<Word> = [],
  // The latest word, which isn't in `words` yet, and all that has come since its last letter.
  word: Word = Word { gap: Gap(), text: "" },
  gap: Gap = Gap(),
  // The kind of letter that would continue that word, or none if a sign has ended it.
  open_kind: Kind? = none,
}

// A symbol begins at most one word, and takes at most four bytes.
spec fn Splitter.is_made_of_at_most(self, count: Int) -> Bool {
  @words.size + (if @word.text.is_empty() { 0 } else { 1 }) <= count
    and @word.text.size <= 4 * count
    and every word in @words { word.text.size <= 4 * count }
}

fn Splitter.add(edit self, symbol: Char, kind: Kind) {
  match kind {
    :digit | :latin | :hebrew => @add_letter(symbol, kind)
    :single_mark | :double_mark => @add_mark(kind)
    :separator(sign) => @add_sign(sign)
    :ignored => {}
  }
}

fn Splitter.add_letter(edit self, letter: Char, kind: Kind) {
  if @open_kind != kind {
    @finish_word()
    @word.gap = @gap
    @open_kind = kind
  }

  @word.text.push_char(letter)
  @gap = Gap()
}

// A Hebrew word keeps its marks, and a Latin one goes on past an apostrophe, as in Sh'vat.
fn Splitter.add_mark(edit self, kind: Kind) {
  if @open_kind == :hebrew {
    @word.text.add(if kind == :single_mark { geresh } else { gershayim })
    @gap.push(:word_mark)
  } else if @open_kind == :latin and kind == :single_mark {
    @gap.push(:word_mark)
  } else {
    @add_sign(:quote)
  }
}

fn Splitter.add_sign(edit self, sign: Sign) {
  @gap.push(sign)
  @open_kind = none
}

fn Splitter.finish_word(edit self) {
  if @word.text.is_empty() { return }

  // Two apostrophes often stand in for gershayim.
  @words.push(Word { gap: @word.gap, text: @word.text.replace(geresh + geresh, gershayim) })
  @word.text.clear()
}
