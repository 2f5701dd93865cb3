// What stand files and show files have in common: one statement to a line, made of words. Double
// quotes make several words into one, and `//` starts a comment.
import scan
import unicode

// A mistake in a file. It has no line if it's about the file as a whole.
pub data Mistake { line: Int?, message: Text }

// Numbers fit in 32 bits, so that the product of any two fits in an Int.
const max_number = 2_147_483_647

pub type Count = Int where 1 <= it <= max_number

// A number that counts toward a limit on size. It may have any number of digits, so that it's that
// limit which refuses it. One that's too large for a Size is read as the largest.
pub type Amount = Size where it >= 1

// A line that isn't blank, with the words that haven't been read yet.
pub type Line {
  pub readonly number: Int,
  pub readonly indent: Text,
  pub readonly follows_blank: Bool,  // Whether a blank line is between it and the Line before.
  words: Deque<Text>,
}

const blank = ascii_set(" \t")

pub fn lines(text: Str) -> Deque<Line> {
  var found = Deque<Line>(), follows_blank = false
  for index, source in without_invisible(text).lines() {
    line = split_line(index + 1, unicode.nfc(source), follows_blank)
    if source.is_blank() { follows_blank = true }
    if line.is_done() { continue }
    found.push_back(line)
    follows_blank = false
  }

  found
}

// Pasted text has characters that don't show, such as direction marks, a byte-order mark or the one
// that makes a heart an emoji. They go first, since one can even be inside a line ending.
fn without_invisible(text: Str) -> Text {
  var seen = ""
  for letter in text.chars {
    if not unicode.is_default_ignorable(letter) { seen.push_char(letter) }
  }

  seen
}

fn split_line(number: Int, source: Str, follows_blank: Bool) -> Line {
  var scanner = scan.new(source, scan.Comments { line: "//" })
  var line = Line { number, indent: scanner.eat_while(blank), follows_blank, words: Deque() }
  if source.chars.any(c => c != '\t' and c.is_unsafe_to_print()) {
    fail line.mistake("the line has a control character in it")
  }

  while scanner.skip_to_token() is not none {
    if scanner.eat("\"") {
      quoted = scanner.eat_until('"')
      if not scanner.eat("\"") { fail line.mistake("a closing quote is missing") }
      if quoted.is_blank() { fail line.mistake("there's nothing between the quotes") }
      line.words.push_back(quoted)
    } else {
      (word, comment) = scanner.eat_until_one_of(blank).cut_text("//")
      line.words.push_back(word)
      if comment is not none { break }
    }
  }

  line
}

pub fn missing(example: Str) -> Mistake {
  Mistake { line: none, message: "a line such as `{example}` is missing" }
}

pub fn Line.mistake(self, message: Str) -> Mistake { Mistake { line: @number, message } }

pub fn Line.unexpected(self, wanted: Str, found: Str) -> Mistake {
  @mistake("expected {wanted}, but found \"{found}\"")
}

pub fn Line.is_done(self) -> Bool { @words.is_empty() }

// Reads the next word. `wanted` says what it's for, in case it's missing.
pub fn Line.word(edit self, wanted: Str) -> Text {
  @words.pop_front() else fail @mistake("expected {wanted}, but the line ends")
}

// Reads the next word as a value, which `parse` returns none for if it's not what's wanted.
pub fn Line.value<T: Owned>(edit self, wanted: Str, parse: fn(Str) -> T?) -> T {
  word = @word(wanted)
  parse(word) else fail @unexpected(wanted, word)
}

pub fn Line.name(edit self, wanted: Str) -> Text { @value(wanted, parse_name) }

// A name is single-spaced, so that two can't differ by spaces that don't show in print.
pub fn parse_name(word: Str) -> Text? {
  parts = unicode.words(word)
  if parts.is_empty() { none } else { parts.join(" ") }
}

pub fn Line.count(edit self, wanted: Str) -> Count { @value(in_range(wanted), parse_count) }

pub fn Line.amount(edit self, wanted: Str) -> Amount { @value(in_range(wanted), parse_amount) }

fn in_range(wanted: Str) -> Text { "{wanted} from 1 to {max_number.with_commas()}" }

fn parse_count(word: Str) -> Count? { Count.of(try word.parse_digits(10)) }

pub fn parse_amount(word: Str) -> Amount? { Amount.of(try word.parse_size_clamped()) }

// Reads the next word if it's this keyword.
pub fn Line.accept(edit self, keyword: Str) -> Bool {
  is_next = @words.first() is some(word) and word == keyword
  if is_next { _ = @words.pop_front() }
  is_next
}

pub fn Line.keyword(edit self, keyword: Str) {
  word = @word("\"{keyword}\"")
  if word != keyword { fail @unexpected("\"{keyword}\"", word) }
}

pub fn Line.finish(self) {
  if @words.first() is some(word) { fail @unexpected("the end of the line", word) }
}
