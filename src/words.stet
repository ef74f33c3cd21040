// A typed line as a list of words, which is read from the front. Phrases match in any case.
import printf
import unicode

pub type Words { typed: List<Text>, at: Size = 0 }

pub const afterthoughts: [Str] = ["too", "again", "now", "anymore", "as well", "please"]

// These may follow a request. A phrase comes before any that it begins with.
const closing_courtesies: [Str] = ["please", "thanks", "thank you", ", genie", ","]

const final_marks = ascii_set(".!?")

// A comma is a word of its own, and contractions are spelled out.
pub fn Words.new(line: Str) -> Words {
  var typed = List<Text>()
  spaced = with_commas_apart(line.replace("’", "'").replace("…", "..."))
  for piece in unicode.words(spaced) {
    typed.extend(spelled_out(printf.replace_control_chars(piece.trim_chars(final_marks))))
  }

  Words { typed }
}

// Puts spaces around each comma, unless it's inside a number such as 1,000.
fn with_commas_apart(line: Str) -> Text {
  pieces = line.split(',').list()
  var spaced = Text(pieces[0])
  for at in 1..pieces.size {
    is_in_number = pieces[at - 1].bytes.last()?.is_digit() == true
      and pieces[at].bytes.first()?.is_digit() == true
    spaced.add(if is_in_number { "," } else { " , " })
    spaced.add(pieces[at])
  }

  spaced
}

fn spelled_out(word: Str) -> List<Text> {
  match word.lower_ascii() {
    "" => []
    "there's" => ["there", "is"]
    "isn't" | "aren't" | "wasn't" | "weren't" => ["is", "not"]
    "don't" | "doesn't" => ["do", "not"]
    else => [word]
  }
}

pub fn Words.is_finished(self) -> Bool { @at == @typed.size }

// The words that are left, as they were typed.
pub fn Words.text(self) -> Text { @typed[@at..].join(" ").replace(" ,", ",") }

// The last word that was read, as it was typed.
pub fn Words.last_read(self) -> Str { @typed[@at - 1] }

pub fn Words.starts_with(self, phrases: [Str]) -> Bool { @match_at(@at, phrases) is not none }

pub fn Words.ends_with(self, phrases: [Str]) -> Bool { @find_ending(phrases) is not none }

pub fn Words.contains(self, phrases: [Str]) -> Bool { @find(phrases) is not none }

// Reads the first of the phrases that comes next, and returns its place in the list.
pub fn Words.choose(edit self, phrases: [Str]) -> Int? {
  choice = try @match_at(@at, phrases)
  @at += phrases[choice].words().count()
  choice
}

pub fn Words.eat(edit self, phrases: [Str]) -> ignorable Bool { @choose(phrases) is not none }

// Reads a word such as 12 or #12, and returns its digits.
pub fn Words.eat_digits(edit self) -> Text? {
  digits = Text((try @typed.get(@at)).trim_prefix("#"))
  if digits.is_empty() or not digits.bytes.all(byte => byte.is_digit()) { return none }
  @at += 1
  digits
}

// Removes one of the phrases from the end.
pub fn Words.drop_last(edit self, phrases: [Str]) -> ignorable Bool {
  start = @find_ending(phrases) else return false
  @typed.truncate(start)
  true
}

pub fn Words.drop_courtesies(edit self) {
  while @eat(["please", "kindly", "genie", ","]) {}
  while @drop_last(closing_courtesies) {}
}

// Reads any that follow a request in the middle of a line, as in "Outcomes, please, where".
pub fn Words.eat_courtesies(edit self) {
  while @eat(closing_courtesies) {}
}

pub fn Words.drop_afterthoughts(edit self) {
  while @drop_last(afterthoughts) { @drop_last([","]) }
}

// Reads up to the first of the phrases, or else to the end, and returns what it passed.
pub fn Words.take_until(edit self, phrases: [Str]) -> Words {
  end = @find(phrases) else @typed.size
  passed = @between(@at, end)
  @at = end
  passed
}

// Divides the words that are left at some of their "and"s. `divides` is asked about each in turn,
// and is given the words since the one before.
pub fn Words.split_at_and<E>(self, divides: fn(Words) -> Bool fails E) -> List<Words> {
  var parts = List<Words>(), start = @at, since = @at
  for at in @at..@typed.size {
    if not @typed[at].equals_no_case_ascii("and") { continue }
    if divides(@between(since, at)) {
      parts.push(@between(start, at))
      start = at + 1
    }

    since = at + 1
  }

  parts + [@between(start, @typed.size)]
}

// Removes any of the phrases from the end of the words that were just `passed`, and leaves them to
// be read again.
pub fn Words.take_back(edit self, edit passed: Words, phrases: [Str]) {
  size = passed.typed.size
  while passed.drop_last(phrases) {}
  @at -= size - passed.typed.size
}

// Runs `parse`, and goes back to where it started if that finds nothing.
pub fn Words.attempt<T, E>(edit self, parse: fn(edit Words) -> T? fails E) -> T? {
  start = @at
  found = parse(edit self)
  if found is none { @at = start }
  found
}

fn Words.between(self, start: Int, end: Int) -> Words { Words { typed: copy @typed[start..end] } }

fn Words.find(self, phrases: [Str]) -> Size? {
  for start in @at..@typed.size {
    if @match_at(start, phrases) is not none { return start }
  }

  none
}

fn Words.find_ending(self, phrases: [Str]) -> Size? {
  for phrase in phrases {
    start = @typed.size - phrase.words().count()
    if start >= @at and @match_at(start, [phrase]) is not none { return start }
  }

  none
}

fn Words.match_at(self, start: Int, phrases: [Str]) -> Int? {
  phrases.find_where(phrase => {
    for offset, word in phrase.words().list() {
      typed = @typed.get(start + offset) else return false
      if not typed.equals_no_case_ascii(word) { return false }
    }

    true
  })
}
