// The things that people wish for, and how one wish refers to another's thing.
import unicode
import ./phrases { capitalized }
import ./words { afterthoughts }

// `article` is "a", "the" or the like, as the genie says it, and may be empty. `noun` is the rest,
// as it was typed. That's what things are compared by, but he only ever says `spoken_noun`.
pub data Thing { article: Text, noun: Text }

// In "palace of ice", these end the part that says what kind of thing it is.
const joining_words = Set<Text>.of([
  "of", "with", "in", "on", "at", "by", "for", "from", "to", "full", "made", "that", "which",
  "named", "called", "near", "under", "over", "above", "below", "behind", "beside", "beneath",
  "inside", "outside", "around", "beyond", "without", "like",
])

const idle_endings: List<List<Text>> =
  afterthoughts.map(phrase => phrase.words().map(word => Text(word)))

pub fn Thing.text(self) -> Text {
  if @article.is_empty() { @spoken_noun() } else { "{@article} {@spoken_noun()}" }
}

// The noun as the genie says it back, so that "statue of me" is "statue of you".
pub fn Thing.spoken_noun(self) -> Text {
  var spoken = "", rest = @noun[..]
  while rest.cut(' ') is (word, some(after)) {
    spoken.add(turned_around(word) else word)
    spoken.push(' ')
    rest = after
  }

  // Elsewhere, as in "a cake that you baked", "you" might have to become "I".
  if rest.equals_no_case_ascii("you") { return spoken + in_case_of(rest, "me") }
  spoken + (turned_around(rest) else rest)
}

// What the genie says for "my" and the like, in the case that it was typed in.
pub fn turned_around(word: Str) -> Text? { in_case_of(word, try other_person(word.lower_ascii())) }

table other_person(word: Str) -> Str? {
  "my"     => "your"
  "me"     => "you"
  "myself" => "yourself"
  "your"   => "my"
  else     => none
}

fn in_case_of(typed: Str, word: Str) -> Text {
  if typed == typed.upper_ascii() { return word.upper_ascii() }
  if typed[0] is 'A'..='Z' { capitalized(word) } else { word }
}

// The words by which things are compared, in lower case. A license to fly again keeps its
// afterthought when it's read back, but a name for it never has one, so that's left out here.
pub fn Thing.key(self) -> List<Text> {
  // Turkish pairs ı with I and i with İ, so case can be ignored only if all four are one letter.
  folded = unicode.name_key(@noun).replace("ı", "i").replace("i\u{307}", "i")
  var words = folded.words().map(word => Text(word.trim_suffix(",")))
  words.truncate(without_afterthoughts(words).size)
  words
}

fn without_afterthoughts(words: [Text]) -> [Text] {
  var rest = words
  while idle_endings.first_where(ending => rest.size > ending.size and rest.ends_with(ending))
      is some(ending) {
    rest = rest[..rest.size - ending.size]
  }

  rest
}

// The words that come before any trimmings.
pub fn Thing.head(self) -> List<Text> {
  words = @key()
  copy words[..size_of_head(words)]
}

pub fn Thing.has_trimmings(self) -> Bool { @head() != @key() }

// A thing's key, ready to be compared with others. The first `head_size` words say what kind of
// thing it is, and `ends` has the places where a name for it may stop.
pub type Outline { key: List<Text>, head_size: Size, ends: List<Size> }

pub fn Thing.outline(self) -> Outline {
  words = @key()
  head_size = size_of_head(words)

  var ends: List<Size> = [words.size, head_size]
  for at, word in words[..head_size] {
    if word == "and" { ends.push(at) }
  }

  Outline { key: words, head_size, ends }
}

// Trimmings never begin at the first word, so that a full moon is a moon.
fn size_of_head(words: [Text]) -> Size {
  for at in 1..words.size {
    if joining_words.has(words[at]) { return at }
  }

  words.size
}

// A golden palace of ice is also a golden palace, a palace of ice and a palace, but it isn't ice.
// Gold and silver is both gold and silver.
pub fn Outline.answers_to(self, key: [Text]) -> Bool {
  @ends.any(end => end - key.size < @head_size and ends_with_name(@key[..end], key))
}

pub spec fn Thing.is_a(self, kind: Thing) -> Bool { @outline().answers_to(kind.key()) }

// Says whether any of the others answers to this thing's name.
pub fn Thing.is_among(self, others: [Outline]) -> Bool {
  key = @key()
  others.any(other => other.answers_to(key))
}

// Says the same of the words before any `verb` in this thing's name. In "palace and camel gone",
// one of the others may answer to the palace and another to the camel.
pub fn Thing.is_among_before(self, verb: Str, others: [Outline]) -> Bool {
  words = @key()
  head_size = size_of_head(words)

  var start = 0
  for at, word in words {
    if word == verb {
      if is_answered(words[..at], others) or is_answered(words[start..at], others) { return true }
    } else if word == "and" and at < head_size {
      if not is_answered(words[start..at], others) { return false }
      start = at + 1
    }
  }

  false
}

fn is_answered(words: [Text], others: [Outline]) -> Bool {
  key = without_afterthoughts(words)
  not key.is_empty() and others.any(other => other.answers_to(key))
}

// The names that none of the things answers to.
pub fn unanswered(names: [Thing], things: [Thing]) -> List<Thing> {
  outlines = things.map(thing => thing.outline())
  names.filter(name => not name.is_among(outlines))
}

fn ends_with_name(words: [Text], name: [Text]) -> Bool {
  start = words.size - name.size
  if start < 0 { return false }

  for at, word in name {
    own = words[start + at]
    if own != word and not is_plural_of(own, word) and not is_plural_of(word, own) { return false }
  }

  true
}

// Words are compared in pairs, since no one stem would do for "buses" and "bus" and also keep
// "tease" from "tea".
fn is_plural_of(plural: Str, singular: Str) -> Bool {
  if singular.strip_suffix("y") is some(start) and plural.strip_prefix(start) == "ies" {
    return true
  }

  match plural.strip_prefix(singular) else return false {
    "s" => not singular.ends_with("s")
    "es" => ["s", "x", "z", "ch", "sh", "o"].any(ending => singular.ends_with(ending))
    else => false
  }
}
