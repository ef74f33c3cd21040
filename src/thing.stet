// The things that people wish for, and how one wish refers to another's thing.
import unicode

// `article` is "a", "the" or the like, and may be empty. `noun` is the rest, as it was typed.
pub data Thing { article: Text, noun: Text }

// In "palace of ice", these end the part that says what kind of thing it is.
const joining_words: List<Text> = [
  "of", "with", "in", "on", "at", "by", "for", "from", "to", "full", "made", "that", "which",
  "named", "called",
]

pub fn Thing.text(self) -> Text {
  if @article.is_empty() { @noun } else { "{@article} {@noun}" }
}

// The spelling by which things are compared, which ignores case and regular plurals.
pub fn Thing.key(self) -> Text { unicode.lower(@noun).words().map(stem).join(" ") }

// The keys that this thing answers to. A golden palace of ice is also a golden palace, a palace of
// ice and a palace, but it isn't ice. Gold and silver is both gold and silver.
pub fn Thing.keys(self) -> Set<Text> {
  var keys = Set.of([@key()])
  words = unicode.lower(@noun).words().map(word => Text(word))
  stems = words.map(word => stem(word))
  head_size = words.find_where(word => joining_words.has(word)) else words.size

  for start in 0..head_size {
    end = words[start..head_size].find_where(word => word == "and") else head_size - start
    keys.add(stems[start..start + end].join(" "))
    keys.add(stems[start..head_size].join(" "))
    keys.add(stems[start..].join(" "))
  }

  keys
}

// Cuts a singular and its plural down to the same letters, as "ruby" and "rubies" to "rubi".
fn stem(word: Str) -> Text {
  singular = if word.ends_with("ss") { word } else { word.trim_suffix("s") }
  if singular.strip_suffix("y") is some(start) { return "{start}i" }
  if singular.size > 4 or singular.ends_with("xe") { singular.trim_suffix("e") } else { singular }
}
