// Reads the names of things, such as "a palace" and "all of my camels".
part of parse

// A name may begin with one of each, as "all of my camels" does.
const amounts: [Str] = ["all", "both", "each", "some", "any"]
const pointers: [Str] = ["the", "my", "your", "this", "these", "those"]

const articles: List<Str> = amounts + pointers + ["a", "an", "every", "another"]

// Before a name's trimmings, these show that it's more than a name, as "a moat but not a palace"
// is.
const stray_words: List<Text> = [
  "a", "an", "not", "never", "nor", "but", "instead", "except", "until", "wished",
]

// None of these is a name by itself, though "an everything bagel" is.
const not_names: List<Text> = ["nothing", "anything", "everything"]

// Divides "a palace, a camel and some dates". "Fish and chips" is one name.
fn split_names(take words: Words) -> List<Words> {
  phrases = (articles + ["no"]).map(article => "and {article}")
  separators = phrases.map(phrase => phrase[..]) + [","]
  words.drop_afterthoughts()  // The comma of "a palace, too" divides nothing.
  var names: List<Words> = [words.take_until(separators)]
  while words.eat([", and", ",", "and"]) { names.push(words.take_until(separators)) }
  names
}

fn parse_things(take words: Words) -> List<Thing> { split_names(words).map(parse_thing) }

fn parse_thing(take words: Words) -> Thing {
  words.drop_afterthoughts()
  if words.contains(["wishes"]) and not words.contains(refused_words + granted_words) {
    if words.contains(["more", "unlimited", "infinite", "extra"]) { fail Problem.more_wishes }
  }

  article = parse_article(edit words)
  is_more_than_a_name = words.contains(linking_verbs + refusing_verbs + ["no", "or"])
  is_pronoun = words.starts_with(["it", "that", "them"])
  if is_more_than_a_name or is_pronoun { fail Problem.unclear }

  named = Thing { article, noun: plain_text(words) }
  if named.head().any(word => stray_words.has(word)) { fail Problem.unclear }
  if named.key() is [word] and not_names.has(word) { fail Problem.unclear }
  named
}

// Reads "a", "my" or "all of the", and returns it as the genie would say it back.
fn parse_article(edit words: Words) -> Text {
  article = articles[words.choose(articles) else return ""]
  if not amounts.has(article) { return turned_around(words.last_read()) else article }

  longer = words.attempt(rest => {
    link = if rest.eat(["of"]) { " of " } else { " " }
    pointer = pointers[try rest.choose(pointers)]
    some("{article}{link}{turned_around(rest.last_read()) else pointer}")
  })

  longer else article
}

// The genie can't make anyone fly or be king, but he can do the paperwork.
fn license_to(words: Words, verb: Str) -> Ask {
  :things([Thing { article: "a", noun: "license to {verb}{plain_text(words)}" }])
}

// A sentence about wishes that wasn't understood mustn't be granted as an oddly named thing.
fn plain_text(words: Words) -> Text {
  is_about_wishes = words.contains(["wish", "wishes"] + refused_words + granted_words)
  if words.is_finished() or is_about_wishes { fail Problem.unclear }
  words.text()
}
