// Reads numbers and things back out of what the genie says, without the code that wrote them.
import ./model { Item }

// Reads the "wish 3" or "wishes 1, 2 and 5 to 9" that the text begins with. Returns their indexes,
// and the rest of the text.
pub fn read_wishes(text: Str) -> (List<Int>, Str)? {
  (noun, after_noun) = text.cut(' ')
  if noun.lower_ascii() is not "wish" | "wishes" { return none }

  (first, after_first) = try read_number(try after_noun)
  var wishes: List<Int> = [first - 1], rest = after_first
  while [", ", " and ", " to "].first_where(each => rest.starts_with(each)) is some(joiner) {
    (number, after) = read_number(rest[joiner.size..]) else break
    start = if joiner == " to " { wishes[wishes.size - 1] + 1 } else { number - 1 }
    for wish in start..number { wishes.push(wish) }
    rest = after
  }

  if noun.ends_with("es") == (wishes.size > 1) { (wishes, rest) } else { none }
}

fn read_number(text: Str) -> (Int, Str)? {
  end = text.skip(0, ascii_set("0123456789"))
  (try text[..end].to_int(), text[end..])
}

// The wishes that are named just after each place where the reply says `opening`.
pub fn wishes_after(reply: Str, opening: Str) -> List<Int> {
  pieces = reply.split_text(opening).list()
  pieces[1..].flat_map(piece => (read_wishes(piece) else panic("no wish follows")).0)
}

// The wishes that begin a line, and are followed by `closing`.
pub fn wishes_before(reply: Str, closing: Str) -> List<Int> {
  reply.lines()
    .flat_map(line => if read_wishes(line) is some((wishes, rest)) and rest.starts_with(closing) {
      wishes
    } else {
      []
    })
}

// How many of each item there are in "a palace (twice over) and a moat".
pub fn count_items(text: Str) -> List<Int> {
  Item.all.map(item => {
    rest = text.cut_text("a {item.noun}").1 else return 0
    times = rest.strip_prefix(" (") else return 1
    if times.starts_with("twice over") { 2 } else { read_number(times)?.0 else panic("no count") }
  })
}

expect read_wishes("wishes 1, 3 to 6 and 9, and so") == ([0, 2, 3, 4, 5, 8], ", and so")
expect read_wishes("wish 1 and wish 2") == ([0], " and wish 2")
expect read_wishes("wishes 1.") is none
expect count_items("a moat (3 times over) and a palace") == [1, 0, 3]
