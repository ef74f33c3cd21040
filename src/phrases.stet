// Puts wishes and their conditions back into English.
import ./wish { Condition, Target, Wish }

pub fn name(wish: Int) -> Text { "wish {wish + 1}" }

// Names wishes that are in order, as in "wishes 1, 2 and 5 to 9".
pub fn names(wishes: [Int]) -> Text {
  if wishes is [only] { return name(only) }

  var parts = List<Text>(), start = 0
  while start < wishes.size {
    var end = start + 1
    while end < wishes.size and wishes[end] == wishes[end - 1] + 1 { end += 1 }
    if end - start >= 4 {
      parts.push("{wishes[start] + 1} to {wishes[end - 1] + 1}")
    } else {
      for wish in wishes[start..end] { parts.push("{wish + 1}") }
    }

    start = end
  }

  "wishes {series(parts)}"
}

pub fn is_or_are(wishes: [Int]) -> Str {
  if wishes.size == 1 { "is" } else { "are" }
}

// Joins items as in "a, b and c".
pub fn series(items: [Text], joiner: Str = "and") -> Text {
  last = items.last() else return ""
  if items.size == 1 { last } else { "{items[..items.size - 1].join(", ")} {joiner} {last}" }
}

pub fn capitalized(text: Str) -> Text {
  first = text.first_bytes(1)
  "{first.upper_ascii()}{text[first.size..]}"
}

pub fn verdict(is_granted: Bool) -> Str {
  if is_granted { "granted" } else { "refused" }
}

// The words that follow "I wish", for the wish whose index is `own`.
pub fn reading(wish: Wish, own: Int) -> Text {
  ask = match wish.ask {
    :things(things) => "for {series(things.map(thing => thing.text()))}"
    :banish(things) => "for {series(things.map(thing => "no {thing.spoken_noun()}"))}"
    :cancel(targets) => "that {series(targets.map(target => target_name(target, own)))} be refused"
    :endorse(targets) => "that {series(targets.map(target => target_name(target, own)))} be granted"
  }

  if wish.condition == :all_of([]) { ask } else { "{ask}, if {statement(wish.condition, own)}" }
}

fn target_name(target: Target, own: Int) -> Text {
  match target {
    :one(wish) => if wish == own { "this wish" } else { name(wish) }
    :span(span) => "every {span.noun}"
  }
}

// States a condition as a fact. It says "this wish" for `own`.
pub fn statement(condition: Condition, own: Int?) -> Text {
  match condition {
    :verdict(wish, wanted) =>
      "{if wish == own { "this wish" } else { name(wish) }} is {verdict(wanted)}"
    :each_in(span, wanted) => "every {span.noun} is {verdict(wanted)}"
    :some_in(span, wanted) => "some {span.noun} is {verdict(wanted)}"
    :exists(thing, true) if thing.article is "a" | "an" => "you have {thing.text()}"
    :exists(thing, true) => "you have some {thing.spoken_noun()}"
    :exists(thing, false) => "you have no {thing.spoken_noun()}"
    :all_of(parts) => parts.map(part => grouped(part, own)).join(" and ")
    :any_of(parts) => parts.map(part => grouped(part, own)).join(" or ")
  }
}

fn grouped(condition: Condition, own: Int?) -> Text {
  text = statement(condition, own)
  if condition is :all_of(_) | :any_of(_) { "({text})" } else { text }
}
