// What the genie says about a ledger that's settled.
import ./book { Book }
import ./ledger { Ledger, Survey }
import ./phrases { capitalized, name, names, series }
import ./reasons
import ./search
import ./terms { rules_in, terms_in }
import ./thing { Thing }
import ./wish { Condition }

// Above this, changed verdicts are listed together, without a reason for each.
const max_explained = 3

// Each is the words before and after a list of things.
const arrivals: [(Str, Str)] = [
  ("I raise ", " out of the sand."),
  ("I clap twice, and the smoke clears to reveal ", "."),
  ("I rummage in my sleeve and produce ", "."),
  ("I pour ", " from the spout of the lamp."),
  ("I find a mirage of ", ", and have it notarized."),
]

const departures: [(Str, Str)] = [
  ("I fold ", " back into the lamp."),
  ("With my apologies, I let the wind have ", "."),
  ("I reclassify ", " as a mirage."),
  ("I sigh, and the dunes close over ", "."),
]

// One wish as it's written in the ledger.
pub fn entry(book: Book, wish: Size) -> Text {
  "{capitalized(name(wish))}: you wish {phrases.reading(book.wishes[wish], wish)}."
}

// Tells me of the names in a new banishment that fit nothing.
pub fn none_to_banish(kinds: [Thing]) -> Text {
  quoted = kinds.map(kind => "\"{kind.spoken_noun()}\"")
  "No wish in play asks for {series(quoted, "or")}, so there is none to banish yet."
}

// Tells what has changed, and how things now stand. `is_chosen` says that I picked the outcome.
pub fn outcome(before: Ledger, after: Ledger, is_chosen: Bool = false) -> List<Text> {
  new = before.newcomers(after.book)
  gained = after.granted().filter(wish => not before.is_granted(wish))
  lost = before.granted().filter(wish => not after.is_granted(wish))
  taken_back = lost.filter(wish => after.book.active.has(wish))

  var lines = List<Text>()
  for wish in new {
    lines.push(
      if after.grants[wish] {
        "{capitalized(name(wish))} is granted."
      } else {
        "{capitalized(name(wish))} is refused for now, because {reason(after, wish)}."
      }
    )
  }

  lines.append(changes(after, "I take back", taken_back))
  lines.append(changes(after, "I now grant", gained.filter(wish => not new.has(wish))))
  lines.append(choice(after, taken_back.size, is_chosen))
  lines.push(standing(after))
  lines.append(flourish(departures, after.book.things_of(lost), after.grants.size))
  lines.append(flourish(arrivals, after.book.things_of(gained), after.grants.size))
  lines + [world(after)]
}

// Lists the wishes of `book`, which is the ledger's own or one that's being haggled over.
pub fn listing(ledger: Ledger, book: Book) -> List<Text> {
  if book.wishes.is_empty() { return ["The ledger is blank, and perfectly consistent."] }

  open = Set.of(ledger.either_way())
  List.filled_by(book.wishes.size, wish => {
    status: Text = if not book.active.has(wish) {
      "withdrawn"
    } else if not ledger.book.active.has(wish) {
      "on the table"
    } else {
      "{phrases.verdict(ledger.grants[wish])}{if open.has(wish) { ", but could go either way" } else { "" }}"
    }

    "{entry(book, wish)} [{status}]"
  })
}

// Gives the reason for an active wish's verdict, and shows another outcome if there is one.
pub fn explanation(ledger: Ledger, wish: Size) -> List<Text> {
  verdict = "It is {phrases.verdict(ledger.grants[wish])}, because {reason(ledger, wish)}."
  other = search.alternative(rules_in(ledger.book), ledger.grants, wish)
    else return [verdict, "No consistent outcome has it otherwise."]

  [
    verdict,
    "It could go either way: it would be just as consistent to {swaps(ledger, other, "refuse")}.",
  ]
}

// Lists the outcomes under their letters, each as a change from `ledger`.
pub fn outcomes(ledger: Ledger, condition: Condition, survey: Survey) -> List<Text> {
  heading: Text = match survey.listed.size {
    0 => "There is no consistent outcome"
    1 => "There is 1 consistent outcome"
    count =>
      "There are {if survey.has_more { "more than " } else { "" }}{count} consistent outcomes"
  }

  clause: Text = if condition == :all_of([]) {
    ""
  } else {
    " where {phrases.statement(condition, none)}"
  }

  var lines: List<Text> = ["{heading}{clause}."]
  for at, other in survey.listed {
    change: Text = if other.grants == ledger.grants {
      "As things stand"
    } else {
      "I would {swaps(ledger, other.grants, "take back")}"
    }

    lines.push("  {Char(u8(at) + 'A')}: {change}. {world(other)}")
  }

  if survey.listed.any(other => other.grants != ledger.grants) {
    lines.push("(Say \"choose\" and a letter.)")
  }

  lines
}

// What it takes to get to the `other` grants, as in "grant wish 2, and refuse wish 1".
fn swaps(ledger: Ledger, other: [Bool], refusing_verb: Str) -> Text {
  granting = ledger.book.active.filter(each => other[each] and not ledger.grants[each])
  refusing = ledger.granted().filter(each => not other[each])
  var parts = List<Text>()
  if not granting.is_empty() { parts.push("grant {names(granting)}") }
  if not refusing.is_empty() { parts.push("{refusing_verb} {names(refusing)}") }
  parts.join(", and ")
}

fn reason(ledger: Ledger, wish: Size) -> Text {
  reasons.reason(terms_in(ledger.book), wish, ledger.grants.map(grant => some(grant)))
}

fn changes(ledger: Ledger, opening: Str, wishes: [Size]) -> List<Text> {
  if wishes.size > max_explained { return ["{opening} {names(wishes)}."] }
  wishes.map(wish => "{opening} {name(wish)}, because {reason(ledger, wish)}.")
}

fn choice(ledger: Ledger, taken_back: Int, is_chosen: Bool) -> List<Text> {
  open = ledger.either_way()
  if open.is_empty() { return [] }

  notice = "More than one outcome is consistent: {names(open)} could go either way."
  if is_chosen { return [notice] }

  cost = if taken_back == 0 { "no earlier grant" } else { "the fewest earlier grants" }
  [notice, "I have picked one that disturbs {cost}. Say \"outcomes\" to see the rest."]
}

fn standing(ledger: Ledger) -> Text {
  granted = ledger.granted()
  match granted {
    [] => "No wish stands."
    [only] => "{capitalized(name(only))} stands alone."
    else => "{capitalized(names(granted))} stand together."
  }
}

fn flourish(choices: [(Str, Str)], things: [Thing], turn: Size) -> List<Text> {
  if things.is_empty() { return [] }
  (opening, closing) = choices[(turn - 1) % choices.size]
  ["{opening}{inventory(things)}{closing}"]
}

pub fn world(ledger: Ledger) -> Text {
  things = ledger.world()
  if things.is_empty() {
    "Around you: nothing but sand."
  } else {
    "Around you: {inventory(things)}."
  }
}

pub fn inventory(things: [Thing]) -> Text {
  var counts = Map<Text, Int>()
  for thing in things { counts.increment(thing.text()) }

  series(counts.map((text, count) => match count {
    1 => text
    2 => "{text} (twice over)"
    else => "{text} ({count} times over)"
  }))
}
