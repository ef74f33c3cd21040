// Checks the genie's offers, by taking each one up with a copy of him.
import ../genie { Genie }
import ../model { Model }
import ../transcript { count_items, read_wishes }

// An offer as he worded it. `lost` is none if it won't end the paradox.
pub data Quote { wish: Int, lost: List<Int>?, items: List<Int> }

// The last offer in a reply.
pub fn quote_in(reply: Str) -> Quote? {
  question = try reply.lines().filter_map(line => line.strip_prefix("Will you withdraw ")).last()
  ([wish], terms) = try read_wishes(question) else panic("an offer is of one wish")
  lost: List<Int>? = match terms {
    "? It won't end the matter, but it's a start." => none
    "? It would cost you nothing that I've granted." => some([])
    else => (try read_wishes(try terms.strip_prefix("? It would cost you "))).0
  }

  Quote { wish, lost, items: count_items(terms) }
}

// `reply` is the one in which he began to haggle over the wishes in `model`. `settled` has the
// wishes as they stood before.
pub fn check_offers(genie: Genie, settled: Model, model: Model, circle: [Int], reply: Str) {
  var haggler = copy genie, quotes = List<Quote>(), said = Text(reply)
  while not said.contains("I have no other offer") {
    quote = quote_in(said) else panic("he makes an offer")
    check_price(haggler, settled, model, quote)
    quotes.push(quote)
    expect quotes.size <= model.active().size
    said = haggler.hear("no").join("\n")
  }

  expect quote_in(said) == quotes[0]

  // He offers the circle's wishes, and each new or restored one that would end the paradox.
  is_new = model.active().filter(wish => not settled.has(wish))
  expect quotes.map(quote => quote.wish).sorted() == model.active().filter(
    wish => circle.has(wish) or (is_new.has(wish) and not model.without(wish).outcomes().is_empty())
  )

  for at in 1..quotes.size {
    (cost, next_cost) = (cost_of(quotes[at - 1]), cost_of(quotes[at]))
    expect cost < next_cost or (cost == next_cost and quotes[at - 1].wish > quotes[at].wish)
  }
}

fn cost_of(quote: Quote) -> Int { quote.lost?.size else Int.max_value() }

fn check_price(genie: Genie, settled: Model, model: Model, quote: Quote) {
  var agreed = copy genie
  _ = agreed.hear("yes")
  rest = model.without(quote.wish)
  expect agreed.book().active == rest.active()
  expect (quote.lost is none) == rest.outcomes().is_empty()
  expect (quote.lost is none) == (agreed.haggle is not none)

  before = genie.ledger.grants
  lost = List
    .filled_by(before.size, wish => wish)
    .filter(wish => before[wish] and not agreed.ledger.grants[wish])

  expect (quote.lost else []) == lost
  expect quote.items == settled.items_of(lost)
}
