// A paradox that's on the table, and the genie's offers for getting rid of it.
import ./book { Book, is_ascending }
import ./circle
import ./ledger { Ledger }
import ./meaning { has_fair_outcome }
import ./phrases { name, names }
import ./report
import ./walk

// `book` is the ledger's, with the changes that couldn't be settled. The ledger itself is left as
// it was until the haggle ends.
pub type Haggle {
  pub readonly book: Book,
  pub readonly circle: List<Size>,
  offers: List<Offer>,
  refusals: Size = 0,
}
  claim not has_fair_outcome(@book.wishes, @book.active)
  claim circle.is_circle(@book, @circle)
  claim @offers.size > 0
  claim every each in @offers { @book.active.has(each.wish) }
  claim every wish in @circle {
    any each in @offers { each.wish == wish }
  }
  claim every later in 0..@offers.size {
    every earlier in 0..later { not is_better(@offers[later], @offers[earlier]) }
  }

// `lost` has the grants that withdrawing the wish would cost, or none if a paradox would remain.
type Offer { wish: Size, lost: List<Size>? }

// An offer that ends the paradox beats one that doesn't. Then the cheaper wins, and then the newer.
spec fn is_better(offer: Offer, other: Offer) -> Bool {
  match (offer.lost, other.lost) {
    (some(lost), some(more)) if lost.size != more.size => lost.size < more.size
    (some(_), none) => true
    (none, some(_)) => false
    else => offer.wish > other.wish
  }
}

// The offer on the table is as good as any that he has.
pub spec fn Haggle.is_at_best_offer(self) -> Bool {
  every each in @offers { not is_better(each, @current_offer()) }
}

const pleas: [Str] = [
  "You drive a hard bargain.",
  "I have a family, you know. In a smaller lamp.",
  "I once spent three centuries on a barber who wouldn't budge.",
  "The auditors come every thousand years, and it has been nine hundred and ninety-nine.",
]

pub fn Haggle.new(ledger: Ledger, take book: Book) -> Haggle {
  proved require not has_fair_outcome(book.wishes, book.active)
  claim result.book == book and result.is_priced_for(ledger) and result.is_at_best_offer()

  needed = circle.find(book, ledger.grants)
  var offers = needed.map(wish => offer(ledger, book, wish))

  // A new or restored wish can set an old paradox loose without being part of it.
  for wish in ledger.newcomers(book) {
    if needed.has(wish) { continue }
    extra = offer(ledger, book, wish)
    if extra.lost is not none { offers.push(extra) }
  }

  offers.sort_by(each => (each.lost is none, each.lost?.size else 0, -each.wish))
  Haggle { book, circle: needed, offers }
}

fn offer(ledger: Ledger, book: Book, wish: Size) -> Offer {
  claim result.wish == wish and is_true_price(result, ledger, book)

  next = ledger.settle(book.without(wish))
  lost = next.map(after => ledger.granted().filter(each => not after.is_granted(each)))
  Offer { wish, lost }
}

spec fn is_true_price(offer: Offer, ledger: Ledger, book: Book) -> Bool {
  match ledger.settle(book.without(offer.wish)) {
    none => offer.lost is none
    some(next) => offer.lost is some(lost) and is_loss(lost, ledger, next)
  }
}

// `lost` has just the grants that are gone, each once.
pub spec fn is_loss(lost: [Size], before: Ledger, after: Ledger) -> Bool {
  is_ascending(lost) and every wish: Size {
    lost.has(wish) == (before.grants.get(wish) == true and after.grants.get(wish) != true)
  }
}

pub spec fn Haggle.is_priced_for(self, ledger: Ledger) -> Bool {
  every each in @offers { is_true_price(each, ledger, @book) }
}

// What "yes" is said to cost.
pub fn Haggle.price(self) -> List<Size>? { @current_offer().lost }

fn Haggle.current_offer(self) -> Offer { @offers[@refusals % @offers.size] }

// The wish that "yes" would withdraw.
pub fn Haggle.proposed(self) -> Size { @current_offer().wish }

pub fn Haggle.question(self) -> Text {
  terms = match @price() {
    none => "It won't end the matter, but it's a start."
    some(lost) if lost.is_empty() => "It would cost you nothing that I've granted."
    some(lost) => {
      things = @book.things_of(lost)
      "It would cost you {names(lost)}{if things.is_empty() { "" } else { ", and so {report.inventory(things)}" }}."
    }
  }

  "Will you withdraw {name(@proposed())}? {terms}"
}

// Moves on to the next offer, and starts again after the last.
pub fn Haggle.decline(edit self) -> List<Text> {
  plea = pleas[@refusals % pleas.size]
  @refusals += 1
  if @refusals % @offers.size != 0 { return [plea, @question()] }
  [plea, "But I have no other offer, short of \"never mind\", so I must ask again.", @question()]
}

// Lists the circle, walks around it and makes the first offer.
pub fn Haggle.opening(self) -> List<Text> {
  var lines: List<Text> = ["A paradox! No set of grants is consistent: {@complaint()}."]
  for wish in @circle { lines.push("  {report.entry(@book, wish)}") }
  lines.push(
    if @circle.size == @book.active.size {
      "Walk around it with me."
    } else {
      "Put the other wishes out of play, and walk around it with me."
    }
  )

  for step in walk.walk(@book, @circle) { lines.push("  {step}") }
  lines + [
    "Every road ends in a contradiction, so the world stays as it was until we agree.",
    @question(),
    "(Say \"yes\" or \"no\", withdraw another, wish your way out, or say \"never mind\".)",
  ]
}

pub fn Haggle.complaint(self) -> Text {
  if @circle is [only] { return "{name(only)} chases its own tail" }
  "{names(@circle)} chase their own tails, and it takes {if @circle.size == 2 { "both" } else { "all" }} of them"
}
