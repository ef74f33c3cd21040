// What must never happen to the wisher, in any ledger. None of this runs.
//
// The other claims trust `deserves` to say what the wishes mean. These two don't use it, and nor
// does the claim about banishments on `Ledger.world`, so they'd catch a mistake in it. Each of the
// three catches its own kind:
// - `no_grant_is_hollow`: a wish is granted against its condition, or against a wish about wishes.
//   It says nothing of banishments.
// - `Ledger.world`: a thing is around me though it's banished.
// - `no_thing_is_withheld`: a wish for things is refused for no reason. A genie who refused every
//   wish would pass the other two.
part of ledger

// A granted wish is in play, and has come true: its condition is met, what it endorses is granted,
// and what it cancels isn't.
pub proof fn no_grant_is_hollow(ledger: Ledger, wish: Size) {
  require ledger.grants.get(wish) == true

  claim ledger.book.active.has(wish)
  claim ledger.outcome().is_so(ledger.book.wishes[wish].condition, wish)
  claim if ledger.book.wishes[wish].ask is :endorse(targets) {
    every other: Size {
      if is_among(ledger.book, targets, wish, other) { ledger.grants.get(other) == true }
    }
  }

  claim if ledger.book.wishes[wish].ask is :cancel(targets) {
    every other: Size {
      if is_among(ledger.book, targets, wish, other) { ledger.grants.get(other) != true }
    }
  }
}

// I get the things that I wish for, if my condition is met and no granted wish cancels them.
pub proof fn no_thing_is_withheld(ledger: Ledger, wish: Size) {
  require ledger.book.active.has(wish) and wish < ledger.book.wishes.size
  require ledger.outcome().is_so(ledger.book.wishes[wish].condition, wish)
  require every other in 0..ledger.grants.size {
    not (ledger.grants[other] and cancels(ledger.book.wishes, ledger.book.active, other, wish))
  }

  claim if ledger.book.wishes[wish].ask is :things(_) { ledger.grants[wish] }
}

spec fn is_among(book: Book, targets: [Target], owner: Size, wish: Size) -> Bool {
  targets.has(:one(wish))
    or book.active.has(wish)
      and any span: Span { targets.has(:span(span)) and is_within(span, owner, wish) }
}
