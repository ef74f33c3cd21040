// What must never happen to the wisher, in any ledger. None of this runs.
part of ledger

// This and the next rule out what would wrong the wisher. They don't use `deserves`, so they'd
// catch a mistake in it. Here, a granted wish has come true: its condition is met, what it endorses
// is granted, and what it cancels isn't.
pub proof fn no_grant_is_hollow(ledger: Ledger, wish: Size) {
  require ledger.grants.get(wish) == true

  claim ledger.book.active.has(wish)
  claim ledger.outcome().is_so(ledger.book.wishes[wish].condition, wish)
  claim if ledger.book.wishes[wish].ask is :endorse(targets) {
    every other: Size {
      if is_among(ledger.book, targets, wish, other) { ledger.grants.get(other) == true }
    }
  }

  claim if ledger.book.wishes[wish].ask is :cancel(targets) {
    every other: Size {
      if is_among(ledger.book, targets, wish, other) { ledger.grants.get(other) != true }
    }
  }
}

// I get the things that I wish for, if my condition is met and no granted wish cancels them.
pub proof fn no_thing_is_withheld(ledger: Ledger, wish: Size) {
  require ledger.book.active.has(wish) and wish < ledger.book.wishes.size
  require ledger.outcome().is_so(ledger.book.wishes[wish].condition, wish)
  require every other in 0..ledger.grants.size {
    not (ledger.grants[other] and cancels(ledger.book.wishes, ledger.book.active, other, wish))
  }

  claim if ledger.book.wishes[wish].ask is :things(_) { ledger.grants[wish] }
}

spec fn is_among(book: Book, targets: [Target], owner: Size, wish: Size) -> Bool {
  targets.has(:one(wish))
    or book.active.has(wish)
      and any span: Span { targets.has(:span(span)) and is_within(span, owner, wish) }
}
