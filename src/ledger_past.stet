// Remembers the verdicts of withdrawn wishes, so that a restored one can have its own again.
part of ledger

// The verdict that a wish has, or else that it last had in play. This is the claims' own term, and
// is kept apart from `last_verdicts`, which they check.
pub spec fn Ledger.last_verdict(self, wish: Size) -> Bool? {
  if @book.active.has(wish) { @grants.get(wish) } else { try @past.get(wish) }
}

pub spec fn Ledger.restores(self, book: Book, wish: Size) -> Bool {
  wish < @grants.size and book.active.has(wish) and not @book.active.has(wish)
}

// Before he settles the ledger again, I can make or withdraw any wishes, but restore only one.
pub spec fn Ledger.can_lead_to(self, book: Book) -> Bool {
  book.wishes.size >= @grants.size and every wish: Size {
    every other: Size {
      if @restores(book, wish) and @restores(book, other) { wish == other }
    }
  }
}

// A wish that's out of play keeps its last verdict. One that's restored has that verdict again,
// unless every consistent outcome that gives it back would take back more grants.
pub spec fn honors_past(before: Ledger, after: Ledger) -> Bool {
  every wish: Size {
    last = before.last_verdict(wish)
    if not after.book.active.has(wish) {
      after.last_verdict(wish) == last
    } else if before.restores(after.book, wish) and last is some(verdict) {
      after.grants.get(wish) == verdict or every other: List<Bool> {
        if is_fair(other, after.book.wishes, after.book.active) and other.get(wish) == verdict {
          disturbance(after.grants, before.grants) < disturbance(other, before.grants)
        }
      }
    }
  }
}

// The last verdict of each of the first `count` wishes. No other code reads `past` for a verdict.
fn Ledger.last_verdicts(self, count: Size) -> List<Bool?> {
  claim result.size == count and every wish in 0..count { result[wish] == @last_verdict(wish) }

  var verdicts = List.filled_by(count, wish => try @past.get(wish))
  for wish in @book.active { verdicts[wish] = @grants[wish] }

  verdicts
}

// The verdicts that ties go to, if `book` restores a wish. Its last verdict comes before a new
// wish's grant. If it never had one, it's like a new wish that was made before any others.
fn Ledger.favored_in(self, book: Book, last_verdicts: [Bool?]) -> List<(Int, Bool)> {
  claim every wish: Size {
    if @can_lead_to(book)
        and @restores(book, wish)
        and last_verdicts.get(wish) is some(some(verdict)) {
      result.first() is some(first) and first.0 == wish and first.1 == verdict
    }
  }

  wish: Int = @restored_in(book).first() else return []
  newest = book.wishes.size - 1
  new: List<(Int, Bool)> = if newest >= @grants.size { [(newest, true)] } else { [] }
  if last_verdicts[wish] is some(verdict) {
    [(wish, verdict)].list() + new
  } else {
    new + [(wish, true)]
  }
}

pub fn Ledger.restored_in(self, book: Book) -> List<Size> {
  claim every wish: Size { result.has(wish) == @restores(book, wish) }

  @newcomers(book).filter(wish => wish < @grants.size)
}
