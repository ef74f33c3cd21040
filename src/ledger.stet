// A book of wishes, and the grants that go with it.
part ledger_past, ledger_proofs, ledger_survey

import ./book { Book, is_ascending }
import ./logic { is_consistent }
import ./meaning { Outcome, cancels, has_fair_outcome, is_fair, is_within }
import ./search { disturbance }
import ./terms { rules_in, terms_in }
import ./thing { Thing }
import ./wish { Condition, Span, Target }

// A book whose grants have been worked out. One that holds a paradox can't become a Ledger.
// `past` has the verdict that each wish last had in play, before this book was settled.
pub type Ledger {
  pub readonly book: Book,
  pub readonly grants: List<Bool>,
  pub readonly past: List<Bool?>,
}
  claim @past.size == @book.wishes.size
  claim is_consistent(@grants, rules_in(@book))
  claim is_fair(@grants, @book.wishes, @book.active)

pub fn Ledger.new() -> Ledger { Ledger { book: Book(), grants: [], past: [] } }

// Works out the grants for a changed book, or returns none if it holds a paradox.
pub fn Ledger.settle(self, book: Book) -> Ledger? {
  claim (result is not none) == has_fair_outcome(book.wishes, book.active)
  claim if result is some(next) { next.book == book }
  claim every other: List<Bool> {
    if result is some(next) and is_fair(other, book.wishes, book.active) {
      disturbance(next.grants, @grants) <= disturbance(other, @grants)
    }
  }

  claim if result is some(next) and @can_lead_to(book) { honors_past(self, next) }

  past = @last_verdicts(book.wishes.size)
  grants = try search.gentlest(rules_in(book), @grants, @favored_in(book, past))
  Ledger { book, grants, past }
}

// The wishes that are in play in `book`, and aren't here: those that are new or restored.
pub fn Ledger.newcomers(self, book: Book) -> List<Size> {
  in_play = Set.of(@book.active)
  book.active.filter(wish => not in_play.has(wish))
}

// The wishes whose verdict is different in some other consistent outcome.
pub fn Ledger.either_way(self) -> List<Size> {
  claim every wish: Size {
    result.has(wish) == any other: List<Bool> {
      is_fair(other, @book.wishes, @book.active) and other.get(wish) != @grants.get(wish)
    }
  }

  is_open = search.either_way(rules_in(@book), @grants)
  @book.active.filter(wish => is_open[wish])
}

// A wish that was made after this ledger was settled isn't granted in it.
pub fn Ledger.is_granted(self, wish: Int) -> Bool { @grants.get(wish) == true }

pub fn Ledger.granted(self) -> List<Size> {
  claim is_ascending(result)

  @book.active.filter(wish => @grants[wish])
}

// What the granted wishes have put in the world, in the order that it was wished for.
pub fn Ledger.world(self) -> List<Thing> {
  claim every thing: Thing {
    result.has(thing) == any wish in @book.active {
      @grants[wish] and @book.wishes[wish].ask is :things(things) and things.has(thing)
    }
  }

  // Nothing that a granted wish banishes is around me. With the claim above, no wish for such a
  // thing is granted. `no_grant_is_hollow` leaves banishments to this.
  claim every wish in @book.active {
    if @grants[wish] and @book.wishes[wish].ask is :banish(kinds) {
      every thing in result {
        every kind in kinds { not thing.is_a(kind) }
      }
    }
  }

  @book.things_of(@granted())
}

pub spec fn Ledger.outcome(self) -> Outcome {
  Outcome { wishes: @book.wishes, active: @book.active, grants: @grants }
}
