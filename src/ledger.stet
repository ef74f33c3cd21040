// The numbered ledger, and the grants that go with it.
import ./logic { Rule, is_consistent, is_paradox }
import ./search { could_differ, disturbance }
import ./terms { Terms }
import ./thing { Thing }
import ./wish { Wish }

// Every wish that was made, and in order the indexes of those that haven't been withdrawn.
pub data Book { wishes: List<Wish> = [], active: List<Size> = [] }

pub fn Book.terms(self) -> Terms { Terms(@wishes, @active) }
pub fn Book.rules(self) -> List<Rule> { terms.rules_among(@wishes, @active) }

pub fn Book.add(edit self, take wish: Wish) {
  @active.push(@wishes.size)
  @wishes.push(wish)
}

// The wish keeps its number, since others may refer to it.
pub fn Book.withdraw(edit self, wish: Int) { @active.retain(each => each != wish) }

pub fn Book.things_of(self, wishes: [Size]) -> List<Thing> {
  wishes.flat_map(wish => if @wishes[wish].ask is :things(things) { things } else { [] })
}

// A book whose grants have been worked out. One that holds a paradox can't become a Ledger.
pub type Ledger { pub readonly book: Book, pub readonly grants: List<Bool> }
  claim is_consistent(@grants, @book.rules())

pub fn Ledger.new() -> Ledger { Ledger { book: Book {}, grants: [] } }

// Works out the grants for a changed book, or returns none if it holds a paradox.
pub fn Ledger.settle(self, book: Book) -> Ledger? {
  claim (result is none) == is_paradox(book.rules())
  claim if result is some(next) { next.book == book }
  claim every other: List<Bool> {
    if result is some(next) and is_consistent(other, book.rules()) {
      disturbance(next.grants, @grants) <= disturbance(other, @grants)
    }
  }

  Ledger { book, grants: try search.gentlest(book.rules(), @grants) }
}

// The wishes whose verdict is different in some other consistent outcome.
pub fn Ledger.either_way(self) -> List<Size> {
  claim every wish in @book.active {
    if wish < @grants.size {
      result.has(wish) == could_differ(@grants, @book.rules(), wish)
    }
  }

  is_open = search.either_way(@book.rules(), @grants)
  @book.active.filter(wish => is_open[wish])
}

// A wish that was made after this ledger was settled isn't granted in it.
pub fn Ledger.is_granted(self, wish: Int) -> Bool { @grants.get(wish) == true }

pub fn Ledger.granted(self) -> List<Size> { @book.active.filter(wish => @grants[wish]) }

// What the granted wishes have put in the world, in the order that it was wished for.
pub fn Ledger.world(self) -> List<Thing> {
  claim every thing: Thing {
    result.has(thing) == any wish in @book.active {
      @grants[wish] and @book.wishes[wish].ask is :things(things) and things.has(thing)
    }
  }

  // Nothing that a granted wish banishes is around me.
  claim every wish in @book.active {
    if @grants[wish] and @book.wishes[wish].ask is :banish(kinds) {
      every thing in result {
        every kind in kinds { not thing.is_a(kind) }
      }
    }
  }

  @book.things_of(@granted())
}
