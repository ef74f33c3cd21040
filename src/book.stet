// The numbered wishes, and which of them are in play. A book has no verdicts, so it may hold a
// paradox.
import ./index { Index }
import ./meaning { Outcome, asks_for, is_fair }
import ./thing { Thing, unanswered }
import ./wish { Condition, Wish }

// Every wish that was made, and in order the indexes of those that haven't been withdrawn.
// `latest` is the wish that was last made or restored, even if it has since been withdrawn.
pub type Book {
  pub readonly wishes: List<Wish> = [],
  pub readonly active: List<Size> = [],
  pub readonly latest: Size? = none,
  pub readonly index: Frozen<Index> = Frozen.of(Index()),
}
  claim @index.is_of(@wishes)
  claim every wish in @active { wish < @wishes.size }
  claim is_ascending(@active)

pub spec fn is_ascending(wishes: [Size]) -> Bool {
  every later in 0..wishes.size {
    every earlier in 0..later { wishes[earlier] < wishes[later] }
  }
}

pub fn Book.new() -> Book { Book {} }

pub fn Book.add(edit self, take wish: Wish) {
  @index = Frozen.of(@index.plus(wish, @wishes.size))
  @latest = @wishes.size
  @active.push(@wishes.size)
  @wishes.push(wish)
}

// The wish keeps its number, since others may refer to it.
pub fn Book.withdraw(edit self, wish: Int) { @active.retain(each => each != wish) }

// Puts a withdrawn wish back in its old place.
pub fn Book.restore(edit self, wish: Size) {
  proved require wish < @wishes.size and not @active.has(wish)

  @latest = wish
  @active.insert(@active.partition_point(each => each < wish), wish)
}

pub fn Book.without(self, wish: Int) -> Book {
  var rest = copy self
  rest.withdraw(wish)
  rest
}

pub fn Book.things_of(self, wishes: [Size]) -> List<Thing> {
  wishes.flat_map(wish => if @wishes[wish].ask is :things(things) { things } else { [] })
}

// The names that fit nothing that an active wish asks for.
pub fn Book.unasked_for(self, kinds: [Thing]) -> List<Thing> {
  claim every kind: Thing {
    result.has(kind)
      == (kinds.has(kind) and not any wish in @active { asks_for(@wishes, wish, kind) })
  }

  unanswered(kinds, @things_of(@active))
}

// These grants are consistent, and meet the condition. It's no wish's own, so it stands after them.
pub spec fn Book.allows(self, grants: [Bool], condition: Condition) -> Bool {
  is_fair(grants, @wishes, @active)
    and Outcome { wishes: @wishes, active: @active, grants }.is_so(condition, @wishes.size)
}
