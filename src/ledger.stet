// A book of wishes, and the grants that go with it.
import ./book { Book, is_ascending }
import ./logic { is_consistent }
import ./meaning { Outcome, cancels, has_fair_outcome, is_fair, is_within }
import ./search { disturbance }
import ./terms { rules_in, terms_in }
import ./thing { Thing }
import ./wish { Condition, Span, Target }

// A book whose grants have been worked out. One that holds a paradox can't become a Ledger.
// `past` has the verdict that each wish last had in play, before this book was settled.
pub type Ledger {
  pub readonly book: Book,
  pub readonly grants: List<Bool>,
  pub readonly past: List<Bool?>,
}
  claim @past.size == @book.wishes.size
  claim is_consistent(@grants, rules_in(@book))
  claim is_fair(@grants, @book.wishes, @book.active)

pub fn Ledger.new() -> Ledger { Ledger { book: Book(), grants: [], past: [] } }

// Works out the grants for a changed book, or returns none if it holds a paradox.
pub fn Ledger.settle(self, book: Book) -> Ledger? {
  claim (result is not none) == has_fair_outcome(book.wishes, book.active)
  claim if result is some(next) { next.book == book }
  claim every other: List<Bool> {
    if result is some(next) and is_fair(other, book.wishes, book.active) {
      disturbance(next.grants, @grants) <= disturbance(other, @grants)
    }
  }

  claim if result is some(next) and @can_lead_to(book) { honors_past(self, next) }

  grants = try search.gentlest(rules_in(book), @grants, @favored_in(book))
  Ledger { book, grants, past: @last_verdicts(book.wishes.size) }
}

fn Ledger.last_verdicts(self, count: Size) -> List<Bool?> {
  claim result.size == count and every wish in 0..count { result[wish] == @last_verdict(wish) }

  var verdicts = List.filled_by(count, wish => try @past.get(wish))
  for wish in @book.active { verdicts[wish] = @grants[wish] }

  verdicts
}

// The verdict that a wish has, or else that it last had in play.
pub spec fn Ledger.last_verdict(self, wish: Size) -> Bool? {
  if @book.active.has(wish) { @grants.get(wish) } else { try @past.get(wish) }
}

pub spec fn Ledger.restores(self, book: Book, wish: Size) -> Bool {
  wish < @grants.size and book.active.has(wish) and not @book.active.has(wish)
}

// Before he settles the ledger again, I can make or withdraw any wishes, but restore only one.
pub spec fn Ledger.can_lead_to(self, book: Book) -> Bool {
  book.wishes.size >= @grants.size and every wish: Size {
    every other: Size {
      if @restores(book, wish) and @restores(book, other) { wish == other }
    }
  }
}

// A wish that's out of play keeps its last verdict. One that's restored has that verdict again,
// unless every consistent outcome that gives it back would take back more grants.
pub spec fn honors_past(before: Ledger, after: Ledger) -> Bool {
  every wish: Size {
    last = before.last_verdict(wish)
    if not after.book.active.has(wish) {
      after.last_verdict(wish) == last
    } else if before.restores(after.book, wish) and last is some(verdict) {
      after.grants.get(wish) == verdict or every other: List<Bool> {
        if is_fair(other, after.book.wishes, after.book.active) and other.get(wish) == verdict {
          disturbance(after.grants, before.grants) < disturbance(other, before.grants)
        }
      }
    }
  }
}

// The verdicts that ties go to, if `book` restores a wish. Its last verdict comes before a new
// wish's grant. If it never had one, it's like a new wish that was made before any others.
fn Ledger.favored_in(self, book: Book) -> List<(Int, Bool)> {
  claim every wish: Size {
    if @can_lead_to(book) and @restores(book, wish) and @last_verdict(wish) is some(verdict) {
      result.first() is some(first) and first.0 == wish and first.1 == verdict
    }
  }

  wish: Int = @restored_in(book).first() else return []
  newest = book.wishes.size - 1
  new: List<(Int, Bool)> = if newest >= @grants.size { [(newest, true)] } else { [] }
  if @past[wish] is some(verdict) { [(wish, verdict)].list() + new } else { new + [(wish, true)] }
}

// The wishes that are in play in `book`, and aren't here: those that are new or restored.
pub fn Ledger.newcomers(self, book: Book) -> List<Size> {
  in_play = Set.of(@book.active)
  book.active.filter(wish => not in_play.has(wish))
}

pub fn Ledger.restored_in(self, book: Book) -> List<Size> {
  claim every wish: Size { result.has(wish) == @restores(book, wish) }

  @newcomers(book).filter(wish => wish < @grants.size)
}

// The wishes whose verdict is different in some other consistent outcome.
pub fn Ledger.either_way(self) -> List<Size> {
  claim every wish: Size {
    result.has(wish) == any other: List<Bool> {
      is_fair(other, @book.wishes, @book.active) and other.get(wish) != @grants.get(wish)
    }
  }

  is_open = search.either_way(rules_in(@book), @grants)
  @book.active.filter(wish => is_open[wish])
}

pub const max_listed = 8

// The first few consistent outcomes, each as the ledger that it would make.
pub data Survey { listed: List<Ledger>, has_more: Bool }

pub spec fn Survey.has(self, grants: [Bool]) -> Bool {
  any each in @listed { each.grants == grants }
}

pub spec fn Survey.is_true_of(self, ledger: Ledger, condition: Condition) -> Bool {
  // He lists only consistent outcomes that meet my condition, each once, and the gentlest first.
  (every each in @listed {
    each.book == ledger.book
      and each.past == ledger.past
      and ledger.book.allows(each.grants, condition)
  })
    and (every later in 0..@listed.size {
      every at in 0..later {
        @listed[at].grants != @listed[later].grants
          and disturbance(@listed[at].grants, ledger.grants)
            <= disturbance(@listed[later].grants, ledger.grants)
      }
    })
    and (if ledger.book.allows(ledger.grants, condition) { @listed.first() == ledger })
    // He says that there are more exactly when he leaves any out, and those are no gentler.
    and (if @has_more { @listed.size == 8 } else { @listed.size <= 8 })
    and @has_more
      == (any other: List<Bool> { ledger.book.allows(other, condition) and not @has(other) })
    and every other: List<Bool> {
      if ledger.book.allows(other, condition) and not @has(other) {
        every each in @listed {
          disturbance(each.grants, ledger.grants) <= disturbance(other, ledger.grants)
        }
      }
    }
}

// Lists those that meet the condition. The present outcome comes first, if it's one of them, and
// then those that take back the fewest of its grants.
pub fn Ledger.survey(self, condition: Condition) -> Survey {
  claim result.is_true_of(self, condition)

  wanted = terms_in(@book).rule_for(condition, @book.wishes.size)
  ranked = search.ranked(rules_in(@book), @grants, wanted, max_listed + 1)
  others = ranked.filter(grants => grants != @grants)
  found = if wanted.is_met(@grants) { [copy @grants].list() + others } else { copy others }

  prove every grants: List<Bool> {
    @book.allows(grants, condition)
      == (is_consistent(grants, rules_in(@book)) and logic.meets(grants, wanted))
  }

  prove disturbance(@grants, @grants) == 0
  prove every each in found { @book.allows(each, condition) }
  prove every later in 0..found.size {
    every at in 0..later { found[at] != found[later] }
  }

  prove every later in 0..found.size {
    every at in 0..later {
      disturbance(found[at], @grants) <= disturbance(found[later], @grants)
    }
  }

  proof pigeonhole(ranked, grants => grants, found)

  var listed = List<Ledger>()
  for done, grants in found.first_items(max_listed) {
    invariant listed.size == done and every at in 0..done {
      listed[at].book == @book and listed[at].past == @past and listed[at].grants == found[at]
    }

    listed.push(Ledger { book: @book, grants, past: @past })
  }

  survey = Survey { listed, has_more: found.size > max_listed }
  prove every at in 0..found.size { survey.has(found[at]) == (at < max_listed) }
  prove if survey.has_more {
    @book.allows(found[max_listed], condition) and not survey.has(found[max_listed])
  }

  survey
}

// A wish that was made after this ledger was settled isn't granted in it.
pub fn Ledger.is_granted(self, wish: Int) -> Bool { @grants.get(wish) == true }

pub fn Ledger.granted(self) -> List<Size> {
  claim is_ascending(result)

  @book.active.filter(wish => @grants[wish])
}

// What the granted wishes have put in the world, in the order that it was wished for.
pub fn Ledger.world(self) -> List<Thing> {
  claim every thing: Thing {
    result.has(thing) == any wish in @book.active {
      @grants[wish] and @book.wishes[wish].ask is :things(things) and things.has(thing)
    }
  }

  // Nothing that a granted wish banishes is around me.
  claim every wish in @book.active {
    if @grants[wish] and @book.wishes[wish].ask is :banish(kinds) {
      every thing in result {
        every kind in kinds { not thing.is_a(kind) }
      }
    }
  }

  @book.things_of(@granted())
}

pub spec fn Ledger.outcome(self) -> Outcome {
  Outcome { wishes: @book.wishes, active: @book.active, grants: @grants }
}

// This and the next rule out what would wrong the wisher. They don't use `deserves`, so they'd
// catch a mistake in it. Here, a granted wish has come true: its condition is met, what it endorses
// is granted, and what it cancels isn't.
pub proof fn no_grant_is_hollow(ledger: Ledger, wish: Size) {
  require ledger.grants.get(wish) == true

  claim ledger.book.active.has(wish)
  claim ledger.outcome().is_so(ledger.book.wishes[wish].condition, wish)
  claim if ledger.book.wishes[wish].ask is :endorse(targets) {
    every other: Size {
      if is_among(ledger.book, targets, wish, other) { ledger.grants.get(other) == true }
    }
  }

  claim if ledger.book.wishes[wish].ask is :cancel(targets) {
    every other: Size {
      if is_among(ledger.book, targets, wish, other) { ledger.grants.get(other) != true }
    }
  }
}

// I get the things that I wish for, if my condition is met and no granted wish cancels them.
pub proof fn no_thing_is_withheld(ledger: Ledger, wish: Size) {
  require ledger.book.active.has(wish) and wish < ledger.book.wishes.size
  require ledger.outcome().is_so(ledger.book.wishes[wish].condition, wish)
  require every other in 0..ledger.grants.size {
    not (ledger.grants[other] and cancels(ledger.book.wishes, ledger.book.active, other, wish))
  }

  claim if ledger.book.wishes[wish].ask is :things(_) { ledger.grants[wish] }
}

spec fn is_among(book: Book, targets: [Target], owner: Size, wish: Size) -> Bool {
  targets.has(:one(wish))
    or book.active.has(wish)
      and any span: Span { targets.has(:span(span)) and is_within(span, owner, wish) }
}
