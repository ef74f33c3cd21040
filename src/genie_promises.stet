// What the genie promises of each line that he hears, as `Genie.hear` claims it. None of this runs.
// Each promise compares him `before` a command with him `after` it.
part of genie

// What a command may do to my wishes, and what it has to.
spec fn keeps_faith(before: Genie, command: Command, after: Genie) -> Bool {
  was = before.book()
  now = after.book()

  // The ledger waits while we haggle, so it's there for "never mind" to go back to.
  (after.haggle is none or after.ledger == before.ledger) and match command {
    :never_mind => after.haggle is none and after.ledger == before.ledger
    :wish(wish) =>
      now.wishes == was.wishes + [wish] and now.active == was.active + [was.wishes.size]
    // "This" could as well be the wish that he has just asked about.
    :withdraw(_, :as_this) if before.haggle is some(haggle) and haggle.proposed() != was.latest =>
      after == before
    // "The first" could as well be the first that he has listed, or offered.
    :withdraw(_, :by_place) if before.haggle is not none => after == before
    :withdraw(wishes, _) => {
      if is_all_active(was, wishes) { has_lost_only(was, wishes, now) } else { after == before }
    }
    :restore(wish) if can_restore(before, wish) =>
      now.active.has(wish) and has_lost_only(now, [wish], was)
    :restore(_) => after == before
    :yes => if before.haggle is some(haggle) {
      has_lost_only(was, [haggle.proposed()], now) and match haggle.price() {
        none => after.haggle is not none
        some(lost) => after.haggle is none and is_loss(lost, before.ledger, after.ledger)
      }
    } else {
      after == before
    }
    :no | :quit => now == was and after.ledger == before.ledger
    :outcomes(_) | :choose(_) | :choose_where(_) if before.haggle is not none => after == before
    :outcomes(_) => now == was and after.ledger == before.ledger
    :choose(_) | :choose_where(_) => now == was
    :why(_) | :ledger | :world | :help | :silence => after == before
  }
}

spec fn tracks_latest(before: Genie, command: Command, after: Genie) -> Bool {
  latest = after.book().latest
  match command {
    :wish(_) => latest == before.book().wishes.size
    :restore(wish) if can_restore(before, wish) => latest == wish
    :never_mind => latest == before.ledger.book.latest
    else => latest == before.book().latest
  }
}

spec fn can_restore(genie: Genie, wish: Size) -> Bool {
  genie.haggle is none and wish < genie.book().wishes.size and not genie.book().active.has(wish)
}

spec fn is_all_active(book: Book, wishes: [Size]) -> Bool {
  every at, wish in wishes {
    wish < book.wishes.size and book.active.has(wish) and not wishes[..at].has(wish)
  }
}

spec fn has_lost_only(was: Book, wishes: [Size], now: Book) -> Bool {
  now.wishes == was.wishes and every wish: Size {
    now.active.has(wish) == (was.active.has(wish) and not wishes.has(wish))
  }
}

// The line after the read-back tells of just the names that fit nothing.
spec fn is_candid(before: Genie, command: Command, reply: [Text]) -> Bool {
  book = before.book()
  match command {
    :wish(wish) => tells_of_unasked(book, wish, reply.get(1))
    :restore(wish) if can_restore(before, wish) =>
      tells_of_unasked(book, book.wishes[wish], reply.get(2))
    else => true
  }
}

spec fn tells_of_unasked(book: Book, wish: Wish, line: Text?) -> Bool {
  if wish.ask is :banish(kinds) {
    unasked = book.unasked_for(kinds)
    unasked.is_empty() or line == report.none_to_banish(unasked)
  }
}

spec fn honors_choices(before: Genie, command: Command, after: Genie, reply: [Text]) -> Bool {
  ledger = before.ledger
  match command {
    :outcomes(_) | :choose(_) | :choose_where(_) if before.haggle is not none => after == before
    :outcomes(condition) | :choose_where(condition)
      if not ledger.outcome().has_verdicts_for(condition) => after == before
    // The letters stand for the very outcomes that he has shown.
    :outcomes(condition) => any survey: Survey {
      survey.is_true_of(ledger, condition)
        and reply == report.outcomes(ledger, condition, survey)
        and after.lettered == if survey.listed.is_empty() { before.lettered } else { survey.listed }
    }
    :choose(letter) =>
      after.ledger == (before.lettered.get(letter) else ledger) and has_fresh_letters(before, after)
    :choose_where(condition) =>
      is_cheapest_way(ledger, condition, after.ledger) and has_fresh_letters(before, after)
    else => has_fresh_letters(before, after)
  }
}

// The letters keep their meaning until they lapse, which they do once a wish or a grant changes.
spec fn has_fresh_letters(before: Genie, after: Genie) -> Bool {
  after.lettered.is_empty()
    or (after.lettered == before.lettered
      and after.ledger == before.ledger
      and after.book() == before.book())
}

// If any outcome meets the condition, `after` does, at the least cost. Otherwise nothing changes.
spec fn is_cheapest_way(before: Ledger, condition: Condition, after: Ledger) -> Bool {
  (after == before
      or (before.book.allows(after.grants, condition)
        and not before.book.allows(before.grants, condition)))
    and every other: List<Bool> {
      if before.book.allows(other, condition) {
        before.book.allows(after.grants, condition)
          and disturbance(after.grants, before.grants) <= disturbance(other, before.grants)
      }
    }
}

spec fn is_considerate(before: Genie, after: Genie) -> Bool {
  if after.haggle is some(haggle) {
    haggle.book == before.book() or haggle.is_at_best_offer()
  } else {
    every other: List<Bool> {
      if is_fair(other, after.book().wishes, after.book().active) {
        disturbance(after.ledger.grants, before.ledger.grants)
          <= disturbance(other, before.ledger.grants)
      }
    }
  }
}

// He has adopted the changed book if it can be settled, and is otherwise haggling over it.
spec fn has_settled(before: Genie, after: Genie) -> Bool {
  match before.ledger.settle(after.book()) {
    none => after.haggle is not none and after.ledger == before.ledger
    some(next) => after.haggle is none and after.ledger == next
  }
}
