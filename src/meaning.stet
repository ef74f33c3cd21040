// What the wishes mean: "His rules" in README.md, as the claims state them. None of this runs. It's
// written from those rules, and must share nothing with their translation in terms.stet.
import ./thing { Thing }
import ./wish { Condition, Span, Target, Wish }

// A verdict on each wish that was made. Those that aren't `active` have been withdrawn.
pub spec data Outcome { wishes: [Wish], active: [Size], grants: [Bool] }

// Each wish is granted exactly when it deserves to be.
pub spec fn is_fair(grants: [Bool], wishes: [Wish], active: [Size]) -> Bool {
  grants.size == wishes.size and every wish in 0..wishes.size {
    grants[wish] == Outcome { wishes, active, grants }.deserves(wish)
  }
}

pub spec fn has_fair_outcome(wishes: [Wish], active: [Size]) -> Bool {
  opaque
  any grants: List<Bool> { is_fair(grants, wishes, active) }
}

// So withdrawing wishes always ends a paradox, sooner or later.
pub proof fn no_wishes_no_paradox(wishes: [Wish]) {
  claim has_fair_outcome(wishes, [])

  prove is_fair(wishes.map(_ => false), wishes, [])
}

pub spec fn Outcome.deserves(self, wish: Size) -> Bool {
  wish < @wishes.size
    and @active.has(wish)
    and @is_so(@wishes[wish].condition, wish)
    and if @wishes[wish].ask is :endorse(targets) {
      every target in targets { @has_granted(target, wish) }
    } else {
      not @is_canceled(wish) and not @comes_too_late(wish)
    }
}

// Says whether a condition of the wish `owner` is met. A wish that hasn't been made is neither
// granted nor refused.
pub spec fn Outcome.is_so(self, condition: Condition, owner: Size) -> Bool {
  match condition {
    :verdict(wish, wanted) => @grants.get(wish) == wanted
    :each_in(span, wanted) => every wish in @active {
      if is_within(span, owner, wish) { @grants.get(wish) == wanted }
    }
    :some_in(span, wanted) => any wish in @active {
      is_within(span, owner, wish) and @grants.get(wish) == wanted
    }
    :exists(kind, wanted) => @has_a(kind) == wanted
    :all_of(parts) => every part in parts { @is_so(part, owner) }
    :any_of(parts) => any part in parts { @is_so(part, owner) }
  }
}

// Every wish that the condition is about has been made.
pub spec fn Outcome.has_verdicts_for(self, condition: Condition) -> Bool {
  match condition {
    :verdict(wish, _) => wish < @grants.size
    :each_in(_, _) | :some_in(_, _) => every wish in @active { wish < @grants.size }
    :exists(_, _) => true
    :all_of(parts) | :any_of(parts) => every part in parts { @has_verdicts_for(part) }
  }
}

pub spec fn Outcome.is_granted(self, wish: Size) -> Bool { @grants.get(wish) == true }

pub spec fn Outcome.has_a(self, kind: Thing) -> Bool {
  any wish in @active { @is_granted(wish) and asks_for(@wishes, wish, kind) }
}

// All the wishes that `owner` means by the target have been made, and are granted.
pub spec fn Outcome.has_granted(self, target: Target, owner: Size) -> Bool {
  match target {
    :one(wish) => @is_granted(wish)
    :span(span) => every wish in @active {
      if is_within(span, owner, wish) { @is_granted(wish) }
    }
  }
}

pub spec fn Outcome.is_canceled(self, wish: Size) -> Bool {
  any other in @active {
    @is_granted(other) and cancels(@wishes, @active, other, wish)
  }
}

// The wish would cancel an endorsement that has come true.
pub spec fn Outcome.comes_too_late(self, wish: Size) -> Bool {
  any other in 0..@wishes.size {
    @is_granted(other)
      and @wishes[other].ask is :endorse(_)
      and cancels(@wishes, @active, wish, other)
  }
}

// The wish `owner` asks that `victim` be refused: by number, in a span, or by banishing its thing.
pub spec fn cancels(wishes: [Wish], active: [Size], owner: Size, victim: Size) -> Bool {
  owner < wishes.size and victim < wishes.size and match wishes[owner].ask {
    :cancel(targets) => any target in targets {
      match target {
        :one(wish) => wish == victim
        :span(span) => active.has(victim) and is_within(span, owner, victim)
      }
    }
    :banish(kinds) => active.has(victim) and any kind in kinds { asks_for(wishes, victim, kind) }
    :things(_) | :endorse(_) => false
  }
}

pub spec fn asks_for(wishes: [Wish], wish: Size, kind: Thing) -> Bool {
  wish < wishes.size
    and wishes[wish].ask is :things(things)
    and any thing in things { thing.is_a(kind) }
}

pub spec fn is_within(span: Span, owner: Size, wish: Size) -> Bool {
  match span {
    :earlier => wish < owner
    :later => wish > owner
    :others => wish != owner
    :whole => true
  }
}
