// What a wish asks for. Other wishes are named by their index, as in logic.stet.
import ./meaning { Outcome }
import ./thing { Thing }

pub data Wish { ask: Ask, condition: Condition = :all_of([]) }

pub type Ask =
  | things(List<Thing>)
  | banish(List<Thing>)  // Cancels every wish for any such thing.
  | cancel(List<Target>)
  | endorse(List<Target>)  // Asks that other wishes be granted, and comes true when they are.

pub type Target = one(Size) | span(Span)

// A span is measured from the wish that names it, and leaves out withdrawn wishes.
pub table Span | noun: Str {
  earlier      | "earlier wish"
  later        | "later wish"
  others       | "other wish"
  whole        | "wish"
}

pub table Span.covers(self, owner: Int, wish: Int) -> Bool {
  :earlier | _ | _ => wish < owner
  :later   | _ | _ => wish > owner
  :others  | _ | _ => wish != owner
  :whole   | _ | _ => true
}

// Each Bool is true for "granted" or "there is", and false for "refused" or "there isn't".
pub type Condition =
  | verdict(Size, Bool)
  | each_in(Span, Bool)
  | some_in(Span, Bool)
  | exists(Thing, Bool)
  | all_of(List<Condition>)
  | any_of(List<Condition>)

// What "unless" asks for.
pub fn Condition.opposite(self) -> Condition {
  // They're never both met. Neither may be, if they're about a wish that hasn't been made.
  claim every outcome: Outcome {
    every owner: Size {
      if outcome.is_so(self, owner) {
        not outcome.is_so(result, owner)
      } else if outcome.has_verdicts_for(self) {
        outcome.is_so(result, owner)
      }
    }
  }

  match self {
    :verdict(wish, wanted) => :verdict(wish, not wanted)
    :each_in(span, wanted) => :some_in(span, not wanted)
    :some_in(span, wanted) => :each_in(span, not wanted)
    :exists(thing, wanted) => :exists(thing, not wanted)
    :all_of(parts) => :any_of(parts.map(part => part.opposite()))
    :any_of(parts) => :all_of(parts.map(part => part.opposite()))
  }
}

// The wishes that the condition names one by one, in the order that it names them.
pub fn Condition.named_wishes(self) -> List<Size> {
  claim every outcome: Outcome {
    if every wish in outcome.active { wish < outcome.grants.size } {
      outcome.has_verdicts_for(self) == every wish in result { wish < outcome.grants.size }
    }
  }

  match self {
    :verdict(wish, _) => [wish]
    :each_in(_, _) | :some_in(_, _) | :exists(_, _) => []
    :all_of(parts) | :any_of(parts) => parts.flat_map(part => part.named_wishes())
  }
}

// The things that the condition asks after.
fn Condition.named_things(self) -> List<Thing> {
  match self {
    :exists(thing, _) => [thing]
    :verdict(_, _) | :each_in(_, _) | :some_in(_, _) => []
    :all_of(parts) | :any_of(parts) => parts.flat_map(part => part.named_things())
  }
}

// The names by which the wish refers to other wishes' things: each one in its condition by itself,
// and all that it banishes together.
pub fn Wish.mentions(self) -> List<List<Thing>> {
  asked_after = @condition.named_things().map(thing => [thing].list())
  if @ask is :banish(things) { asked_after + [things] } else { asked_after }
}

pub fn Wish.is_endorsement(self) -> Bool { @ask is :endorse(_) }

// All that the wish depends on: its condition, and the wishes that it endorses.
pub fn Wish.needs(self) -> Condition {
  :endorse(targets) = @ask else return @condition
  endorsed = targets.map(target => match target {
    :one(wish) => Condition.verdict(wish, true)
    :span(span) => Condition.each_in(span, true)
  })

  :all_of(endorsed + [@condition])
}
