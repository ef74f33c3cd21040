// Plays random conversations against a model that tries every set of grants. The model is written
// from README.md's rules, and shares nothing with the genie but the lines that it types.
import ./genie { Genie }
import ./helpers { turned_away }
import ./phrases

table Item | noun: Str {
  palace   | "palace"
  camel    | "camel"
  moat     | "moat"
}

table Divider | text: Str {
  comma       | ", "
  plain_and   | " and "
  comma_and   | ", and "
}

// The ways to word a banishment. `each` comes before each thing. Some only reach things that an
// active wish asks for.
table Ban      | opening: Str               | each: Str | closing: Str     | needs_a_wish: Bool {
  banish       | "Banish "                  | "the"     | ""               | false
  you_would    | "I wish you would banish " | "a"       | ""               | false
  for_no       | "I wish for "              | "no"      | ""               | false
  were_no      | "I wish there were "       | "no"      | ""               | false
  no_more      | "I wish I had "            | "no more" | ""               | false
  vanish       | "I wish "                  | "the"     | " would vanish"  | false
  disappear    | "I want "                  | "the"     | " to disappear"  | false
  go_away      | "I wish that "             | "the"     | " would go away" | false
  not_exist    | "I wish "                  | "the"     | " didn't exist"  | false
  did_not      | "I wish "                  | "the"     | " did not exist" | false
  cancel       | "Cancel "                  | "the"     | ""               | true
  refuse       | "Kindly refuse "           | "the"     | ""               | true
  revoke       | "I wish to revoke "        | "the"     | ""               | true
  deny         | "Deny me "                 | "a"       | ""               | true
  undo         | "I wish you would undo "   | "the"     | ""               | true
  do_not_grant | "Don't grant "             | "the"     | ""               | true
}

// The ways to bring in a condition, and what each means.
table Hinge     | text: Str         | sense: Sense {
  plain_if      | " if"             | :only_if
  plain_when    | " when"           | :only_if
  only_if       | ", but only if"   | :only_if
  only_when     | " only when"      | :only_if
  but_only_when | ", but only when" | :only_if
  unless        | " unless"         | :unless
  not_if        | ", but not if"    | :unless
  not_when      | " but not when"   | :unless
  except_if     | ", except if"     | :unless
  except_when   | " except when"    | :unless
  even_if       | " even if"        | :unclear
  even_when     | ", even when"     | :unclear
  just_if       | ", but just if"   | :unclear
  just_when     | " just when"      | :unclear
}

type Sense = only_if | unless | unclear
type Items = List<Item> where 1 <= it.size <= 3

type Number = Int where 0 <= it < 6
type Whom = one(Number) | itself | bare_this | next | earlier | later | others
type Fact = all_are(Whom, Bool) | one_is(Whom, Bool) | there_is(Item, Bool)
type Proviso = single(Hinge, Fact) | both(Fact, Fact) | either(Fact, Fact)
type Desire = items(Items) | no_items(Items, Ban) | cancel(Whom) | grant(Whom)
type Plan { desire: Desire, proviso: Proviso?, divider: Divider = :comma }
type Move = wish(Plan) | withdraw(Number) | yes | no | never_mind

fn Whom.phrase(self, amount: Str) -> Text {
  match self {
    :one(wish) => "wish {wish + 1}"
    :itself => "this wish"
    :bare_this => "this"
    :next => "the next wish"
    :earlier => "{amount} earlier wish"
    :later => "{amount} later wish"
    :others => "{amount} other wish"
  }
}

fn Fact.phrase(self) -> Text {
  match self {
    :all_are(whom, wanted) =>
      "{whom.phrase("every")} is {if wanted { "granted" } else { "refused" }}"
    :one_is(whom, wanted) => "{whom.phrase("any")} is {if wanted { "granted" } else { "refused" }}"
    :there_is(item, wanted) => "there is {if wanted { "a" } else { "no" }} {item.noun}"
  }
}

fn Move.line(self) -> Text {
  match self {
    :wish(plan) => plan.line()
    :withdraw(wish) => "withdraw {wish + 1}"
    :yes => "yes"
    :no => "no"
    :never_mind => "never mind"
  }
}

fn Plan.list(self, each: Str, items: [Item]) -> Text {
  items.map(item => "{each} {item.noun}").join(@divider.text)
}

fn Plan.line(self) -> Text {
  ask = match @desire {
    :items(items) => "I wish for {@list("a", items)}"
    :no_items(items, ban) => "{ban.opening}{@list(ban.each, items)}{ban.closing}"
    :cancel(whom) => "Cancel {whom.phrase("every")}"
    :grant(whom) => "I wish that {whom.phrase("every")} be granted"
  }

  match @proviso else return ask {
    :single(hinge, fact) => "{ask}{hinge.text} {fact.phrase()}"
    :both(a, b) => "{ask} if {a.phrase()} and {b.phrase()}"
    :either(a, b) => "{ask} if {a.phrase()} or {b.phrase()}"
  }
}

// A withdrawn wish is none.
type Model { plans: List<Plan?> = [] }

fn Model.active(self) -> List<Int> {
  List.filled_by(@plans.size, wish => wish).filter(wish => @plans[wish] is not none)
}

fn Model.meant(self, whom: Whom, own: Int) -> List<Int> {
  match whom {
    :one(wish) => [wish]
    :itself | :bare_this => [own]
    :next => [own + 1]
    :earlier => @active().filter(wish => wish < own)
    :later => @active().filter(wish => wish > own)
    :others => @active().filter(wish => wish != own)
  }
}

fn Model.desire(self, wish: Int) -> Desire? { (try try @plans.get(wish)).desire }

fn Model.asks_for(self, wish: Int, item: Item) -> Bool {
  @desire(wish) is some(:items(items)) and items.has(item)
}

fn Model.turns_away(self, plan: Plan) -> Bool {
  if plan.proviso is some(:single(hinge, _)) and hinge.sense is :unclear { return true }
  plan.desire is :no_items(items, ban)
    and ban.needs_a_wish
    and not items.all(item => @active().any(wish => @asks_for(wish, item)))
}

fn Model.has_item(self, item: Item, grants: [Bool]) -> Bool {
  @active().any(wish => grants[wish] and @asks_for(wish, item))
}

// With `is_denied`, it asks for the opposite. Neither is so of a wish that hasn't been made.
fn Model.is_so(self, fact: Fact, own: Int, grants: [Bool], is_denied: Bool = false) -> Bool {
  match fact {
    :there_is(item, wanted) => @has_item(item, grants) == (wanted != is_denied)
    :all_are(whom, wanted) | :one_is(whom, wanted) => {
      meant = @meant(whom, own)
      matching = meant.count(wish => grants.get(wish) == (wanted != is_denied))
      if (fact is :all_are(_, _)) != is_denied { matching == meant.size } else { matching > 0 }
    }
  }
}

fn Model.cancels(self, wish: Int, victim: Int) -> Bool {
  match @desire(wish) else return false {
    :cancel(whom) => @meant(whom, wish).has(victim)
    :no_items(items, _) => items.any(item => @asks_for(victim, item))
    else => false
  }
}

fn Model.deserves(self, wish: Int, grants: [Bool]) -> Bool {
  plan = @plans[wish] else return false
  is_met = match plan.proviso {
    none => true
    some(:single(hinge, fact)) => @is_so(fact, wish, grants, is_denied: hinge.sense is :unless)
    some(:both(a, b)) => @is_so(a, wish, grants) and @is_so(b, wish, grants)
    some(:either(a, b)) => @is_so(a, wish, grants) or @is_so(b, wish, grants)
  }

  if plan.desire is :grant(whom) { return is_met and @is_so(:all_are(whom, true), wish, grants) }
  is_met
    and not @active().any(
      other => grants[other]
        and (@cancels(other, wish) or (@cancels(wish, other) and @desire(other) is some(:grant(_))))
    )
}

fn Model.outcomes(self) -> List<List<Bool>> {
  size = @plans.size
  List
    .filled_by(1 << size, bits => List.filled_by(size, wish => (bits >> wish) % 2 == 1))
    .filter(grants => List.filled_by(size, wish => @deserves(wish, grants)) == grants)
}

fn Model.keeping(self, wishes: [Int]) -> Model {
  Model {
    plans: List.filled_by(@plans.size, wish => if wishes.has(wish) { @plans[wish] } else { none }),
  }
}

fn taken_back(before: [Bool], after: [Bool]) -> Int {
  List.filled_by(before.size, wish => before[wish] and not after[wish]).count(is_lost => is_lost)
}

// Checks what the genie says of a ledger that he has just settled.
fn check_outcome(model: Model, before: [Bool], grants: [Bool], reply: Str) {
  outcomes = model.outcomes()
  expect outcomes.has(copy grants)
  expect outcomes.all(other => taken_back(before, grants) <= taken_back(before, other))

  open = model.active().filter(wish => outcomes.any(other => other[wish] != grants[wish]))
  expect reply.contains("More than one outcome") == (outcomes.size > 1)
  expect open.is_empty() or reply.contains(": {phrases.names(open)} could go either way.")

  world = reply.cut_text("Around you: ").1 else panic("he describes the world")
  for item in Item.all {
    expect world.contains(item.noun) == model.has_item(item, grants)
  }

  // Whatever the rules say, nothing that a granted wish banishes is around me.
  for wish in model.active() {
    some(:no_items(items, _)) = model.desire(wish) else continue
    expect not grants[wish] or not items.any(item => world.contains(item.noun))
  }

  // Whatever the rules say, a granted cancellation has to have worked.
  for wish in model.active() {
    expect not grants[wish]
      or not model.active().any(other => grants[other] and model.cancels(wish, other))
  }
}

fn check_paradox(model: Model, circle: [Int], reply: Str) {
  expect model.outcomes().is_empty() and model.keeping(circle).outcomes().is_empty()
  for wish in circle {
    expect not model.keeping(circle.filter(each => each != wish)).outcomes().is_empty()
  }

  expect reply.contains("{phrases.names(circle)} chase")
}

// A banishment that's given as a reason names the first of its things that `wish` asks for.
fn check_reason(model: Model, wish: Int, reply: Str) {
  for other in model.active() {
    some(:no_items(items, _)) = model.desire(other) else continue
    named = reply.cut_text("wish {other + 1} allows no ").1 else continue
    expect named.cut('.').0 == items.first_where(item => model.asks_for(wish, item))?.noun
  }
}

// The wish that the genie's last question was about.
fn offered(reply: Str) -> Int? {
  question = try reply.cut_text("Will you withdraw wish ").1
  (try question.cut('?').0.to_int()) - 1
}

fn play(moves: [Move]) {
  var genie = Genie(), settled = Model {}, model = Model {}, offer: Int? = none
  for move in moves {
    // The model tries 2^n sets of grants.
    if move is :wish(_) and model.plans.size == 7 { continue }

    if move is :wish(plan) and model.turns_away(plan) {
      untouched = genie
      expect genie.hear(move.line()) == [turned_away]
      expect genie == untouched
      continue
    }

    before = genie.ledger.grants
    reply = genie.hear(move.line()).join("\n")
    earlier = model
    match move {
      :wish(plan) => model.plans.push(plan)
      :withdraw(wish) => if wish < model.plans.size { model.plans[wish] = none }
      :yes => if offer is some(wish) { model.plans[wish] = none }
      :no => {}
      :never_mind => model = settled
    }

    expect genie.book().active == model.active()
    if model == earlier or move is :never_mind {
      expect genie.ledger.grants == before
    } else if genie.haggle is some(haggle) {
      check_paradox(model, haggle.circle, reply)
      expect genie.ledger.grants == before
    } else {
      check_outcome(model, before, genie.ledger.grants, reply)
      settled = model
    }

    expect (genie.haggle is none) == not model.outcomes().is_empty()
    offer = if genie.haggle is none { none } else { offered(reply) else offer }
    for wish in model.active() {
      explanation = genie.hear("why {wish + 1}")
      expect explanation.size >= 2
      check_reason(model, wish, explanation[1])
    }
  }
}

test "any conversation agrees with the model" (moves: List<Move>) { play(moves) }

test "a run of wishes agrees with the model" (plans: [Plan; 7], is_agreeable: Bool) {
  play(plans.flat_map(plan => [Move.wish(plan), if is_agreeable { Move.yes } else { Move.no }]))
}

// Random plans seldom make long circles, so this has every ledger of four plain wishes in which
// each one cancels or endorses one of the four.
test "every tangle of four wishes agrees with the model" {
  set_time_limit(120s)
  for code in 0..4096 {
    play(List.filled_by(4, wish => {
      digit = (code >> (3 * wish)) % 8
      whom = Whom.one(digit % 4)
      Move.wish(Plan {
        desire: if digit < 4 { :cancel(whom) } else { :grant(whom) },
        proviso: none,
      })
    }))
  }
}

const vocabulary: [Str] = [
  "I wish", "for", "that", "a", "no", "the", "palace", "wish", "wishes", "1", "2", "0", "this wish",
  "next", "last", "all", "other", "cancel", "grant", "is", "not", "granted", "refused", "if",
  "unless", "there is", "and", "or", ",", "to", "withdraw", "why", "please", "é", "s",
]

test "no jumble of words upsets him" (lines: List<List<u8>>, noise: Text) {
  var genie = Genie()
  for line in lines {
    jumble = line.map(pick => vocabulary[Int(pick) % vocabulary.size]).join(" ")
    for opening in ["", "I wish for ", "Cancel 1 if "] { _ = genie.hear("{opening}{jumble}") }
  }

  expect genie.hear("I wish for {noise}")
    .all(line => not line.chars.any(c => c.is_unsafe_to_print()))
}
