// A model of the ledger that tries every set of grants, and the lines that put wishes in it. It's
// written from README.md's rules, and shares nothing with the genie.

pub table Item | noun: Str {
  palace       | "palace"
  camel        | "camel"
  moat         | "moat"
}

pub table Divider | text: Str {
  comma           | ", "
  plain_and       | " and "
  comma_and       | ", and "
  bare_and        | " and "  // In a banishment, only the first thing has a word before it.
}

// The ways to word a banishment. `each` comes before each thing. Some only reach things that an
// active wish asks for.
pub table Ban  | opening: Str               | each: Str | closing: Str       | needs_a_wish: Bool {
  banish       | "Banish "                  | "the"     | ""                 | false
  you_would    | "I wish you would banish " | "a"       | ""                 | false
  for_no       | "I wish for "              | "no"      | ""                 | false
  were_no      | "I wish there were "       | "no"      | ""                 | false
  no_more      | "I wish I had "            | "no more" | ""                 | false
  vanish       | "I wish "                  | "the"     | " would vanish"    | false
  disappear    | "I want "                  | "the"     | " to disappear"    | true
  to_vanish    | "I wish for "              | "a"       | " to vanish"       | true
  to_go_away   | "I wish for "              | "the"     | " to go away"      | true
  to_be_gone   | "I want "                  | "my"      | " to be gone"      | true
  be_gone      | "I wish that "             | "the"     | " be gone"         | false
  want_gone    | "I want "                  | "the"     | " gone"            | true
  for_gone     | "I wish for "              | "the"     | " gone"            | true
  go_away      | "I wish that "             | "the"     | " would go away"   | false
  would_leave  | "I wish "                  | "the"     | " would go away"   | false
  would_fade   | "I wish "                  | "the"     | " would disappear" | false
  to_disappear | "I wish for "              | "the"     | " to disappear"    | true
  would_go     | "I wish "                  | "the"     | " would be gone"   | false
  were_gone    | "I wish "                  | "the"     | " were gone"       | false
  not_exist    | "I wish "                  | "the"     | " didn't exist"    | false
  did_not      | "I wish "                  | "the"     | " did not exist"   | false
  cancel       | "Cancel "                  | "the"     | ""                 | true
  refuse       | "Kindly refuse "           | "the"     | ""                 | true
  revoke       | "I wish to revoke "        | "the"     | ""                 | true
  deny         | "Deny me "                 | "a"       | ""                 | true
  undo         | "I wish you would undo "   | "the"     | ""                 | true
  do_not_grant | "Don't grant "             | "the"     | ""                 | true
}

// The ways to bring in a condition, and what each means.
pub table Hinge | text: Str           | sense: Sense {
  plain_if      | " if"               | :only_if
  plain_when    | " when"             | :only_if
  only_if       | ", but only if"     | :only_if
  only_when     | " only when"        | :only_if
  but_only_when | ", but only when"   | :only_if
  unless        | " unless"           | :unless
  not_if        | ", but not if"      | :unless
  not_when      | " but not when"     | :unless
  except_if     | ", except if"       | :unless
  except_when   | " except when"      | :unless
  except_for    | " except for when"  | :unless
  apart_from    | ", apart from if"   | :unless
  other_than    | " other than while" | :unless
  even_if       | " even if"          | :unclear
  even_when     | ", even when"       | :unclear
  just_if       | ", but just if"     | :unclear
  just_when     | " just when"        | :unclear
}

// The ways to point at a wish without saying which it is.
pub table Pointer | text: Str {
  bare            | "this"
  this_one        | "this one"
  this_wish       | "This wish"
  very_wish       | "this very wish"
  itself          | "itself"
}

// The ways to name a wish by its place.
pub table Position | text: Str {
  first            | "the first one"
  third            | "my third wish"
  last             | "the last"
  previous         | "the previous wish"
  next             | "the next wish"
}

pub type Sense = only_if | unless | unclear
pub type Items = List<Item> where 1 <= it.size <= 3

pub type Number = Int where 0 <= it < 6
pub type Whom = one(Number) | itself | bare_this | next | earlier | later | others | whole
pub type Fact = all_are(Whom, Bool) | one_is(Whom, Bool) | there_is(Item, Bool)
pub type Proviso = single(Hinge, Fact) | both(Fact, Fact) | either(Fact, Fact)
pub type Desire = items(Items) | no_items(Items, Ban) | cancel(Whom) | grant(Whom)
pub data Plan { desire: Desire, proviso: Proviso?, divider: Divider = :comma }

pub type Where = only(Fact) | both(Fact, Fact) | either(Fact, Fact)
pub type Letter = Int where 0 <= it < 9
pub type Request = outcomes(Where?) | choose(Letter) | choose_where(Where)

pub type Move =
  | wish(Plan)
  | withdraw(Number)
  | withdraw_this(Pointer, Number?)  // It may name a second wish too.
  | withdraw_by_place(Position)
  | restore(Number)
  | yes
  | no
  | never_mind
  | request(Request)

pub fn Whom.phrase(self, amount: Str) -> Text {
  match self {
    :one(wish) => "wish {wish + 1}"
    :itself => "this wish"
    :bare_this => "this"
    :next => "the next wish"
    :earlier => "{amount} earlier wish"
    :later => "{amount} later wish"
    :others => "{amount} other wish"
    :whole => "{amount} wish"
  }
}

fn Fact.phrase(self) -> Text {
  match self {
    :all_are(whom, wanted) =>
      "{whom.phrase("every")} is {if wanted { "granted" } else { "refused" }}"
    :one_is(whom, wanted) => "{whom.phrase("any")} is {if wanted { "granted" } else { "refused" }}"
    :there_is(item, wanted) => "there is {if wanted { "a" } else { "no" }} {item.noun}"
  }
}

pub fn Move.line(self) -> Text {
  match self {
    :wish(plan) => plan.line()
    :withdraw(wish) => "withdraw {wish + 1}"
    :withdraw_this(pointer, none) => "withdraw {pointer.text}"
    :withdraw_this(pointer, some(wish)) => "No, withdraw {wish + 1} and {pointer.text}"
    :withdraw_by_place(position) => "withdraw {position.text}"
    :restore(wish) => "restore {wish + 1}"
    :yes => "yes"
    :no => "no"
    :never_mind => "never mind"
    :request(:outcomes(none)) => "outcomes"
    :request(:outcomes(some(condition))) => "outcomes where {condition.phrase()}"
    :request(:choose(letter)) => "choose {"AbCdEfGhI"[letter..letter + 1]}"
    :request(:choose_where(condition)) => "choose a world where {condition.phrase()}"
  }
}

fn Where.phrase(self) -> Text {
  @facts().map(fact => fact.phrase()).join(if self is :both(_, _) { " and " } else { " or " })
}

fn Where.facts(self) -> List<Fact> {
  match self {
    :only(fact) => [fact]
    :both(a, b) | :either(a, b) => [a, b]
  }
}

pub fn Request.condition(self) -> Where? {
  match self {
    :outcomes(condition) => condition
    :choose(_) => none
    :choose_where(condition) => condition
  }
}

// The wishes that the request is about, in the order that it names them.
pub fn Request.subjects(self) -> List<Whom> {
  condition = @condition() else return []
  condition.facts().filter_map(fact => match fact {
    :all_are(whom, _) | :one_is(whom, _) => some(whom)
    :there_is(_, _) => none
  })
}

fn Plan.list(self, each: Str, items: [Item]) -> Text {
  items.map(item => "{each} {item.noun}").join(@divider.text)
}

fn Plan.line(self) -> Text {
  ask = match @desire {
    :items(items) => "I wish for {@list("a", items)}"
    :no_items(items, ban) if @divider is :bare_and =>
      "{ban.opening}{ban.each} {items.map(item => item.noun).join(" and ")}{ban.closing}"
    :no_items(items, ban) => "{ban.opening}{@list(ban.each, items)}{ban.closing}"
    :cancel(whom) => "Cancel {whom.phrase("every")}"
    :grant(whom) => "I wish that {whom.phrase("every")} be granted"
  }

  match @proviso else return ask {
    :single(hinge, fact) => "{ask}{hinge.text} {fact.phrase()}"
    :both(a, b) => "{ask} if {a.phrase()} and {b.phrase()}"
    :either(a, b) => "{ask} if {a.phrase()} or {b.phrase()}"
  }
}

// A withdrawn wish is none.
pub data Model { plans: List<Plan?> = [] }

pub fn Model.active(self) -> List<Int> {
  List.filled_by(@plans.size, wish => wish).filter(wish => @plans[wish] is not none)
}

pub fn Model.has(self, wish: Int) -> Bool { @active().has(wish) }

pub fn Model.meant(self, whom: Whom, own: Int) -> List<Int> {
  match whom {
    :one(wish) => [wish]
    :itself | :bare_this => [own]
    :next => [own + 1]
    :earlier => @active().filter(wish => wish < own)
    :later => @active().filter(wish => wish > own)
    :others => @active().filter(wish => wish != own)
    :whole => @active()
  }
}

pub fn Model.wish_at(self, position: Position) -> Int? {
  match position {
    :first => 0
    :third => 2
    :last | :previous => @active().last()
    :next => @plans.size
  }
}

pub fn Model.desire(self, wish: Int) -> Desire? { (try try @plans.get(wish)).desire }

pub fn Model.asks_for(self, wish: Int, item: Item) -> Bool {
  @desire(wish) is some(:items(items)) and items.has(item)
}

pub fn Model.turns_away(self, plan: Plan) -> Bool {
  if plan.proviso is some(:single(hinge, _)) and hinge.sense is :unclear { return true }
  plan.desire is :no_items(items, ban)
    and ban.needs_a_wish
    and not items.all(item => @active().any(wish => @asks_for(wish, item)))
}

pub fn Model.has_item(self, item: Item, grants: [Bool]) -> Bool {
  @active().any(wish => grants[wish] and @asks_for(wish, item))
}

// With `is_denied`, it asks for the opposite. Neither is so of a wish that hasn't been made.
pub fn Model.is_so(self, fact: Fact, own: Int, grants: [Bool], is_denied: Bool = false) -> Bool {
  match fact {
    :there_is(item, wanted) => @has_item(item, grants) == (wanted != is_denied)
    :all_are(whom, wanted) | :one_is(whom, wanted) => {
      meant = @meant(whom, own)
      matching = meant.count(wish => grants.get(wish) == (wanted != is_denied))
      if (fact is :all_are(_, _)) != is_denied { matching == meant.size } else { matching > 0 }
    }
  }
}

pub fn Model.meets(self, condition: Where, grants: [Bool]) -> Bool {
  answers = condition.facts().map(fact => @is_so(fact, 0, grants))
  if condition is :either(_, _) { answers.has(true) } else { not answers.has(false) }
}

pub fn Model.cancels(self, wish: Int, victim: Int) -> Bool {
  match @desire(wish) else return false {
    :cancel(whom) => @meant(whom, wish).has(victim)
    :no_items(items, _) => items.any(item => @asks_for(victim, item))
    else => false
  }
}

pub fn Model.deserves(self, wish: Int, grants: [Bool]) -> Bool {
  plan = @plans[wish] else return false
  is_met = match plan.proviso {
    none => true
    some(:single(hinge, fact)) => @is_so(fact, wish, grants, is_denied: hinge.sense is :unless)
    some(:both(a, b)) => @is_so(a, wish, grants) and @is_so(b, wish, grants)
    some(:either(a, b)) => @is_so(a, wish, grants) or @is_so(b, wish, grants)
  }

  if plan.desire is :grant(whom) { return is_met and @is_so(:all_are(whom, true), wish, grants) }
  is_met
    and not @active().any(
      other => grants[other]
        and (@cancels(other, wish) or (@cancels(wish, other) and @desire(other) is some(:grant(_))))
    )
}

// Every set of grants among the active wishes, consistent or not.
pub fn Model.suppositions(self) -> List<List<Bool>> {
  size = @plans.size
  active = @active()
  List.filled_by(
    1 << active.size,
    bits => List.filled_by(size, wish => active.find(wish) is some(at) and (bits >> at) % 2 == 1),
  )
}

pub fn Model.outcomes(self) -> List<List<Bool>> {
  @suppositions()
    .filter(grants => List.filled_by(grants.size, wish => @deserves(wish, grants)) == grants)
}

pub fn Model.without(self, wish: Int) -> Model { @keeping(@active().filter(each => each != wish)) }

// How many of each item these wishes ask for.
pub fn Model.items_of(self, wishes: [Int]) -> List<Int> {
  asked = wishes.flat_map(wish => if @desire(wish) is some(:items(items)) {
    items[..].list()
  } else {
    []
  })

  Item.all.map(item => asked.count(each => each == item))
}

pub fn Model.keeping(self, wishes: [Int]) -> Model {
  Model {
    plans: List.filled_by(@plans.size, wish => if wishes.has(wish) { @plans[wish] } else { none }),
  }
}
