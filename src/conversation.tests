// Plays random conversations, and compares what the genie does and says with the model.
import random
import ./checkers/lists { check_list, in_order }
import ./checkers/offers { check_offers, quote_in }
import ./checkers/reasons { check_reasons }
import ./checkers/replies {
  check_explanation, check_hint, check_listing, check_news, check_outcome, check_paradox,
  check_retreat, check_this_wish, check_ties, listed_in,
}
import ./checkers/walks { check_walk }
import ./draw { draw_choosy_move, draw_fickle_move, draw_move }
import ./genie { Genie }
import ./helpers { turned_away }
import ./model { Model, Move, Plan, Position, Request, Whom }
import ./transcript { count_items }

// A genie, beside what the model knows of my conversation with him.
type Session {
  genie: Genie = Genie(),

  // The wishes as they stand, and the one that I last made or restored.
  model: Model = Model {},
  latest: Int? = none,

  // The same when they were last consistent, which is what "never mind" goes back to.
  settled: Model = Model {},
  settled_latest: Int? = none,

  offer: Int? = none,                     // The wish that he has asked me to withdraw.
  lettered: List<List<Bool>> = [],        // The outcomes that I may choose by letter.
  made: Map<Int, (Plan, Text)> = Map(),   // Each wish as it was made and read back.
  last_verdicts: Map<Int, Bool> = Map(),  // Each wish's latest verdict in play.
}

// His reply to a line, with the wishes and the grants as they were before it.
data Turn { earlier: Model, before: List<Bool>, reply: Text }

// Returns the genie's replies, without the offer that he repeats when he puts me off.
fn play(moves: [Move]) -> ignorable List<Text> {
  var session = Session {}, replies = List<Text>()
  for move in moves {
    // The model tries 2^n sets of grants.
    if move is :wish(_) and session.model.plans.size == 7 { continue }
    replies.push(session.make(move))
  }

  replies
}

// Each kind of move has a method below, which says the line, makes the same move in the model and
// checks his reply.
fn Session.make(edit self, move: Move) -> Text {
  for wish in @settled.active() { @last_verdicts[wish] = @genie.ledger.grants[wish] }

  line = move.line()
  match move {
    :wish(plan) => @wish(line, plan)
    :restore(wish) => @restore(line, wish)
    :withdraw(wish) => @withdraw(line, [wish])
    :withdraw_this(_, other) => @withdraw_this(line, other)
    :withdraw_by_place(position) => @withdraw_by_place(line, position)
    :yes => if @offer is some(wish) { @withdraw(line, [wish]) } else { @change_no_wish(line) }
    :no => @change_no_wish(line)
    :never_mind => @back_out(line)
    :request(request) => @request(line, request)
  }
}

fn Session.wish(edit self, line: Str, plan: Plan) -> Text {
  if @model.turns_away(plan) { return @be_told(line, turned_away) }

  turn = @say(line)
  wish = @model.plans.size
  @made[wish] = (plan, turn.reply.lines()[0])
  @model.plans.push(plan)
  @latest = wish
  @check_entry(turn, plan)
  turn.reply
}

fn Session.restore(edit self, line: Str, wish: Int) -> Text {
  if @offer is not none {
    return @be_put_off(line, "Let's be rid of the paradox first.")
  }

  if wish >= @model.plans.size {
    return @be_told(line, "You haven't made wish {wish + 1} yet.")
  }

  if @model.has(wish) { return @be_told(line, "Wish {wish + 1} is already in play.") }

  turn = @say(line)
  (plan, read_back) = @made.get(wish) else panic("it was made")
  @model.plans[wish] = plan
  @latest = wish

  // After its first line, the reply is checked as the answer to a new wish is.
  lines = turn.reply.lines()
  expect lines[..2] == ["I rub out the line through wish {wish + 1}.", read_back]
  @check_entry(Turn { ..turn, reply: lines[1..].join("\n") }, plan)
  turn.reply
}

// He strikes out all of the wishes, or else none.
fn Session.withdraw(edit self, line: Str, wishes: [Int]) -> Text {
  if not wishes.all(wish => @model.has(wish)) { return @change_no_wish(line) }

  turn = @say(line)
  for wish in wishes { @model.plans[wish] = none }
  check_hint(turn.earlier, none, turn.reply)
  @check_change(turn)
  turn.reply
}

const which_one = "Which one? Tell me its number."

// "This" could be my latest wish or the one on offer, so he asks unless they're the same.
fn Session.withdraw_this(edit self, line: Str, other: Int?) -> Text {
  if @offer is not none and @offer != @latest { return @be_put_off(line, which_one) }
  latest = @latest else return @change_no_wish(line)
  @withdraw(line, [latest, other else latest])
}

// In a haggle, he always asks about a place.
fn Session.withdraw_by_place(edit self, line: Str, position: Position) -> Text {
  if @offer is not none { return @be_put_off(line, which_one) }
  wish = @model.wish_at(position) else return @change_no_wish(line)
  @withdraw(line, [wish])
}

fn Session.change_no_wish(edit self, line: Str) -> Text {
  turn = @say(line)
  @check_same_grants(turn)
  turn.reply
}

fn Session.back_out(edit self, line: Str) -> Text {
  turn = @say(line)
  @model = @settled
  @latest = @settled_latest
  check_retreat(@settled, turn.earlier, turn.reply)
  expect turn.earlier == @settled or turn.reply.ends_with(@genie.hear("look")[0])
  @check_same_grants(turn)
  turn.reply
}

// This is "outcomes" or "choose".
fn Session.request(edit self, line: Str, request: Request) -> Text {
  subjects = request.subjects()
  if subjects.any(whom => whom is not :one(_) | :whole) { return @be_told(line, turned_away) }
  if @offer is not none {
    return @be_put_off(line, "There is no consistent outcome until we're rid of the paradox.")
  }

  unmade = subjects.first_where(whom => whom is :one(wish) and wish >= @model.plans.size)
  if unmade is some(:one(wish)) {
    return @be_told(line, "You haven't made wish {wish + 1} yet.")
  }

  outcomes = in_order(@model, @genie.ledger.grants, request.condition())
  match request {
    :choose(letter) => @choose(line, @lettered.get(letter))
    :choose_where(_) if not outcomes.is_empty() => @choose(line, outcomes[0])
    :choose_where(_) | :outcomes(_) => @list(line, outcomes)
  }
}

fn Session.list(edit self, line: Str, outcomes: [List<Bool>]) -> Text {
  book = copy @genie.book()
  present = @genie.ledger.grants
  lines = @genie.hear(line)
  expect @genie.book() == book and @genie.ledger.grants == present
  check_list(@model, present, outcomes, lines)
  if not outcomes.is_empty() { @lettered = outcomes.first_items(8) }
  lines.join("\n")
}

fn Session.choose(edit self, line: Str, chosen: List<Bool>?) -> Text {
  book = copy @genie.book()
  present = @genie.ledger.grants
  grants = chosen
    else return @be_told(line, "No outcome has that letter just now. Say \"outcomes\" for a list.")
  if grants == present { return @be_told(line, "Things already stand that way.") }

  reply = @genie.hear(line).join("\n")
  expect @genie.book() == book and @genie.ledger.grants == grants
  expect reply.lines()[0] == "As you prefer." and not reply.contains("I have picked")
  check_news(@model, @model, present, grants, reply)
  check_reasons(@model, grants, reply)
  @lettered = []
  reply
}

fn Session.say(edit self, line: Str) -> Turn {
  before = @genie.ledger.grants
  Turn { earlier: @model, before, reply: @genie.hear(line).join("\n") }
}

// The line changes nothing at all, and this is his whole answer.
fn Session.be_told(edit self, line: Str, answer: Str) -> Text {
  untouched = @genie
  expect @genie.hear(line) == [answer]
  expect @genie == untouched
  answer
}

// The line changes nothing at all. He gives this answer, and then repeats his offer.
fn Session.be_put_off(edit self, line: Str, answer: Str) -> Text {
  untouched = @genie
  [first, reminder] = @genie.hear(line) else panic("he doesn't put me off")
  expect first == answer and quote_in(reminder)?.wish == @offer
  expect @genie == untouched
  answer
}

// Checks his reply to a new or restored wish, from its read-back on.
fn Session.check_entry(edit self, turn: Turn, plan: Plan) {
  check_hint(turn.earlier, plan, turn.reply)
  check_this_wish(@genie, turn.reply.lines()[0])
  @check_change(turn)
}

// Once the wishes have changed, he either settles them or haggles over them.
fn Session.check_change(edit self, turn: Turn) {
  @lettered = []
  if @genie.haggle is some(haggle) {
    circle = copy haggle.circle
    @check_haggle(turn, circle)
  } else {
    @check_settlement(turn)
    @settled = @model
    @settled_latest = @latest
  }

  @take_stock(turn.reply)
}

fn Session.check_same_grants(edit self, turn: Turn) {
  expect @genie.ledger.grants == turn.before
  check_hint(turn.earlier, none, turn.reply)
  @take_stock(turn.reply)
}

fn Session.check_haggle(edit self, turn: Turn, circle: [Int]) {
  reply = turn.reply
  check_paradox(@model, circle, reply)

  // If the circle is the same as before, he only walks around it again when he's asked.
  opening = if reply.contains("A paradox!") { copy reply } else { @genie.hear("why").join("\n") }
  expect listed_in(opening) == circle
  expect opening.contains("Put the other wishes out of play") == (circle != @model.active())
  check_walk(@model.keeping(circle), opening)
  check_offers(@genie, @settled, @model, circle, reply)
  expect @genie.ledger.grants == turn.before
}

fn Session.check_settlement(self, turn: Turn) {
  grants = @genie.ledger.grants
  check_outcome(@model, turn.before, grants, turn.reply)
  check_ties(@settled, @model, @last_verdicts, turn.before, grants)
  check_news(@settled, @model, turn.before, grants, turn.reply)
  check_reasons(@model, grants, turn.reply)

  // A copy of him is asked, since a list would renew the letters.
  var asked = copy @genie
  check_list(@model, grants, in_order(@model, grants, none), asked.hear("outcomes"))
}

// Checks that he has the model's wishes, notes any offer in his reply, and then questions him.
fn Session.take_stock(edit self, reply: Str) {
  expect @genie.book().active == @model.active()
  expect @genie.book().wishes.size == @model.plans.size
  expect (@genie.haggle is none) == not @model.outcomes().is_empty()
  @offer = if @genie.haggle is none { none } else { quote_in(reply)?.wish else @offer }

  @ask_to_look()
  for wish in @model.active() { @ask_why(wish) }
  if @latest is some(latest) { @ask_about_latest(latest) }
}

// "Ledger" and "look" tell of the settled ledger, and remind me of the offer that "yes" would take.
fn Session.ask_to_look(edit self) {
  (listing, look) = (@genie.hear("ledger"), @genie.hear("look"))
  granted = @settled.active().filter(wish => @genie.ledger.grants[wish])
  expect count_items(look[0]) == @settled.items_of(granted)
  expect [listing, look].all(lines => quote_in(lines.join("\n"))?.wish == @offer)
  check_listing(@settled, @model, @genie.ledger.grants, listing)
}

fn Session.ask_why(edit self, wish: Int) {
  var explanation = @genie.hear("why {wish + 1}")

  // He says so exactly when his reason is about a ledger that isn't the one on the table.
  is_dated = explanation[1].ends_with("before the paradox:")
  expect is_dated == (@model != @settled and @settled.has(wish))
  if is_dated { _ = explanation.remove(1) }
  check_explanation(@settled, @genie.ledger.grants, wish, explanation)
}

fn Session.ask_about_latest(edit self, latest: Int) {
  // Asking does no harm, so here "this" is my latest wish whatever he has offered.
  expect @genie.hear("why this one") == @genie.hear("why {latest + 1}")

  explained = if @model.has(latest) { some(latest) } else { @model.active().last() }
  if @offer is none and explained is some(wish) {
    expect @genie.hear("why") == @genie.hear("why {wish + 1}")
  }
}

test "any conversation agrees with the model" (moves: List<Move>) { play(moves) }

test "a run of wishes agrees with the model" (plans: [Plan; 7], is_agreeable: Bool) {
  play(plans.flat_map(plan => [Move.wish(plan), if is_agreeable { Move.yes } else { Move.no }]))
}

// Random plans seldom make long circles, so this has every ledger of four plain wishes in which
// each one cancels or endorses one of the four.
test "every tangle of four wishes agrees with the model" {
  set_time_limit(120s)
  for code in 0..4096 {
    play(List.filled_by(4, wish => {
      digit = (code >> (3 * wish)) % 8
      whom = Whom.one(digit % 4)
      Move.wish(Plan {
        desire: if digit < 4 { :cancel(whom) } else { :grant(whom) },
        proviso: none,
      })
    }))
  }
}

// Generated moves seldom get deep into a haggle. These do, as the count of rare remarks shows.
test "quarrelsome conversations agree with the model" {
  set_time_limit(120s)
  var rng = random.new(1), replies = List<Text>()
  for _ in 0..5000 {
    replies.append(play(List.filled_by(12, _ => draw_move(edit rng))))
  }

  for remark in rare_remarks { expect replies.count(reply => reply.contains(remark)) >= 5 }
}

const rare_remarks: [Str] = [
  "it takes all of them",
  "Put the other wishes out of play",
  "That doesn't get us out",
  "It would cost you wishes",
  ", and so a",
  "It won't end the matter",
  "The paradox is gone",
  "Which one?",
  "none to banish yet.\nA paradox!",
  "We'll say that you never made",
  "I rub out the line",
  "    Suppose I grant",
  "We know wish",
  "is past canceling",
  "is out of play",
  "could go either way",
  "the fewest earlier grants",
]

test "choosy conversations agree with the model" {
  set_time_limit(120s)
  var rng = random.new(1), replies = List<Text>()
  for _ in 0..1000 {
    replies.append(play(List.filled_by(16, _ => draw_choosy_move(edit rng))))
  }

  for remark in choosy_remarks { expect replies.count(reply => reply.contains(remark)) >= 5 }
}

const choosy_remarks: [Str] = [
  "more than 8 consistent outcomes.",
  "more than 8 consistent outcomes where",
  "There are 8 consistent outcomes",
  "There is no consistent outcome where",
  "until we're rid of the paradox",
  "A: I would",
  ", and take back",
  "As you prefer.\nI take back wishes",
  "As you prefer.\nI now grant",
  "Things already stand that way",
  "No outcome has that letter",
  "You haven't made",
]

test "fickle conversations agree with the model" {
  set_time_limit(120s)
  var rng = random.new(1), replies = List<Text>()
  for _ in 0..2000 {
    replies.append(play(List.filled_by(20, _ => draw_fickle_move(edit rng))))
  }

  restorations =
    replies.filter(reply => reply.starts_with("I rub out") and reply.contains("you wish"))
  for remark in restoring_remarks {
    expect restorations.count(each => each.contains(remark)) >= 5
  }

  for remark in fickle_remarks { expect replies.count(reply => reply.contains(remark)) >= 5 }
}

const restoring_remarks: [Str] = [
  "A paradox!",
  "none to banish yet",
  "is refused for now",
  "I take back",
  "I now grant",
  "disturbs no earlier grant",
  "the fewest earlier grants",
]

const fickle_remarks: [Str] = ["is already in play", "rid of the paradox first"]

// The model allows any circle that's needed, and any outcome that ties. This allows just one.
test "a wish that never had a verdict gets the very answer that a new one would" {
  var rng = random.new(1), compared = 0
  for _ in 0..3000 {
    var genie = Genie()
    for _ in 0..12 { _ = genie.hear(draw_move(edit rng).line()) }
    _ = genie.hear("never mind")

    // It's made and withdrawn in a haggle, so it gets no verdict.
    number = genie.book().wishes.size + 2
    _ = genie.hear("Refuse this wish")
    move = draw_move(edit rng)
    var waiting = copy genie
    _ = waiting.hear(move.line())
    if move is not :wish(_) or waiting.haggle is none { continue }
    _ = waiting.hear("withdraw {number - 1} and {number}")
    _ = genie.hear("withdraw {number - 1}")
    if genie.haggle is not none or waiting.haggle is not none { continue }
    if waiting.ledger.grants != genie.ledger.grants + [false] { continue }

    compared += 1
    expect waiting.hear("restore {number}")[1..] == genie.hear(move.line())
  }

  expect compared >= 500
}

const vocabulary: [Str] = [
  "I wish", "for", "that", "a", "no", "the", "palace", "wish", "wishes", "1", "2", "0", "this wish",
  "next", "last", "all", "other", "cancel", "grant", "is", "not", "granted", "refused", "if",
  "unless", "there is", "and", "or", ",", "to", "withdraw", "why", "please", "é", "s",
]

test "no jumble of words upsets him" (lines: List<List<u8>>, noise: Text) {
  var genie = Genie()
  for line in lines {
    jumble = line.map(pick => vocabulary[Int(pick) % vocabulary.size]).join(" ")
    for opening in [
      "",
      "I wish for ",
      "Cancel 1 if ",
      "outcomes where ",
      "restore ",
      "choose ",
      "choose a world where ",
    ] {
      _ = genie.hear("{opening}{jumble}")
    }
  }

  expect genie.hear("I wish for {noise}")
    .all(line => not line.chars.any(c => c.is_unsafe_to_print()))
}
