// Plays random conversations, and compares what the genie does and says with the model.
import random
import ./argument { check_walk }
import ./because { check_because, check_reasons }
import ./draw { draw_choosy_move, draw_fickle_move, draw_move }
import ./genie { Genie }
import ./helpers { turned_away }
import ./lists { check_list, in_order }
import ./model { Item, Model, Move, Number, Plan, Request, Whom }
import ./offers { check_offers, quote_in }
import ./transcript { count_items, wishes_after, wishes_before }

fn taken_back(before: [Bool], after: [Bool]) -> Int {
  List.filled_by(before.size, wish => before[wish] and not after[wish]).count(is_lost => is_lost)
}

// Checks what the genie says of a ledger that he has just settled.
fn check_outcome(model: Model, before: [Bool], grants: [Bool], reply: Str) {
  outcomes = model.outcomes()
  expect outcomes.has(copy grants)
  expect outcomes.all(other => taken_back(before, grants) <= taken_back(before, other))

  open = model.active().filter(wish => outcomes.any(other => other[wish] != grants[wish]))
  expect reply.contains("More than one outcome") == (outcomes.size > 1)
  expect wishes_before(reply.replace("consistent: ", "\n"), " could go either way.") == open

  world = reply.cut_text("Around you: ").1 else panic("he describes the world")
  for item in Item.all {
    expect world.contains(item.noun) == model.has_item(item, grants)
  }

  // Whatever the rules say, nothing that a granted wish banishes is around me.
  for wish in model.active() {
    some(:no_items(items, _)) = model.desire(wish) else continue
    expect not grants[wish] or not items.any(item => world.contains(item.noun))
  }

  // Whatever the rules say, a granted cancellation has to have worked.
  for wish in model.active() {
    expect not grants[wish]
      or not model.active().any(other => grants[other] and model.cancels(wish, other))
  }
}

// A tie goes to a restored wish's last verdict, then to the new wish, and then to a restored wish
// that never had a verdict. `last` has each wish's latest verdict in play.
fn check_ties(settled: Model, model: Model, last: Map<Int, Bool>, before: [Bool], grants: [Bool]) {
  var tied =
    model.outcomes().filter(other => taken_back(before, other) <= taken_back(before, grants))
  restored = model.active().filter(wish => wish < before.size and not settled.has(wish))
  new: List<Int> = if grants.size > before.size { [grants.size - 1] } else { [] }
  for wish in restored.filter(each => last.has(each))
      + new
      + restored.filter(each => not last.has(each)) {
    wanted = last.get(wish) else true
    expect grants[wish] == wanted or tied.all(other => other[wish] != wanted)
    tied.retain(other => other[wish] == grants[wish])
  }
}

fn check_paradox(model: Model, circle: [Int], reply: Str) {
  expect model.outcomes().is_empty() and model.keeping(circle).outcomes().is_empty()
  for wish in circle {
    expect not model.keeping(circle.filter(each => each != wish)).outcomes().is_empty()
  }

  expect wishes_after(
    reply,
    if reply.contains("A paradox!") { "consistent: " } else { "still so that " },
  ) == circle
}

// The wishes that he writes out under "A paradox!".
fn listed_in(opening: Str) -> List<Int> {
  indented = opening.lines().filter_map(line => line.strip_prefix("  "))
  wishes_before(indented.join("\n"), ": you wish")
}

// Checks that he tells me of each change, and of nothing that didn't happen.
fn check_news(settled: Model, model: Model, before: [Bool], grants: [Bool], reply: Str) {
  (known, new) = (
    model.active().filter(wish => settled.has(wish)),
    model.active().filter(wish => not settled.has(wish)),
  )
  lost = known.filter(wish => before[wish] and not grants[wish])
  expect wishes_after(reply, "I take back ") == lost
  expect wishes_after(reply, "I now grant ")
    == known.filter(wish => grants[wish] and not before[wish])
  expect wishes_before(reply, " is granted.") == new.filter(wish => grants[wish])
  expect wishes_before(reply, " is refused for now") == new.filter(wish => not grants[wish])
  expect not reply.contains("disturbs no earlier grant") or lost.is_empty()

  granted = model.active().filter(wish => grants[wish])
  expect wishes_before(reply, " stand") == granted
  expect count_items(reply.cut_text("Around you: ").1 else "") == model.items_of(granted)

  // Things vanish and then appear, in the lines between what stands and the world.
  gone = settled.items_of(settled.active().filter(wish => before[wish] and not grants[wish]))
  come = model.items_of(granted.filter(wish => before.get(wish) != true))
  lines = reply.lines()
  standing = lines.find_last_where(line => line.contains(" stand")) else panic("nothing stands")
  expect lines[standing + 1..lines.size - 1].map(count_items)
    == [gone, come].filter(counts => counts.sum() > 0)
}

// Checks that he tells me of just the banished things that no wish in play asks for.
// `entered` is the wish that has just been made or restored.
fn check_hint(model: Model, entered: Plan?, reply: Str) {
  unasked = if entered is some(plan) and plan.desire is :no_items(items, _) {
    items.filter(item => not model.active().any(wish => model.asks_for(wish, item)))
  } else {
    []
  }

  expect reply.count("none to banish") == if unasked.is_empty() { 0 } else { 1 }
  listed = match unasked.map(item => "\"{item.noun}\"") {
    [] => return
    [only] => only
    [first, second] => "{first} or {second}"
    [first, second, third] => "{first}, {second} or {third}"
    else => panic("a plan has at most three items")
  }

  expect reply.lines()[1] == "No wish in play asks for {listed}, so there is none to banish yet."
}

// Checks the status at the end of each line of the ledger.
fn check_listing(settled: Model, model: Model, grants: [Bool], lines: [Text]) {
  outcomes = settled.outcomes()
  for wish, plan in model.plans {
    status = if plan is none {
      "withdrawn"
    } else if not settled.has(wish) {
      "on the table"
    } else if outcomes.all(other => other[wish] == grants[wish]) {
      verdict(grants[wish])
    } else {
      "{verdict(grants[wish])}, but could go either way"
    }

    expect lines[wish].starts_with("Wish {wish + 1}: ") and lines[wish].ends_with("[{status}]")
  }
}

fn verdict(is_granted: Bool) -> Text {
  if is_granted { "granted" } else { "refused" }
}

// Checks his account of what "never mind" has undone.
fn check_retreat(settled: Model, abandoned: Model, reply: Str) {
  made = List.filled_by(abandoned.plans.size, wish => wish)
  expect wishes_after(reply, "you never made ") == made[settled.plans.size..]
  expect wishes_after(reply, "I rub out the line through ")
    == settled.active().filter(wish => abandoned.plans[wish] is none)
  expect wishes_after(reply, "I rule a neat line through ")
    == abandoned.active().filter(wish => wish < settled.plans.size and not settled.has(wish))
}

// Checks his answer to "why". While we haggle, it's about the ledger as it was last `settled`.
fn check_explanation(settled: Model, grants: [Bool], wish: Int, lines: [Text]) {
  if not settled.has(wish) {
    expect lines[1] == "It has no verdict until we're rid of the paradox."
    return
  }

  opening = "It is {verdict(grants[wish])}, because "
  reason = lines[1].strip_prefix(opening) else panic("he gives the wrong verdict")
  check_because(settled, grants.map(grant => some(grant)), wish, grants[wish], reason)

  others = settled.outcomes().filter(other => other[wish] != grants[wish])
  expect others.is_empty() == (lines[2] == "No consistent outcome has it otherwise.")

  var swapped = copy grants
  for each in wishes_after(lines[2], " grant ") { swapped[each] = true }
  for each in wishes_after(lines[2], " refuse ") { swapped[each] = false }
  expect others.is_empty() or others.has(swapped)
}

// Checks his answer to "outcomes" or "choose". `lettered` has the outcomes that I may choose by
// letter, and `offer` is the wish that he has asked me to withdraw.
fn check_request(
  edit genie: Genie,
  model: Model,
  offer: Int?,
  request: Request,
  edit lettered: List<List<Bool>>,
) -> Text {
  untouched = genie
  present = untouched.ledger.grants
  lines = genie.hear(Move.request(request).line())
  reply = lines.join("\n")
  expect genie.book() == untouched.book()

  unmade = request.subjects().first_where(whom => whom is :one(wish) and wish >= model.plans.size)
  if request.subjects().any(whom => whom is not :one(_) | :whole) {
    expect reply == turned_away
  } else if offer is not none {
    expect lines[0] == "There is no consistent outcome until we're rid of the paradox."
    expect lines.size == 2 and quote_in(lines[1])?.wish == offer
  } else if unmade is some(:one(wish)) {
    expect reply == "You haven't made wish {wish + 1} yet."
  } else {
    outcomes = in_order(model, present, request.condition())
    chosen = if request is :choose(letter) { lettered.get(letter) } else { outcomes.first() }
    if request is :outcomes(_) or outcomes.is_empty() {
      check_list(model, present, outcomes, lines)
      expect genie.ledger.grants == present
      if not outcomes.is_empty() { lettered = outcomes.first_items(8) }
      return reply
    }

    if chosen is some(grants) and grants != present {
      expect genie.ledger.grants == grants
      expect lines[0] == "As you prefer." and not reply.contains("I have picked")
      check_news(model, model, present, grants, reply)
      check_reasons(model, grants, reply)
      lettered = []
      return reply
    }

    expect reply
      == if chosen is none {
        "No outcome has that letter just now. Say \"outcomes\" for a list."
      } else {
        "Things already stand that way."
      }
  }

  expect genie == untouched
  reply
}

// Checks that he won't restore a wish in a haggle, or one that isn't withdrawn.
fn check_no_restoring(edit genie: Genie, model: Model, offer: Int?, wish: Number) -> Text {
  untouched = genie
  lines = genie.hear(Move.restore(wish).line())
  expect genie == untouched

  if offer is not none {
    expect lines[0] == "Let's be rid of the paradox first."
    expect lines.size == 2 and quote_in(lines[1])?.wish == offer
  } else if model.has(wish) {
    expect lines == ["Wish {wish + 1} is already in play."]
  } else {
    expect lines == ["You haven't made wish {wish + 1} yet."]
  }

  lines[0]
}

// Whatever the rules say, "withdraw this wish" strikes out no wish but the one in the `read_back`
// that he has just given. A copy of him is asked.
fn check_this_wish(genie: Genie, read_back: Str) {
  [wish] = wishes_before(read_back, ": you wish") else panic("he reads back one wish")
  var asked = copy genie
  _ = asked.hear("withdraw this wish")
  expect genie.book().active.all(each => each == wish or asked.book().active.has(each))
}

// Returns the genie's replies to the lines that he could read.
fn play(moves: [Move]) -> ignorable List<Text> {
  var replies = List<Text>(), lettered = List<List<Bool>>()
  var genie = Genie(), settled = Model {}, model = Model {}, offer: Int? = none

  // Each wish as it was made and read back, and its latest verdict in play.
  var made = Map<Int, (Plan, Text)>(), last = Map<Int, Bool>()

  // The wishes that I've made or restored, in that order, and how many of them "never mind" keeps.
  var entries = List<Int>(), settled_entries = 0
  for move in moves {
    for wish in settled.active() { last[wish] = genie.ledger.grants[wish] }

    // The model tries 2^n sets of grants.
    if move is :wish(_) and model.plans.size == 7 { continue }

    if move is :wish(plan) and model.turns_away(plan) {
      untouched = genie
      expect genie.hear(move.line()) == [turned_away]
      expect genie == untouched
      continue
    }

    if move is :request(request) {
      replies.push(check_request(edit genie, model, offer, request, edit lettered))
      continue
    }

    if move is :restore(wish)
        and (offer is not none or wish >= model.plans.size or model.has(wish)) {
      replies.push(check_no_restoring(edit genie, model, offer, wish))
      continue
    }

    // "This" could be my latest wish or the one on offer, so he asks unless they're the same.
    // In a haggle, he always asks about a place.
    if offer is some(offered)
        and (move is :withdraw_by_place(_)
          or (move is :withdraw_this(_, _) and offered != entries.last())) {
      untouched = genie
      [question, reminder] = genie.hear(move.line()) else panic("he doesn't ask which one")
      expect question == "Which one? Tell me its number." and quote_in(reminder)?.wish == offered
      expect genie == untouched
      replies.push(question)
      continue
    }

    before = genie.ledger.grants
    var reply = genie.hear(move.line()).join("\n"), entered: Plan? = none
    replies.push(reply)
    earlier = model
    match move {
      :wish(plan) => {
        made[model.plans.size] = (plan, reply.lines()[0])
        entries.push(model.plans.size)
        model.plans.push(plan)
        entered = plan
      }
      :restore(wish) => {
        (plan, read_back) = made.get(wish) else panic("it was made")
        entries.push(wish)
        model.plans[wish] = plan
        entered = plan

        // The rest is checked as the answer to a new wish is.
        expect reply.lines()[..2] == ["I rub out the line through wish {wish + 1}.", read_back]
        reply = reply.lines()[1..].join("\n")
      }
      :withdraw(wish) => if wish < model.plans.size { model.plans[wish] = none }
      :withdraw_this(_, other) => if entries.last() is some(latest) {
        meant = [latest, other else latest]
        if meant.all(wish => model.active().has(wish)) {
          for wish in meant { model.plans[wish] = none }
        }
      }
      :withdraw_by_place(position) => if model.wish_at(position) is some(wish)
          and wish < model.plans.size {
        model.plans[wish] = none
      }
      :yes => if offer is some(wish) { model.plans[wish] = none }
      :no | :request(_) => {}
      :never_mind => {
        model = settled
        entries.truncate(settled_entries)
      }
    }

    if model != earlier { lettered = [] }

    expect genie.book().active == model.active()
    expect genie.book().wishes.size == model.plans.size
    check_hint(earlier, entered, reply)
    if entered is not none { check_this_wish(genie, reply.lines()[0]) }
    if move is :never_mind { check_retreat(settled, earlier, reply) }
    if model == earlier or move is :never_mind {
      expect genie.ledger.grants == before
    } else if genie.haggle is some(haggle) {
      circle = copy haggle.circle
      check_paradox(model, circle, reply)

      // If the circle is the same as before, he only walks around it again when he's asked.
      opening = if reply.contains("A paradox!") { copy reply } else { genie.hear("why").join("\n") }
      expect listed_in(opening) == circle
      expect opening.contains("Put the other wishes out of play") == (circle != model.active())
      check_walk(model.keeping(circle), opening)
      check_offers(genie, settled, model, circle, reply)
      expect genie.ledger.grants == before
    } else {
      check_outcome(model, before, genie.ledger.grants, reply)
      check_ties(settled, model, last, before, genie.ledger.grants)
      check_news(settled, model, before, genie.ledger.grants, reply)
      check_reasons(model, genie.ledger.grants, reply)
      settled = model
      settled_entries = entries.size

      // A copy of him is asked, since a list would renew the letters.
      var asked = copy genie
      check_list(
        model,
        genie.ledger.grants,
        in_order(model, genie.ledger.grants, none),
        asked.hear("outcomes"),
      )
    }

    expect (genie.haggle is none) == not model.outcomes().is_empty()
    offer = if genie.haggle is none { none } else { quote_in(reply)?.wish else offer }

    // These all tell of the settled ledger, and remind me of the offer that "yes" would take.
    (listing, look) = (genie.hear("ledger"), genie.hear("look"))
    granted = settled.active().filter(wish => genie.ledger.grants[wish])
    expect count_items(look[0]) == settled.items_of(granted)
    expect move is not :never_mind or earlier == settled or reply.ends_with(look[0])
    expect [listing, look].all(lines => quote_in(lines.join("\n"))?.wish == offer)
    check_listing(settled, model, genie.ledger.grants, listing)
    for wish in model.active() {
      var explanation = genie.hear("why {wish + 1}")

      // He says so exactly when his reason is about a ledger that isn't the one on the table.
      is_dated = explanation[1].ends_with("before the paradox:")
      expect is_dated == (model != settled and settled.has(wish))
      if is_dated { _ = explanation.remove(1) }
      check_explanation(settled, genie.ledger.grants, wish, explanation)
    }

    // Asking does no harm, so here "this" is my latest wish whatever he has offered.
    latest = entries.last() else continue
    expect genie.hear("why this one") == genie.hear("why {latest + 1}")

    explained = if model.has(latest) { some(latest) } else { model.active().last() }
    if offer is none and explained is some(wish) {
      expect genie.hear("why") == genie.hear("why {wish + 1}")
    }
  }

  replies
}

test "any conversation agrees with the model" (moves: List<Move>) { play(moves) }

test "a run of wishes agrees with the model" (plans: [Plan; 7], is_agreeable: Bool) {
  play(plans.flat_map(plan => [Move.wish(plan), if is_agreeable { Move.yes } else { Move.no }]))
}

// Random plans seldom make long circles, so this has every ledger of four plain wishes in which
// each one cancels or endorses one of the four.
test "every tangle of four wishes agrees with the model" {
  set_time_limit(120s)
  for code in 0..4096 {
    play(List.filled_by(4, wish => {
      digit = (code >> (3 * wish)) % 8
      whom = Whom.one(digit % 4)
      Move.wish(Plan {
        desire: if digit < 4 { :cancel(whom) } else { :grant(whom) },
        proviso: none,
      })
    }))
  }
}

// Generated moves seldom get deep into a haggle. These do, as the count of rare remarks shows.
test "quarrelsome conversations agree with the model" {
  set_time_limit(120s)
  var rng = random.new(1), replies = List<Text>()
  for _ in 0..5000 {
    replies.append(play(List.filled_by(12, _ => draw_move(edit rng))))
  }

  for remark in rare_remarks { expect replies.count(reply => reply.contains(remark)) >= 5 }
}

const rare_remarks: [Str] = [
  "it takes all of them",
  "Put the other wishes out of play",
  "That doesn't get us out",
  "It would cost you wishes",
  ", and so a",
  "It won't end the matter",
  "The paradox is gone",
  "Which one?",
  "none to banish yet.\nA paradox!",
  "We'll say that you never made",
  "I rub out the line",
  "    Suppose I grant",
  "We know wish",
  "is past canceling",
  "is out of play",
  "could go either way",
  "the fewest earlier grants",
]

test "choosy conversations agree with the model" {
  set_time_limit(120s)
  var rng = random.new(1), replies = List<Text>()
  for _ in 0..1000 {
    replies.append(play(List.filled_by(16, _ => draw_choosy_move(edit rng))))
  }

  for remark in choosy_remarks { expect replies.count(reply => reply.contains(remark)) >= 5 }
}

const choosy_remarks: [Str] = [
  "more than 8 consistent outcomes.",
  "more than 8 consistent outcomes where",
  "There are 8 consistent outcomes",
  "There is no consistent outcome where",
  "until we're rid of the paradox",
  "A: I would",
  ", and take back",
  "As you prefer.\nI take back wishes",
  "As you prefer.\nI now grant",
  "Things already stand that way",
  "No outcome has that letter",
  "You haven't made",
]

test "fickle conversations agree with the model" {
  set_time_limit(120s)
  var rng = random.new(1), replies = List<Text>()
  for _ in 0..2000 {
    replies.append(play(List.filled_by(20, _ => draw_fickle_move(edit rng))))
  }

  restorations =
    replies.filter(reply => reply.starts_with("I rub out") and reply.contains("you wish"))
  for remark in restoring_remarks {
    expect restorations.count(each => each.contains(remark)) >= 5
  }

  for remark in fickle_remarks { expect replies.count(reply => reply.contains(remark)) >= 5 }
}

const restoring_remarks: [Str] = [
  "A paradox!",
  "none to banish yet",
  "is refused for now",
  "I take back",
  "I now grant",
  "disturbs no earlier grant",
  "the fewest earlier grants",
]

const fickle_remarks: [Str] = ["is already in play", "rid of the paradox first"]

// The model allows any circle that's needed, and any outcome that ties. This allows just one.
test "a wish that never had a verdict gets the very answer that a new one would" {
  var rng = random.new(1), compared = 0
  for _ in 0..3000 {
    var genie = Genie()
    for _ in 0..12 { _ = genie.hear(draw_move(edit rng).line()) }
    _ = genie.hear("never mind")

    // It's made and withdrawn in a haggle, so it gets no verdict.
    number = genie.book().wishes.size + 2
    _ = genie.hear("Refuse this wish")
    move = draw_move(edit rng)
    var waiting = copy genie
    _ = waiting.hear(move.line())
    if move is not :wish(_) or waiting.haggle is none { continue }
    _ = waiting.hear("withdraw {number - 1} and {number}")
    _ = genie.hear("withdraw {number - 1}")
    if genie.haggle is not none or waiting.haggle is not none { continue }
    if waiting.ledger.grants != genie.ledger.grants + [false] { continue }

    compared += 1
    expect waiting.hear("restore {number}")[1..] == genie.hear(move.line())
  }

  expect compared >= 500
}

const vocabulary: [Str] = [
  "I wish", "for", "that", "a", "no", "the", "palace", "wish", "wishes", "1", "2", "0", "this wish",
  "next", "last", "all", "other", "cancel", "grant", "is", "not", "granted", "refused", "if",
  "unless", "there is", "and", "or", ",", "to", "withdraw", "why", "please", "é", "s",
]

test "no jumble of words upsets him" (lines: List<List<u8>>, noise: Text) {
  var genie = Genie()
  for line in lines {
    jumble = line.map(pick => vocabulary[Int(pick) % vocabulary.size]).join(" ")
    for opening in [
      "",
      "I wish for ",
      "Cancel 1 if ",
      "outcomes where ",
      "restore ",
      "choose ",
      "choose a world where ",
    ] {
      _ = genie.hear("{opening}{jumble}")
    }
  }

  expect genie.hear("I wish for {noise}")
    .all(line => not line.chars.any(c => c.is_unsafe_to_print()))
}
