// Checks what the genie says of verdicts, paradoxes and the ledger, against the model.
import ../genie { Genie }
import ../model { Item, Model, Plan }
import ../transcript { count_items, wishes_after, wishes_before }
import ./reasons { check_because }

fn taken_back(before: [Bool], after: [Bool]) -> Int {
  List.filled_by(before.size, wish => before[wish] and not after[wish]).count(is_lost => is_lost)
}

// Checks what the genie says of a ledger that he has just settled.
pub fn check_outcome(model: Model, before: [Bool], grants: [Bool], reply: Str) {
  outcomes = model.outcomes()
  expect outcomes.has(copy grants)
  expect outcomes.all(other => taken_back(before, grants) <= taken_back(before, other))

  open = model.active().filter(wish => outcomes.any(other => other[wish] != grants[wish]))
  expect reply.contains("More than one outcome") == (outcomes.size > 1)
  expect wishes_before(reply.replace("consistent: ", "\n"), " could go either way.") == open

  world = reply.cut_text("Around you: ").1 else panic("he describes the world")
  for item in Item.all {
    expect world.contains(item.noun) == model.has_item(item, grants)
  }

  // Whatever the rules say, nothing that a granted wish banishes is around me.
  for wish in model.active() {
    some(:no_items(items, _)) = model.desire(wish) else continue
    expect not grants[wish] or not items.any(item => world.contains(item.noun))
  }

  // Whatever the rules say, a granted cancellation has to have worked.
  for wish in model.active() {
    expect not grants[wish]
      or not model.active().any(other => grants[other] and model.cancels(wish, other))
  }
}

// A tie goes to a restored wish's last verdict, then to the new wish, and then to a restored wish
// that never had a verdict. `last` has each wish's latest verdict in play.
pub fn check_ties(
  settled: Model,
  model: Model,
  last: Map<Int, Bool>,
  before: [Bool],
  grants: [Bool],
) {
  var tied =
    model.outcomes().filter(other => taken_back(before, other) <= taken_back(before, grants))
  restored = model.active().filter(wish => wish < before.size and not settled.has(wish))
  new: List<Int> = if grants.size > before.size { [grants.size - 1] } else { [] }
  for wish in restored.filter(each => last.has(each))
      + new
      + restored.filter(each => not last.has(each)) {
    wanted = last.get(wish) else true
    expect grants[wish] == wanted or tied.all(other => other[wish] != wanted)
    tied.retain(other => other[wish] == grants[wish])
  }
}

pub fn check_paradox(model: Model, circle: [Int], reply: Str) {
  expect model.outcomes().is_empty() and model.keeping(circle).outcomes().is_empty()
  for wish in circle {
    expect not model.keeping(circle.filter(each => each != wish)).outcomes().is_empty()
  }

  expect wishes_after(
    reply,
    if reply.contains("A paradox!") { "consistent: " } else { "still so that " },
  ) == circle
}

// The wishes that he writes out under "A paradox!".
pub fn listed_in(opening: Str) -> List<Int> {
  indented = opening.lines().filter_map(line => line.strip_prefix("  "))
  wishes_before(indented.join("\n"), ": you wish")
}

// Checks that he tells me of each change, and of nothing that didn't happen.
pub fn check_news(settled: Model, model: Model, before: [Bool], grants: [Bool], reply: Str) {
  (known, new) = (
    model.active().filter(wish => settled.has(wish)),
    model.active().filter(wish => not settled.has(wish)),
  )
  lost = known.filter(wish => before[wish] and not grants[wish])
  expect wishes_after(reply, "I take back ") == lost
  expect wishes_after(reply, "I now grant ")
    == known.filter(wish => grants[wish] and not before[wish])
  expect wishes_before(reply, " is granted.") == new.filter(wish => grants[wish])
  expect wishes_before(reply, " is refused for now") == new.filter(wish => not grants[wish])
  expect not reply.contains("disturbs no earlier grant") or lost.is_empty()

  granted = model.active().filter(wish => grants[wish])
  expect wishes_before(reply, " stand") == granted
  expect count_items(reply.cut_text("Around you: ").1 else "") == model.items_of(granted)

  // Things vanish and then appear, in the lines between what stands and the world.
  gone = settled.items_of(settled.active().filter(wish => before[wish] and not grants[wish]))
  come = model.items_of(granted.filter(wish => before.get(wish) != true))
  lines = reply.lines()
  standing = lines.find_last_where(line => line.contains(" stand")) else panic("nothing stands")
  expect lines[standing + 1..lines.size - 1].map(count_items)
    == [gone, come].filter(counts => counts.sum() > 0)
}

// Checks that he tells me of just the banished things that no wish in play asks for.
// `entered` is the wish that has just been made or restored.
pub fn check_hint(model: Model, entered: Plan?, reply: Str) {
  unasked = if entered is some(plan) and plan.desire is :no_items(items, _) {
    items.filter(item => not model.active().any(wish => model.asks_for(wish, item)))
  } else {
    []
  }

  expect reply.count("none to banish") == if unasked.is_empty() { 0 } else { 1 }
  listed = match unasked.map(item => "\"{item.noun}\"") {
    [] => return
    [only] => only
    [first, second] => "{first} or {second}"
    [first, second, third] => "{first}, {second} or {third}"
    else => panic("a plan has at most three items")
  }

  expect reply.lines()[1] == "No wish in play asks for {listed}, so there is none to banish yet."
}

// Checks the status at the end of each line of the ledger.
pub fn check_listing(settled: Model, model: Model, grants: [Bool], lines: [Text]) {
  outcomes = settled.outcomes()
  for wish, plan in model.plans {
    status = if plan is none {
      "withdrawn"
    } else if not settled.has(wish) {
      "on the table"
    } else if outcomes.all(other => other[wish] == grants[wish]) {
      verdict(grants[wish])
    } else {
      "{verdict(grants[wish])}, but could go either way"
    }

    expect lines[wish].starts_with("Wish {wish + 1}: ") and lines[wish].ends_with("[{status}]")
  }
}

fn verdict(is_granted: Bool) -> Text {
  if is_granted { "granted" } else { "refused" }
}

// Checks his account of what "never mind" has undone.
pub fn check_retreat(settled: Model, abandoned: Model, reply: Str) {
  made = List.filled_by(abandoned.plans.size, wish => wish)
  expect wishes_after(reply, "you never made ") == made[settled.plans.size..]
  expect wishes_after(reply, "I rub out the line through ")
    == settled.active().filter(wish => abandoned.plans[wish] is none)
  expect wishes_after(reply, "I rule a neat line through ")
    == abandoned.active().filter(wish => wish < settled.plans.size and not settled.has(wish))
}

// Checks his answer to "why". While we haggle, it's about the ledger as it was last `settled`.
pub fn check_explanation(settled: Model, grants: [Bool], wish: Int, lines: [Text]) {
  if not settled.has(wish) {
    expect lines[1] == "It has no verdict until we're rid of the paradox."
    return
  }

  opening = "It is {verdict(grants[wish])}, because "
  reason = lines[1].strip_prefix(opening) else panic("he gives the wrong verdict")
  check_because(settled, grants.map(grant => some(grant)), wish, grants[wish], reason)

  others = settled.outcomes().filter(other => other[wish] != grants[wish])
  expect others.is_empty() == (lines[2] == "No consistent outcome has it otherwise.")

  var swapped = copy grants
  for each in wishes_after(lines[2], " grant ") { swapped[each] = true }
  for each in wishes_after(lines[2], " refuse ") { swapped[each] = false }
  expect others.is_empty() or others.has(swapped)
}

// Whatever the rules say, "withdraw this wish" strikes out no wish but the one in the `read_back`
// that he has just given. A copy of him is asked.
pub fn check_this_wish(genie: Genie, read_back: Str) {
  [wish] = wishes_before(read_back, ": you wish") else panic("he reads back one wish")
  var asked = copy genie
  _ = asked.hear("withdraw this wish")
  expect genie.book().active.all(each => each == wish or asked.book().active.has(each))
}
