// Checks the genie's lists of outcomes, against an order that's written from README.md's rules.
import ../model { Model, Where }
import ../transcript { count_items, wishes_after }

// Every consistent outcome that meets the condition, in the order that he should list them.
pub fn in_order(model: Model, present: [Bool], condition: Where?) -> List<List<Bool>> {
  var outcomes =
    model.outcomes().filter(grants => condition.map(each => model.meets(each, grants)) else true)
  outcomes.sort_with((a, b) => {
    if a == present or b == present { return b != present }

    extra = only_in(model, present, a).size - only_in(model, present, b).size
    newest = model.active().last_where(wish => a[wish] != b[wish]) else return false
    extra < 0 or (extra == 0 and a[newest])
  })

  outcomes
}

fn only_in(model: Model, grants: [Bool], other: [Bool]) -> List<Int> {
  model.active().filter(wish => grants[wish] and not other[wish])
}

// `outcomes` has all of them, though he may only list eight.
pub fn check_list(model: Model, present: [Bool], outcomes: [List<Bool>], lines: [Text]) {
  heading: Text = match outcomes.size {
    0 => "There is no consistent outcome"
    1 => "There is 1 consistent outcome"
    2..=8 => "There are {outcomes.size} consistent outcomes"
    else => "There are more than 8 consistent outcomes"
  }

  expect lines[0] == "{heading}." or lines[0].starts_with("{heading} where ")

  listed = outcomes.first_items(8)
  for at, grants in listed {
    (change, some(world)) = lines[at + 1].cut_text(" Around you: ") else panic("no world")
    expect change.starts_with("  {"ABCDEFGH"[at..at + 1]}: ")
    expect change.ends_with(": As things stand.") == (grants == present)
    expect wishes_after(change, " grant ") == only_in(model, grants, present)
    expect wishes_after(change, " take back ") == only_in(model, present, grants)
    expect count_items(world) == model.items_of(model.active().filter(wish => grants[wish]))
  }

  hint: List<Text> = ["(Say \"choose\" and a letter.)"]
  expect lines[listed.size + 1..] == if listed.all(grants => grants == present) { [] } else { hint }
}
