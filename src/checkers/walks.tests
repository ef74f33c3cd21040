// Follows the genie's walk around a paradox, as a proof that has to have no gaps.
import ../model { Model }
import ../transcript { read_wishes }
import ./reasons { check_because }

// `circle` has just the wishes of the paradox, and `opening` is the reply that lists them.
pub fn check_walk(circle: Model, opening: Str) {
  lines = opening.lines()
  start = lines.find_where(line => line.ends_with("around it with me.")) else panic("no walk")
  end = lines.find_where(line => line.starts_with("Every road ends")) else panic("no end")

  known = circle.plans.map(plan => if plan is none { some(false) } else { none })
  expect follow_road(circle, known, 1, lines[start + 1..end]).is_empty()
}

// Reads steps up to a contradiction, or a fork whose roads both end in one. Returns the lines that
// are left.
fn follow_road(circle: Model, take known: List<Bool?>, depth: Int, lines: [Str]) -> [Str] {
  indent = "  ".repeat(depth)
  for at, line in lines {
    step = line.strip_prefix(indent) else panic("a road stops short of a contradiction")
    if step.strip_prefix("Suppose I grant ") is some(subject) {
      some(([wish], ".")) = read_wishes(subject) else panic("he supposes one thing at a time")
      expect known[wish] is none

      known[wish] = true
      rest = follow_road(circle, copy known, depth + 1, lines[at + 1..])
      expect rest[0] == "{indent}So suppose I refuse wish {wish + 1}."
      known[wish] = false
      return follow_road(circle, known, depth + 1, rest[1..])
    }

    // He only says "We know" of what rests on no supposition.
    is_clash = step.starts_with("But then ")
    opening = if is_clash { "But then " } else if depth == 1 { "We know " } else { "Then " }
    subject = step.strip_prefix(opening) else panic("a step that the model can't read")
    some(([wish], rest)) = read_wishes(subject) else panic("a step is about one wish")
    (verdict, some(reason)) = rest.cut_text(", because ") else panic("a step has no reason")
    expect verdict is " must be granted" | " must be refused"

    is_granted = verdict == " must be granted"
    check_because(circle, known, wish, is_granted, reason)
    expect known[wish] == if is_clash { some(not is_granted) } else { none }
    if is_clash { return lines[at + 1..] }
    known[wish] = is_granted
  }

  panic("the walk stops short of a contradiction")
}
