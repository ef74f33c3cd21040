fn first_but_not_second() -> Rule { :all_of([:verdict(0, true), :verdict(1, false)]) }
fn first_or_second() -> Rule { :any_of([:verdict(0, true), :verdict(1, true)]) }

test "a rule is met by the verdicts that it names" {
  expect first_but_not_second().is_met([true, false])
  expect not first_but_not_second().is_met([true, true])
  expect first_or_second().is_met([false, true])
  expect not first_or_second().is_met([false, false])
}

test "a wish that hasn't been made is neither granted nor refused" {
  rule = Rule.verdict(1, each(true, false))
  expect not rule.is_met([true])
  expect rule.answer([none]) == false
}

test "a rule is answered as soon as one part decides it" {
  expect first_but_not_second().answer([none, true]) == false
  expect first_but_not_second().answer([none, false]) is none
  expect first_or_second().answer([none, true]) == true
  expect first_or_second().answer([none, false]) is none
}

test "every rule is answered once all the verdicts are known" (rule: Rule, grants: List<Bool>) {
  expect rule.answer(grants.map(grant => some(grant))) == rule.is_met(grants)
}

test "insisting on an answer decides only the verdicts that it has to" {
  var known: List<Bool?> = [none, none]
  expect not first_or_second().insist(true, edit known)
  expect first_or_second().insist(false, edit known) and known == [false, false]

  known = [true, none]
  expect first_but_not_second().insist(false, edit known) and known == [true, true]
}
