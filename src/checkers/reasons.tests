// Checks a reason that the genie gives, by reading it back into remarks that the model can judge.
import ../model { Fact, Item, Model, Whom }
import ../transcript { read_wishes }

// One part of a reason for the verdict on a wish.
type Remark =
  | fact(Fact)
  | about(List<Int>, Role)
  | allows_no(Int, Item)
  | empty_span(Whom)
  | no_obstacle

// What he says of other wishes. A wording comes before any that it begins with.
table Role    | singular: Str                           | plural: Str? {
  canceler    | " cancels it"                           | none
  come_true   | " has come true, and is past canceling" | none
  beaten      | ", which would cancel it, is refused"   | ", which would cancel it, are refused"
  victim      | " is refused, just as it asked"         | " are refused, just as it asked"
  unmade      | " hasn't been made yet"                 | none
  out_of_play | " is out of play"                       | none
  granted     | " is granted"                           | none
  refused     | " is refused"                           | none
}

// Every remark has to follow from the `known` verdicts, and together they have to leave no doubt
// about the verdict on `wish`.
pub fn check_because(model: Model, known: [Bool?], wish: Int, is_granted: Bool, reason: Str) {
  remarks = read_remarks(reason, wish)
  for grants in model.suppositions() {
    is_true = remarks.all(remark => remark.is_true(model, wish, grants))
    expect is_true or not agrees(grants, known)
    expect not is_true or model.deserves(wish, grants) == is_granted
  }
}

fn agrees(grants: [Bool], known: [Bool?]) -> Bool {
  every wish, verdict in known { verdict is none or verdict == grants[wish] }
}

fn Remark.is_true(self, model: Model, own: Int, grants: [Bool]) -> Bool {
  match self {
    :fact(fact) => model.is_so(fact, own, grants)
    :about(wishes, role) => wishes.all(wish => role.fits(model, wish, own, grants))
    :allows_no(wish, item) => grants[wish]
      and model.desire(wish) is some(:no_items(items, _))
      and items.first_where(each => model.asks_for(own, each)) == item
    :empty_span(whom) => model.meant(whom, own).is_empty()
    :no_obstacle => true
  }
}

fn Role.fits(self, model: Model, wish: Int, own: Int, grants: [Bool]) -> Bool {
  match self {
    :canceler => grants[wish] and model.cancels(wish, own)
    :come_true =>
      grants[wish] and model.cancels(own, wish) and model.desire(wish) is some(:grant(_))
    :beaten => not grants[wish] and model.cancels(wish, own)
    :victim => not grants[wish] and model.cancels(own, wish)
    :unmade => wish >= model.plans.size
    :out_of_play => model.plans[wish] is none
    :granted => grants[wish]
    :refused => not grants[wish]
  }
}

fn read_remarks(reason: Str, own: Int) -> List<Remark> {
  var remarks = List<Remark>(), rest = reason
  loop {
    (remark, after) = read_remark(rest, own) else panic("a reason that the model can't read")
    remarks.push(remark)
    if after == "." { return remarks }
    rest = after.strip_prefix(", ") else after.strip_prefix(" and ") else panic("a stray word")
  }
}

fn read_remark(text: Str, own: Int) -> (Remark, Str)? {
  if read_wishes(text) is some((wishes, rest)) {
    for role in Role.all {
      wording = (if wishes.size == 1 { some(role.singular) } else { role.plural }) else continue
      if rest.strip_prefix(wording) is some(after) { return (:about(wishes, role), after) }
    }

    item = try Item.all.first_where(each => rest.starts_with(" allows no {each.noun}"))
    return (:allows_no(wishes[0], item), rest[" allows no {item.noun}".size..])
  }

  if text.strip_prefix("it demands its own refusal") is some(after) {
    return (:about([own], :canceler), after)
  }

  if text.strip_prefix("its refusal is just what it asked for") is some(after) {
    return (:about([own], :victim), after)
  }

  (wording, remark) = try set_phrases.first_where(((wording, _)) => text.starts_with(wording))
  (remark, text[wording.size..])
}

const set_phrases: List<(Text, Remark)> = list_set_phrases()

fn list_set_phrases() -> List<(Text, Remark)> {
  var phrases: List<(Text, Remark)> = [("nothing stands in its way", :no_obstacle)]
  for item in Item.all {
    for amount in ["a", "some", "no"] {
      phrases.push(("you have {amount} {item.noun}", :fact(:there_is(item, amount != "no"))))
    }
  }

  for span in [Whom.earlier, :later, :others, :whole] {
    phrases.push(("there is {span.phrase("no")}", :empty_span(span)))
    for (verdict, wanted) in [("granted", true), ("refused", false)] {
      phrases.push(("{span.phrase("every")} is {verdict}", :fact(:all_are(span, wanted))))
      phrases.push(("{span.phrase("some")} is {verdict}", :fact(:one_is(span, wanted))))
    }
  }

  phrases
}

// Checks each reason in a reply about a settled ledger.
pub fn check_reasons(model: Model, grants: [Bool], reply: Str) {
  for line in reply.lines() {
    (claimed, some(reason)) = line.cut_text(", because ") else continue
    subject = claimed.trim_prefix("I take back ").trim_prefix("I now grant ")
    some(([wish], _)) = read_wishes(subject) else panic("a reason is about one wish")
    is_granted = claimed.starts_with("I now grant ")
    expect grants[wish] == is_granted
    check_because(model, grants.map(grant => some(grant)), wish, is_granted, reason)
  }
}
