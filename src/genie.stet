// The conversation: the genie hears a line, and answers with some. The terms that its claims use
// are in genie_promises.stet.
part genie_promises

import ./book { Book }
import ./command { Command, read_command }
import ./haggle { Haggle, is_loss }
import ./ledger { Ledger, Survey, honors_past }
import ./meaning { is_fair }
import ./parse { Naming, Problem }
import ./phrases { capitalized, name, names }
import ./report
import ./search { disturbance }
import ./wish { Condition, Wish }

pub const greeting: List<Text> = [
  "The lamp coughs, and out comes a genie with a ledger under his arm.",
  "\"Your wishes are unlimited. I ask only that they be consistent.",
  "Try: I wish for a palace. Then: cancel wish 1. Or ask me for help.\"",
]

pub const farewell = "He blots the ledger, bows, and pours himself back into the lamp."

const help = """
  I grant a wish whenever its condition is met and no granted wish cancels it.
  You may wish for things, or about wishes:
    I wish for a palace and a camel
    I wish there were no palace
    Cancel wish 2
    Kindly refuse this wish
    Refuse all earlier wishes (or later, or other)
    I wish the next wish were granted (and once it is, that can't be canceled)
  Any wish may have conditions, joined by "and" or "or":
    I wish for a moat if there is a palace
    I wish for a fig unless the next wish is granted
    Cancel wish 1 if wish 2 is refused or any later wish is granted
  These aren't wishes:
    ledger       lists the wishes
    why 2        explains a verdict
    look         describes the world
    outcomes     lists the consistent outcomes (or: outcomes where there is a dog)
    choose B     moves to one of them (or: choose a world where there is a dog)
    withdraw 2   strikes a wish out
    restore 2    brings a withdrawn wish back, under its old number
    never mind   backs out of a paradox
    quit         sends me home
  """

// The ledger is always settled. Changes that make a paradox wait in the haggle. `lettered`
// has the outcomes of his latest list, until their letters lapse.
pub type Genie {
  pub readonly ledger: Ledger,
  pub readonly haggle: Haggle? = none,
  lettered: List<Ledger> = [],
  pub readonly is_dismissed: Bool = false,
}
  claim if @haggle is some(haggle) { haggle.is_priced_for(@ledger) }
  claim every other in @lettered { other.book == @ledger.book and other.past == @ledger.past }
  claim if @haggle is some(haggle) { @ledger.can_lead_to(haggle.book) }
  claim @haggle is none or @lettered.is_empty()

const nothing_to_haggle = "We aren't haggling over anything just now. What do you wish?"
const no_outcome_yet = "There is no consistent outcome until we're rid of the paradox."
const paradox_first = "Let's be rid of the paradox first."
const no_such_letter = "No outcome has that letter just now. Say \"outcomes\" for a list."
const which_one = "Which one? Tell me its number."

pub fn Genie.new() -> Genie { Genie { ledger: Ledger() } }

// The book as the wisher sees it, with any changes that are being haggled over.
pub fn Genie.book(self) -> read Book {
  if @haggle is some(haggle) { haggle.book } else { @ledger.book }
}

pub fn Genie.hear(edit self, line: Str) -> List<Text> {
  // He reads every line, so the claims below can't be kept by ignoring one.
  claim read_command(line, (old self).book()) called and read_command.calls.size == 1

  // A line that he turns away changes nothing, and so uses no number.
  claim read_command returned _ or identical(self, old self)

  // No wish is withdrawn unless I agree, and I can always back out of a paradox.
  claim every read_command(_, _) returned command { keeps_faith(old self, command, self) }

  // The wish that "this wish" stands for is the one that I last made or restored.
  claim every read_command(_, _) returned command { tracks_latest(old self, command, self) }

  // Each name in a new or restored banishment fits something that a wish in play asks for, or he
  // tells me.
  claim every read_command(_, _) returned command { is_candid(old self, command, result) }

  // His lists are true and complete, and I get the outcome that I choose.
  claim every read_command(_, _) returned command {
    honors_choices(old self, command, self, result)
  }

  // A restored wish has the verdict that it last had, unless that's impossible or costs a grant.
  claim honors_past((old self).ledger, @ledger)

  // Unless I choose the outcome, he takes back no more grants than he has to. A new haggle starts
  // with his best offer.
  claim every read_command(_, _) returned command {
    command is :choose(_) | :choose_where(_) or is_considerate(old self, self)
  }

  command = read_command(line, @book()) catch problem { return [apology(problem)] }
  @obey(command)
}

fn Genie.obey(edit self, command: Command) -> List<Text> {
  claim keeps_faith(old self, command, self)
  claim tracks_latest(old self, command, self)
  claim command is :choose(_) | :choose_where(_) or is_considerate(old self, self)
  claim is_candid(old self, command, result)
  claim honors_choices(old self, command, self, result)
  claim honors_past((old self).ledger, @ledger)

  match command {
    :wish(wish) => @enter(wish)
    :withdraw(_, naming) if @is_in_doubt(naming) => [which_one] + @reminder()
    :withdraw(wishes, _) => @withdraw(wishes)
    :restore(_) if @haggle is not none => [paradox_first] + @reminder()
    :restore(wish) => @restore(wish)
    :yes => if @haggle is some(haggle) {
      @withdraw([haggle.proposed()])
    } else {
      [nothing_to_haggle]
    }
    :no => if edit @haggle is some(haggle) { haggle.decline() } else { [nothing_to_haggle] }
    :never_mind => @back_out()
    :why(wishes) => @explain(wishes)
    :outcomes(_) | :choose(_) | :choose_where(_) if @haggle is not none =>
      [no_outcome_yet] + @reminder()
    :outcomes(condition) | :choose_where(condition)
      if first_unmade(@ledger.book, condition) is some(wish) => [not_made(wish)]
    :outcomes(condition) => @list_outcomes(condition)
    :choose(letter) => @move_to(@lettered.get(letter) else return [no_such_letter])
    :choose_where(condition) => @choose_where(condition)
    :ledger => report.listing(@ledger, @book()) + @reminder()
    :world => [report.world(@ledger)].list() + @reminder()
    :help => help.lines().map(each => Text(each))
    :quit => {
      @is_dismissed = true
      []
    }
    :silence => []
  }
}

// In a haggle, "this" or "the first" might be about his offer or his list.
fn Genie.is_in_doubt(self, naming: Naming) -> Bool {
  some(haggle) = @haggle else return false
  match naming {
    :by_number => false
    :as_this => haggle.proposed() != haggle.book.latest
    :by_place => true
  }
}

fn Genie.enter(edit self, wish: Wish) -> List<Text> {
  var book = copy @book()
  book.add(wish)
  @admit(book, book.wishes.size - 1)
}

fn Genie.restore(edit self, wish: Size) -> List<Text> {
  proved require @haggle is none

  if wish >= @book().wishes.size { return [not_made(wish)] }
  if @book().active.has(wish) { return ["{capitalized(name(wish))} is already in play."] }

  var book = copy @book()
  book.restore(wish)
  ["I rub out the line through {name(wish)}."] + @admit(book, wish)
}

// Reads back the wish that `book` brings into play, and then judges it.
fn Genie.admit(edit self, book: Book, wish: Size) -> List<Text> {
  proved require @ledger.can_lead_to(book)

  var lines: List<Text> = [report.entry(book, wish)]
  if book.wishes[wish].ask is :banish(kinds) {
    unasked = @book().unasked_for(kinds)
    if not unasked.is_empty() { lines.push(report.none_to_banish(unasked)) }
  }

  lines + @consider(book)
}

fn Genie.withdraw(edit self, wishes: [Size]) -> List<Text> {
  claim keeps_faith(old self, :withdraw(wishes, :by_number), self)
    and is_considerate(old self, self)
  claim has_fresh_letters(old self, self) and honors_past((old self).ledger, @ledger)
  claim @book().latest == (old self).book().latest

  // It's the very book that an offer was priced with, so it settles in the same way.
  claim if wishes is [wish] and (old self).book().active.has(wish) {
    @book() == (old self).book().without(wish) and has_settled(old self, self)
  }

  var book = copy @book()
  for at, wish in wishes {
    invariant is_all_active(@book(), wishes[..at]) and has_lost_only(@book(), wishes[..at], book)
    invariant if at == 0 { book == @book() }
    invariant if at == 1 { book == @book().without(wishes[0]) }

    if absence(book, wish) is some(excuse) { return [excuse] }
    book.withdraw(wish)
  }

  ["I rule a neat line through {names(wishes)}."] + @consider(book)
}

fn Genie.explain(self, asked: [Size]) -> List<Text> {
  if asked.is_empty() and @haggle is some(haggle) { return haggle.opening() }
  wishes = if asked.is_empty() { explained_by_default(@book()) } else { asked.list() }
  if wishes.is_empty() {
    return ["With no wish in play, that is a question for a philosopher."]
  }

  var lines = List<Text>()
  for wish in wishes {
    if absence(@book(), wish) is some(excuse) { return [excuse] }
    lines.push(report.entry(@book(), wish))
    if @ledger.book.active.has(wish) {
      if @haggle is not none {
        lines.push("Until we agree, I can only read you what I wrote before the paradox:")
      }

      lines.append(report.explanation(@ledger, wish))
    } else {
      lines.push("It has no verdict until we're rid of the paradox.")
    }
  }

  lines + @reminder()
}

fn Genie.list_outcomes(edit self, condition: Condition) -> List<Text> {
  proved require @haggle is none

  survey = @ledger.survey(condition)
  if not survey.listed.is_empty() { @lettered = survey.listed }
  report.outcomes(@ledger, condition, survey)
}

fn Genie.choose_where(edit self, condition: Condition) -> List<Text> {
  proved require @haggle is none

  survey = @ledger.survey(condition)
  @move_to(survey.listed.first() else return report.outcomes(@ledger, condition, survey))
}

fn Genie.move_to(edit self, take chosen: Ledger) -> List<Text> {
  proved require @haggle is none and chosen.book == @ledger.book and chosen.past == @ledger.past

  if chosen.grants == @ledger.grants { return ["Things already stand that way."] }

  @lettered = []
  before = replace(edit @ledger, chosen)
  ["As you prefer."] + report.outcome(before, @ledger, is_chosen: true)
}

fn Genie.reminder(self) -> List<Text> {
  if @haggle is some(haggle) { [haggle.question()] } else { [] }
}

// What a bare "why" is about: the latest wish while it's in play, or else the newest that is.
fn explained_by_default(book: Book) -> List<Size> {
  if book.latest is some(wish) and book.active.has(wish) { return [wish] }
  book.active.last_items(1).list()
}

fn absence(book: Book, wish: Size) -> Text? {
  if wish >= book.wishes.size { return not_made(wish) }
  if book.active.has(wish) { none } else { "You have already withdrawn {name(wish)}." }
}

fn first_unmade(book: Book, condition: Condition) -> Size? {
  condition.named_wishes().first_where(wish => wish >= book.wishes.size)
}

fn not_made(wish: Size) -> Text { "You haven't made {name(wish)} yet." }

// Adopts a changed book if it can be settled, and otherwise haggles over it.
fn Genie.consider(edit self, book: Book) -> List<Text> {
  proved require @ledger.can_lead_to(book)
  claim @book() == book and has_settled(old self, self) and is_considerate(old self, self)
  claim @lettered.is_empty() and honors_past((old self).ledger, @ledger)

  @lettered = []
  earlier = @haggle.take()
  if @ledger.settle(book) is some(settled) {
    before = replace(edit @ledger, settled)
    relief: List<Text> = if earlier is none { [] } else { ["The paradox is gone. I can breathe."] }
    return relief + report.outcome(before, @ledger)
  }

  haggle = Haggle(@ledger, book)
  lines: List<Text> = if earlier?.circle == haggle.circle {
    ["That doesn't get us out. It's still so that {haggle.complaint()}.", haggle.question()]
  } else {
    haggle.opening()
  }

  @haggle = haggle
  lines
}

// Forgets every change since the ledger was last settled.
fn Genie.back_out(edit self) -> List<Text> {
  haggle = @haggle.take() else return [nothing_to_haggle]
  unmade = List.filled_by(haggle.book.wishes.size, wish => wish)[@ledger.grants.size..].list()
  withdrawn = @ledger.book.active.filter(wish => not haggle.book.active.has(wish))
  restored = @ledger.restored_in(haggle.book)

  var lines = List<Text>()
  if not unmade.is_empty() { lines.push("We'll say that you never made {names(unmade)}.") }
  if not withdrawn.is_empty() { lines.push("I rub out the line through {names(withdrawn)}.") }
  if not restored.is_empty() { lines.push("I rule a neat line through {names(restored)}.") }
  lines + [report.world(@ledger)]
}

table apology(problem: Problem) -> Str {
  :unclear     => "I don't follow, and I never guess at a wish. Say \"help\" for the forms I know."
  :no_previous => "There is no previous wish in the ledger."
  :bad_number  => "No wish will ever have that number. The ledger starts at 1, and my arm gets tired."
  :more_wishes => "You have unlimited wishes already. People never read the lamp."
}
