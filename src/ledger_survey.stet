// Lists a ledger's other consistent outcomes, for "outcomes" and "choose".
part of ledger

pub const max_listed = 8

// The first few consistent outcomes, each as the ledger that it would make.
pub data Survey { listed: List<Ledger>, has_more: Bool }

pub spec fn Survey.has(self, grants: [Bool]) -> Bool {
  any each in @listed { each.grants == grants }
}

pub spec fn Survey.is_true_of(self, ledger: Ledger, condition: Condition) -> Bool {
  // He lists only consistent outcomes that meet my condition, each once, and the gentlest first.
  (every each in @listed {
    each.book == ledger.book
      and each.past == ledger.past
      and ledger.book.allows(each.grants, condition)
  })
    and (every later in 0..@listed.size {
      every at in 0..later {
        @listed[at].grants != @listed[later].grants
          and disturbance(@listed[at].grants, ledger.grants)
            <= disturbance(@listed[later].grants, ledger.grants)
      }
    })
    and (if ledger.book.allows(ledger.grants, condition) { @listed.first() == ledger })
    // He says that there are more exactly when he leaves any out, and those are no gentler.
    and (if @has_more { @listed.size == 8 } else { @listed.size <= 8 })
    and @has_more
      == (any other: List<Bool> { ledger.book.allows(other, condition) and not @has(other) })
    and every other: List<Bool> {
      if ledger.book.allows(other, condition) and not @has(other) {
        every each in @listed {
          disturbance(each.grants, ledger.grants) <= disturbance(other, ledger.grants)
        }
      }
    }
}

// Lists those that meet the condition. The present outcome comes first, if it's one of them, and
// then those that take back the fewest of its grants.
pub fn Ledger.survey(self, condition: Condition) -> Survey {
  claim result.is_true_of(self, condition)

  wanted = terms_in(@book).rule_for(condition, @book.wishes.size)
  ranked = search.ranked(rules_in(@book), @grants, wanted, max_listed + 1)
  others = ranked.filter(grants => grants != @grants)
  found = if wanted.is_met(@grants) { [copy @grants].list() + others } else { copy others }

  prove every grants: List<Bool> {
    @book.allows(grants, condition)
      == (is_consistent(grants, rules_in(@book)) and logic.meets(grants, wanted))
  }

  prove disturbance(@grants, @grants) == 0
  prove every each in found { @book.allows(each, condition) }
  prove every later in 0..found.size {
    every at in 0..later { found[at] != found[later] }
  }

  prove every later in 0..found.size {
    every at in 0..later {
      disturbance(found[at], @grants) <= disturbance(found[later], @grants)
    }
  }

  proof pigeonhole(ranked, grants => grants, found)

  var listed = List<Ledger>()
  for done, grants in found.first_items(max_listed) {
    invariant listed.size == done and every at in 0..done {
      listed[at].book == @book and listed[at].past == @past and listed[at].grants == found[at]
    }

    listed.push(Ledger { book: @book, grants, past: @past })
  }

  survey = Survey { listed, has_more: found.size > max_listed }
  prove every at in 0..found.size { survey.has(found[at]) == (at < max_listed) }
  prove if survey.has_more {
    @book.allows(found[max_listed], condition) and not survey.has(found[max_listed])
  }

  survey
}
