// Remembers which wishes ask for the things that each wish names. To pick a paradox apart, the
// genie writes the rules thousands of times, which is too often to compare every name with every
// thing. Withdrawn wishes are listed too, so only a new wish changes the index.
import ./meaning { asks_for }
import ./thing { Outline, Thing }
import ./wish { Wish }

// A thing that's asked for, with the wish that asks.
type Gift = (Size, Outline)

// Names that a wish banishes or asks after, and the wishes that ask for any of them.
data Mention { names: List<Thing>, givers: List<Size> }

// `mentions` has a list for each wish.
pub type Index { gifts: List<Gift> = [], mentions: List<List<Mention>> = [] }
  claim every own in @mentions {
    every mention in own { lists_givers(mention.givers, mention.names, @gifts) }
  }

spec fn lists_givers(givers: [Size], names: [Thing], gifts: [Gift]) -> Bool {
  every wish: Size {
    givers.has(wish) == any gift in gifts {
      gift.0 == wish and any name in names { gift.1.answers_to(name.key()) }
    }
  }
}

// It has just the things that these wishes ask for.
pub spec fn Index.is_of(self, wishes: [Wish]) -> Bool {
  (every wish in 0..wishes.size { has_gifts_of(@gifts, wishes, wish) })
    and every gift in @gifts { is_gift_of(wishes, gift.0, gift.1) }
}

spec fn has_gifts_of(gifts: [Gift], wishes: [Wish], wish: Size) -> Bool {
  if wish < wishes.size and wishes[wish].ask is :things(things) {
    every thing in things { gifts.has((wish, thing.outline())) }
  }
}

spec fn is_gift_of(wishes: [Wish], wish: Size, outline: Outline) -> Bool {
  wish < wishes.size
    and wishes[wish].ask is :things(things)
    and any thing in things { thing.outline() == outline }
}

pub fn Index.new() -> Index { Index {} }

// The index once the wish is added, as number `at`.
pub fn Index.plus(self, wish: Wish, at: Size) -> Index {
  claim every wishes: List<Wish> {
    if wishes.size == at and @is_of(wishes) { result.is_of(wishes + [wish]) }
  }

  new: List<Gift> = if wish.ask is :things(things) {
    things.map(thing => (at, thing.outline()))
  } else {
    []
  }

  gifts = (copy @gifts) + new
  earlier = @mentions.map(own => own.map(mention => Mention {
    names: mention.names,
    givers: mention.givers + givers_among(new, mention.names),
  }))

  own = wish.mentions().map(names => Mention { names, givers: givers_among(gifts, names) })
  Index { gifts, mentions: earlier + [own] }
}

// The wishes that ask for any of the things. It's quick if the wish `owner` names just those.
pub fn Index.givers_of(self, names: [Thing], owner: Size) -> List<Size> {
  claim every wishes: List<Wish> {
    every wish: Size {
      if @is_of(wishes) {
        result.has(wish) == any kind in names { asks_for(wishes, wish, kind) }
      }
    }
  }

  if @mentions.get(owner) is some(own)
      and own.first_where(each => each.names == names) is some(mention) {
    return mention.givers
  }

  givers_among(@gifts, names)
}

fn givers_among(gifts: [Gift], names: [Thing]) -> List<Size> {
  claim lists_givers(result, names, gifts)

  keys = names.map(name => name.key())
  gifts.filter_map(((wish, outline)) => if keys.any(key => outline.answers_to(key)) {
    some(wish)
  } else {
    none
  })
}
