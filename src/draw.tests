// Draws moves that often make paradoxes, since their wishes are mostly about each other.
import random { Rng }
import ./model { Desire, Fact, Item, Move, Plan, Pointer, Position, Proviso, Request, Where, Whom }

pub fn draw_move(edit rng: Rng) -> Move {
  match rng.below(14) {
    0 | 1 => :withdraw(rng.below(4))
    2 => :yes
    3 => :no
    4 => :never_mind
    5 => :withdraw_this(
      Pointer.all[rng.below(Pointer.all.size)],
      if rng.chance(0.5) { some(rng.below(4)) } else { none },
    )
    6 => :withdraw_by_place(Position.all[rng.below(Position.all.size)])
    else => :wish(Plan { desire: draw_desire(edit rng), proviso: draw_proviso(edit rng) })
  }
}

// These leave many outcomes open, and often ask about them.
pub fn draw_choosy_move(edit rng: Rng) -> Move {
  match rng.below(10) {
    0 => draw_move(edit rng)
    1..=4 => {
      fact: Fact = if rng.chance(0.6) { :all_are(:itself, true) } else { draw_fact(edit rng) }
      :wish(Plan { desire: :items([draw_item(edit rng)]), proviso: :single(:plain_if, fact) })
    }
    else => :request(draw_request(edit rng))
  }
}

// These often withdraw a wish that could go either way, and then restore it.
pub fn draw_fickle_move(edit rng: Rng) -> Move {
  match rng.below(10) {
    0 | 1 => :withdraw(rng.below(3))
    2..=4 => :restore(rng.below(4))
    5 | 6 => draw_move(edit rng)
    else => draw_choosy_move(edit rng)
  }
}

fn draw_request(edit rng: Rng) -> Request {
  match rng.below(6) {
    0 => :outcomes(none)
    1 => :outcomes(draw_where(edit rng))
    2 | 3 => :choose(rng.below(rng.between(2, 9)))
    else => :choose_where(draw_where(edit rng))
  }
}

fn draw_where(edit rng: Rng) -> Where {
  match rng.below(4) {
    0 => :both(draw_fact(edit rng), draw_fact(edit rng))
    1 => :either(draw_fact(edit rng), draw_fact(edit rng))
    else => :only(draw_fact(edit rng))
  }
}

fn draw_desire(edit rng: Rng) -> Desire {
  match rng.below(10) {
    0..=2 => :items(List.filled_by(rng.between(1, 2), _ => draw_item(edit rng)))
    3 => :no_items(List.filled_by(rng.between(1, 2), _ => draw_item(edit rng)), :banish)
    4 | 5 => :grant(draw_whom(edit rng))
    else => :cancel(draw_whom(edit rng))
  }
}

fn draw_proviso(edit rng: Rng) -> Proviso? {
  match rng.below(8) {
    0 => :single(:plain_if, draw_fact(edit rng))
    1 => :single(:unless, draw_fact(edit rng))
    2 => :both(draw_fact(edit rng), draw_fact(edit rng))
    3 => :either(draw_fact(edit rng), draw_fact(edit rng))
    else => none
  }
}

fn draw_fact(edit rng: Rng) -> Fact {
  wanted = rng.chance(0.5)
  match rng.below(3) {
    0 => :all_are(draw_whom(edit rng), wanted)
    1 => :one_is(draw_whom(edit rng), wanted)
    else => :there_is(draw_item(edit rng), wanted)
  }
}

fn draw_whom(edit rng: Rng) -> Whom {
  words: [Whom] = [:itself, :next, :next, :earlier, :later, :others, :whole]
  if rng.chance(0.5) { :one(rng.below(4)) } else { words[rng.below(words.size)] }
}

fn draw_item(edit rng: Rng) -> Item { Item.all[rng.below(Item.all.size)] }
