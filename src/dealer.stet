// Makes the ride's random choices, and doesn't repeat itself until it has to.
import random
import ./ladder { Ladder, Slots }
import ./outline { Lexicon }

pub type Dealer { pub rng: random.Rng, dealt: Set<Text> }

pub fn Dealer.new(seed: Int) -> Dealer { Dealer { rng: random.new(seed), dealt: Set() } }

// Picks an item whose key hasn't come up yet. Once they all have, they're all fresh again.
pub fn Dealer.deal<T: Copy>(edit self, items: [T], key: fn(T) -> Text) -> T {
  require items.size > 0

  keys = items.map(item => key(item))
  if keys.all(each => @dealt.has(each)) { @dealt.retain(each => not keys.has(each)) }

  var fresh = List<Int>()
  for at, each in keys {
    if not @dealt.has(each) { fresh.push(at) }
  }

  chosen = fresh[@rng.below(fresh.size)]
  @dealt.add(keys[chosen])
  items[chosen]
}

pub fn Dealer.ladder(edit self, ladders: [Ladder]) -> Ladder {
  @deal(ladders, each => each.first_rung())
}

// Chooses a phrase for each of the lexicon's slots.
pub fn Dealer.fill(edit self, edit slots: Slots, lexicon: Lexicon) {
  for name, phrases in lexicon { slots[name] = @deal(phrases, phrase => "{name} {phrase}") }
}

test "everything is dealt once before anything is dealt twice" (seed: Int) {
  var dealer = Dealer.new(seed)
  for _ in 0..3 {
    hand = List.filled_by(4, _ => dealer.deal([1, 2, 3, 4], card => "{card}"))
    expect hand.sorted() == [1, 2, 3, 4]
  }
}
