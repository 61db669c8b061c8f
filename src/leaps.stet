// Moves a random generator a long way ahead, so that several cores can each make part of its
// stream.
//
// A step of the generator is linear in the bits of its state. So any number of steps is a matrix of
// bits, and squaring that matrix doubles the number.
import random { Rng }
import ./bit_matrix { each_bit, word_bits }

const state_words = 4
type State = [u64; state_words]

// What each bit of a state turns into.
pub type Leap { images: List<State> }

// Returns the leap over steps * 2^doublings numbers.
pub fn Leap.new(steps: Size, doublings: Size) -> Leap {
  var leap = Leap {
    images: List.filled_by(state_words * word_bits, bit => {
      var state: State = [0; state_words]
      state[bit / word_bits] = u64(1) << (bit % word_bits)
      var rng = generator(state)
      for _ in 0..steps { _ = rng.next() }
      state_of(rng)
    }),
  }

  for _ in 0..doublings {
    leap = Leap { images: leap.images.map(image => leap.moved(image)) }
  }

  leap
}

pub fn Leap.after(self, rng: Rng) -> Rng { generator(@moved(state_of(rng))) }

fn Leap.moved(self, state: State) -> State {
  var sum: State = [0; state_words]
  for place, word in state {
    each_bit(word, bit => {
      for at in 0..state_words { sum[at] ^= @images[place * word_bits + bit][at] }
    })
  }

  sum
}

fn state_of(rng: Rng) -> State {
  (a, b, c, d) = rng.stand_in()
  [a, b, c, d]
}

fn generator(state: State) -> Rng {
  Rng.from_stand_in((state[0], state[1], state[2], state[3])) else panic("a generator's state is 0")
}
