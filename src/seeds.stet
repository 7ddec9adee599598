// Each use of chance has its own stream of the seed, so that a strategy which draws more numbers
// can't change the maps or the faults that it meets. Streams from 0 up are the computers' own.
import random

pub table Purpose | stream: Int {
  network         | -1
  render_times    | -2
  crashes         | -3
  splits          | -4
}

pub fn generator(seed: Int, purpose: Purpose) -> random.Rng { random.stream(seed, purpose.stream) }
