// What a region's codes mean, and why its ranks follow the game's moves.
part of ranking

// How many stones a stack has, by its digit.
spec fn height_of(digit: Int) -> Int {
  claim result >= 0

  if digit <= 0 { 0 } else { 1 + height_of((digit - 1) / 2) }
}

proof fn height_is_a_logarithm(digit: Int, height: Int) {
  require digit >= 0, 0 <= height <= 9
  claim (height_of(digit) <= height) == (digit + 1 < 2 << height)

  if digit > 0 and height > 0 { height_is_a_logarithm((digit - 1) / 2, height - 1) }
}

spec fn stones_of(code: Int, radix: Int) -> Int {
  require radix >= 2
  decreases code
  claim result >= 0

  if code <= 0 { 0 } else { stones_of(code / radix, radix) + height_of(code % radix) }
}

spec fn digit_of(code: Int, radix: Int, place: Int) -> Int {
  require radix >= 2, code >= 0
  decreases place
  claim 0 <= result < radix

  if place <= 0 { code % radix } else { digit_of(code / radix, radix, place - 1) }
}

proof fn stones_fit_their_stacks(code: Int, radix: Int, stacks: Int, height: Int) {
  require 1 <= height <= 9, radix == (2 << height) - 1, radix >= 3
  require stacks >= 0, 0 <= code < radix.power(stacks)
  decreases stacks
  claim stones_of(code, radix) <= stacks * height
  claim if every place in 0..stacks { height_of(digit_of(code, radix, place)) >= height } {
    stones_of(code, radix) == stacks * height
  }

  if stacks == 0 { return }
  height_is_a_logarithm(code % radix, height)
  stones_fit_their_stacks(code / radix, radix, stacks - 1, height)
  prove digit_of(code, radix, 0) == code % radix
  prove every place in 0..stacks - 1 {
    digit_of(code / radix, radix, place) == digit_of(code, radix, place + 1)
  }
}
