// Why three Walsh-Hadamard transforms give a convolution, and why their numbers fit in an Int.

part of convolution

spec fn lower(numbers: [Int]) -> [Int] { numbers[..numbers.size / 2] }
spec fn upper(numbers: [Int]) -> [Int] { numbers[numbers.size / 2..] }

spec fn plus(a: [Int], b: [Int]) -> [Int] {
  opaque

  claim result.size == a.size
  claim if a.size == b.size {
    every at in 0..a.size { result[at] == a[at] + b[at] }
  }

  range_list(0, a.size).map(at => a[at] + (b.get(at) else 0))
}

spec fn minus(a: [Int], b: [Int]) -> [Int] {
  opaque

  claim result.size == a.size
  claim if a.size == b.size {
    every at in 0..a.size { result[at] == a[at] - b[at] }
  }

  range_list(0, a.size).map(at => a[at] - (b.get(at) else 0))
}

spec fn times(a: [Int], b: [Int]) -> [Int] {
  opaque

  claim result.size == a.size
  claim if a.size == b.size { is_product(result, a, b) }

  range_list(0, a.size).map(at => a[at] * (b.get(at) else 0))
}

spec fn is_product(product: [Int], a: [Int], b: [Int]) -> Bool {
  product.size == a.size
    and b.size == a.size
    and every at in 0..a.size { product[at] == a[at] * b[at] }
}

spec fn walsh(numbers: [Int], depth: Int) -> [Int] {
  claim result.size == numbers.size

  if depth <= 0 or numbers.size % 2 != 0 { return numbers }
  low = walsh(lower(numbers), depth - 1)
  high = walsh(upper(numbers), depth - 1)
  plus(low, high) + minus(low, high)
}

proof fn walsh_item(numbers: [Int], depth: Int, at: Int) {
  spec low = walsh(lower(numbers), depth - 1)
  spec high = walsh(upper(numbers), depth - 1)

  require depth > 0, numbers.size == span(depth), 0 <= at < span(depth - 1)

  claim walsh(numbers, depth)[at] == low[at] + high[at]
  claim walsh(numbers, depth)[span(depth - 1) + at] == low[at] - high[at]
}

// The sum of a[p] * b[x ^ p] over every p.
spec fn convolved(a: [Int], b: [Int], depth: Int, x: Int) -> Int {
  if depth <= 0 { return (a.first() else 0) * (b.first() else 0) }
  half = span(depth - 1)
  if x < half {
    convolved(lower(a), lower(b), depth - 1, x) + convolved(upper(a), upper(b), depth - 1, x)
  } else {
    convolved(lower(a), upper(b), depth - 1, x - half)
      + convolved(upper(a), lower(b), depth - 1, x - half)
  }
}

// ## The convolution theorem

// Whether a + b, or else a - b, is twice c + d.
spec fn balances(a: Int, b: Int, is_sum: Bool, c: Int, d: Int) -> Bool {
  (if is_sum { a + b } else { a - b }) == 2 * (c + d)
}

proof fn walsh_is_linear(a: [Int], b: [Int], is_sum: Bool, c: [Int], d: [Int], depth: Int, x: Int) {
  require depth >= 0, a.size == span(depth), b.size == a.size, c.size == a.size, d.size == a.size
  require 0 <= x < a.size, every at in 0..a.size { balances(a[at], b[at], is_sum, c[at], d[at]) }
  decreases depth

  claim balances(
    walsh(a, depth)[x],
    walsh(b, depth)[x],
    is_sum,
    walsh(c, depth)[x],
    walsh(d, depth)[x],
  )

  if depth == 0 { return }

  at = if x < span(depth - 1) { x } else { x - span(depth - 1) }
  walsh_is_linear(lower(a), lower(b), is_sum, lower(c), lower(d), depth - 1, at)
  walsh_is_linear(upper(a), upper(b), is_sum, upper(c), upper(d), depth - 1, at)
  walsh_item(a, depth, at)
  walsh_item(b, depth, at)
  walsh_item(d, depth, at)
}

spec fn spectrum(a: [Int], b: [Int], depth: Int) -> [Int] {
  times(walsh(a, depth), walsh(b, depth))
}

proof fn products_balance(a: Int, b: Int, c: Int, d: Int, low: Int, high: Int) {
  require low == (a + b) * (c + d), high == (a - b) * (c - d)

  claim balances(low, high, true, a * c, b * d) and balances(low, high, false, a * d, b * c)
}

proof fn spectrum_splits(a: [Int], b: [Int], depth: Int, at: Int) {
  spec whole = spectrum(a, b, depth)
  spec below = depth - 1

  require depth > 0, a.size == span(depth), b.size == a.size, 0 <= at < span(below)

  claim balances(
    lower(whole)[at],
    upper(whole)[at],
    true,
    spectrum(lower(a), lower(b), below)[at],
    spectrum(upper(a), upper(b), below)[at],
  )
  claim balances(
    lower(whole)[at],
    upper(whole)[at],
    false,
    spectrum(lower(a), upper(b), below)[at],
    spectrum(upper(a), lower(b), below)[at],
  )

  walsh_item(a, depth, at)
  walsh_item(b, depth, at)
  products_balance(
    walsh(lower(a), below)[at],
    walsh(upper(a), below)[at],
    walsh(lower(b), below)[at],
    walsh(upper(b), below)[at],
    whole[at],
    whole[span(below) + at],
  )
}

proof fn convolves_at(a: [Int], b: [Int], depth: Int, x: Int) {
  require depth >= 0, a.size == span(depth), b.size == a.size, 0 <= x < a.size
  decreases depth

  claim walsh(spectrum(a, b, depth), depth)[x] == span(depth) * convolved(a, b, depth, x)

  if depth == 0 { return }

  below = depth - 1
  is_low = x < span(below)
  at = if is_low { x } else { x - span(below) }
  first = if is_low { lower(b) } else { upper(b) }
  second = if is_low { upper(b) } else { lower(b) }
  whole = spectrum(a, b, depth)
  c = spectrum(lower(a), first, below)
  d = spectrum(upper(a), second, below)
  prove walsh(whole, depth)[x] == 2 * (walsh(c, below)[at] + walsh(d, below)[at]) by {
    prove every i in 0..span(below) {
      balances(lower(whole)[i], upper(whole)[i], is_low, c[i], d[i])
    } by {
      spectrum_splits(a, b, depth, i)
    }

    walsh_is_linear(lower(whole), upper(whole), is_low, c, d, below, at)
  }

  convolves_at(lower(a), first, below, at)
  convolves_at(upper(a), second, below, at)
  prove convolved(a, b, depth, x)
    == convolved(lower(a), first, below, at) + convolved(upper(a), second, below, at)
}

proof fn convolves(product: [Int], a: [Int], b: [Int], depth: Int) {
  require depth >= 0, a.size == span(depth), b.size == a.size
  require is_product(product, walsh(a, depth), walsh(b, depth))

  claim every x in 0..a.size {
    walsh(product, depth)[x] == span(depth) * convolved(a, b, depth, x)
  } by {
    convolves_at(a, b, depth, x)
  }

  prove product == spectrum(a, b, depth)
}

// ## The numbers' sizes

spec fn are_within(numbers: [Int], limit: Int) -> Bool {
  every number in numbers { -limit <= number <= limit }
}

proof fn item_stays_within(numbers: [Int], limit: Int, depth: Int, x: Int) {
  require depth >= 0, numbers.size == span(depth), are_within(numbers, limit), 0 <= x < numbers.size
  decreases depth

  claim -(span(depth) * limit) <= walsh(numbers, depth)[x] <= span(depth) * limit

  if depth == 0 { return }

  at = if x < span(depth - 1) { x } else { x - span(depth - 1) }
  item_stays_within(lower(numbers), limit, depth - 1, at)
  item_stays_within(upper(numbers), limit, depth - 1, at)
}

proof fn stays_within(numbers: [Int], limit: Int, depth: Int) {
  require 0 <= depth <= 16, numbers.size == span(depth), limit > 0, are_within(numbers, limit)

  claim are_within(walsh(numbers, depth), 65_536 * limit)

  prove every x in 0..numbers.size {
    -65_536 * limit <= walsh(numbers, depth)[x] <= 65_536 * limit
  } by {
    item_stays_within(numbers, limit, depth, x)
  }
}

// If the answer fits, so does each step on the way.
proof fn halves_fit(numbers: [Int], depth: Int) {
  spec low = walsh(lower(numbers), depth - 1)
  spec high = walsh(upper(numbers), depth - 1)

  require depth > 0, numbers.size == span(depth), are_within(walsh(numbers, depth), 1 << 48)

  claim are_within(low, 1 << 48) and are_within(high, 1 << 48)

  prove every at in 0..low.size { -(1 << 48) <= low[at] <= 1 << 48 } by {
    walsh_item(numbers, depth, at)
  }

  prove every at in 0..high.size { -(1 << 48) <= high[at] <= 1 << 48 } by {
    walsh_item(numbers, depth, at)
  }
}

proof fn convolved_is_within(a: [Int], b: [Int], depth: Int, x: Int) {
  require are_within(a, 1), are_within(b, 65_535)
  decreases max(depth, 0)

  claim -65_535 * span(depth) <= convolved(a, b, depth, x) <= 65_535 * span(depth)

  if depth <= 0 { return }

  half = span(depth - 1)
  convolved_is_within(lower(a), lower(b), depth - 1, x)
  convolved_is_within(upper(a), upper(b), depth - 1, x)
  convolved_is_within(lower(a), upper(b), depth - 1, x - half)
  convolved_is_within(upper(a), lower(b), depth - 1, x - half)
}

proof fn convolution_fits(a: [Int], b: [Int], depth: Int) {
  require are_within(a, 1), are_within(b, 65_535), span(depth) <= 65_536

  claim every x in 0..a.size {
    -(1 << 48) <= span(depth) * convolved(a, b, depth, x) <= 1 << 48
  } by {
    convolved_is_within(a, b, depth, x)
  }
}

// ## Convolving with ones and zeros

// A 1 at each known index, and a 0 at the others.
spec fn marks(known: [u16], size: Int) -> [Int] {
  require size >= 0

  claim result.size == size and are_within(result, 1)
  claim every at in 0..size {
    result[at] == 0 or any p in known { p == at }
  }

  p = known.last() else return range_list(0, size).map(_ => 0)
  earlier = marks(known[..known.size - 1], size)
  if p < size { earlier.with_item_at(p, 1) } else { earlier }
}

proof fn zeros_select_nothing(a: [Int], b: [Int], depth: Int, x: Int) {
  require depth >= 0, are_within(a, 0)
  decreases depth

  claim convolved(a, b, depth, x) == 0

  if depth == 0 { return }

  half = span(depth - 1)
  zeros_select_nothing(lower(a), lower(b), depth - 1, x)
  zeros_select_nothing(upper(a), upper(b), depth - 1, x)
  zeros_select_nothing(lower(a), upper(b), depth - 1, x - half)
  zeros_select_nothing(upper(a), lower(b), depth - 1, x - half)
}

proof fn a_mark_selects_one(before: [Int], after: [Int], b: [Int], depth: Int, p: u16, x: u16) {
  require depth >= 0, before.size == span(depth), b.size == before.size
  require before[offset(p, depth)] == 0, after == before.with_item_at(offset(p, depth), 1)
  decreases depth

  claim convolved(after, b, depth, offset(x, depth))
    == convolved(before, b, depth, offset(x, depth)) + b[offset(x ^ p, depth)]

  if depth == 0 { return }

  below = depth - 1
  p_is_high = block_of(p, below) & 1 == 1
  x_is_high = block_of(x, below) & 1 == 1
  prove (block_of(x ^ p, below) & 1 == 1) == (p_is_high != x_is_high) by { blocks_add(x, p, below) }
  selected = if p_is_high == x_is_high { lower(b) } else { upper(b) }
  prove b[offset(x ^ p, depth)] == selected[offset(x ^ p, below)]
  if p_is_high {
    a_mark_selects_one(upper(before), upper(after), selected, below, p, x)
  } else {
    a_mark_selects_one(lower(before), lower(after), selected, below, p, x)
  }
}

proof fn marks_select(known: [u16], numbers: [u16], b: [Int], depth: Int, x: u16) {
  require depth >= 0, numbers.size == span(depth), b == numbers.map(number => Int(number))
  require x < b.size, are_distinct(known), every p in known { p < b.size }
  decreases known.size

  claim convolved(marks(known, b.size), b, depth, x) == sum_over(known, numbers, x)

  if known.last() is some(p) {
    earlier = known[..known.size - 1]
    marks_select(earlier, numbers, b, depth, x)
    sum_stays_in_block(x, p, depth)
    in_first_block(x, depth)
    a_mark_selects_one(marks(earlier, b.size), marks(known, b.size), b, depth, p, x)
  } else {
    zeros_select_nothing(marks(known, b.size), b, depth, x)
  }
}
