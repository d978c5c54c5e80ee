// Hands out the bytes of one object, from front to back. Every offset in a layout starts here.

// The bytes that have been handed out so far, and the strictest alignment among them.
internal type Space { limit: Size, pub readonly used: Size = 0, pub readonly align: Size = 1 }
  where align > 0

internal fn Space.new(limit: Size) -> Space { Space { limit } }

// Returns the first aligned offset after everything that was reserved before, or none if the
// object, with its padding, would then be over the limit.
internal fn Space.reserve(edit self, size: Int, align: Int) -> Size? {
  require size >= 0, align > 0

  spec padded_end = aligned(aligned(old @used, align) + size, max(old @align, align))

  claim (result is none) == (padded_end > old @limit or align > old @limit)
  claim if result is some(offset) {
    offset % align == 0
      and old @used <= offset < old @used + align
      and @used == offset + size
      and @align == max(old @align, align)
  } else {
    identical(self, old self)
  }

  if size > @limit or align > @limit { return none }
  offset = @used.round_up(align)
  strictest = max(@align, align)
  if (offset + size).round_up(strictest) > @limit { return none }

  @used = offset + size
  @align = strictest
  offset
}

// The object's size, padded so that each object in an array is aligned.
internal fn Space.padded_size(self) -> Int {
  claim result % @align == 0 and @used <= result < @used + @align

  @used.round_up(@align)
}

spec fn aligned(offset: Int, align: Int) -> Int {
  if align > 0 { offset.ceil_div(align) * align } else { offset }
}
