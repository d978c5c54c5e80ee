// What claims about alignment say, and the arithmetic that their proofs need.

internal spec fn is_alignment(align: Int) -> Bool {
  opaque

  claim if result { align > 0 }

  0 < align <= 1 << 62 and align.is_power_of_two()
}

internal spec fn is_aligned(offset: Int, align: Int) -> Bool {
  opaque

  offset >= 0 and align > 0 and offset % align == 0
}

internal proof fn stricter_is_aligned(strict: Int, loose: Int) {
  require is_alignment(strict) and is_alignment(loose) and loose <= strict
  claim is_aligned(strict, loose)
}

// What's aligned within a body is aligned wherever that body is put.
internal proof fn stays_aligned(start: Int, strict: Int, offset: Int, loose: Int) {
  require is_aligned(start, strict) and is_aligned(strict, loose) and is_aligned(offset, loose)
  claim is_aligned(start + offset, loose)
}
