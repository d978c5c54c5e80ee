// The general cast, which searches the object's layout for the part that's wanted.

part of runtime

// Casts up, down or across. Given the address of a `from` part, returns that of the `to` part of
// the same object, or none if it has no such part.
//
// If the object has several, the answer is the one that this part inherits from, or the one that
// inherits from this part. If that doesn't single one out, the cast is refused. In a half-built
// object, only the live parts count.
pub fn Tables.cast(self, memory: [u8], at: Int, from: ClassId, to: ClassId) -> Int?
    fails BadAddress | Refusal {
  claim never panics
  claim if succeeds and @table_named(memory, at, from) is some(table) {
    object = @layouts.classes[table.object]
    match result {
      none => object.parts_of(to).is_empty()
      some(found) => object.has_copy(to, found - at + table.offset)
    }
  }

  claim if @table_named(memory, at, from) is some(table) {
    if from == to {
      succeeds and result == at
    } else if @layouts.classes[table.object].parts_of(to).size <= 1 {
      succeeds
    } else if @layouts.classes[from].parts_of(to).is_empty() {
      if succeeds {
        result is some(found) and 0 <= at - found < @layouts.classes[to].body.size
      } else {
        fails Refusal(refusal) and @has_no_heir(table, to, refusal)
      }
    } else {
      owner = @layouts.classes[from]
      if owner.parts_of(to).size == 1 {
        succeeds
      } else {
        fails Refusal(refusal) and @layouts.names_copies(refusal, owner, to)
      }
    }
  }

  // A cast to a base gives this part's own copy of it, as an upcast does.
  claim if @table_named(memory, at, from) is some(table)
      and lookup.upcast(@layouts, from, to) returns upcast {
    succeeds and result is some(found) and exact_distance(table, upcast) == found - at
  }

  claim if @half_built_named(memory, at, from) is some(found)
      and lookup.upcast(@layouts, from, to) returns upcast {
    succeeds and result is some(there) and exact_distance(found.table, upcast) == there - at
  }

  // A half-built object has only its live parts.
  claim if @half_built_named(memory, at, from) is some(found)
      and @original_of(found) is some(original) {
    if succeeds {
      match result {
        none => @layouts.classes[original.object].parts_of(to).is_empty()
        some(there) => found.site.has_live(@layouts, to, there - at + found.offset)
      }
    }
  }

  table = @table_at(memory, at, from)
  if table.is_half_built() {
    return @cast_among_live_parts(@half_built_table(table.number), at, from, to)
  }

  at - table.offset + try @offset_of_cast(table, from, to)
}

// The answer is the one that a whole object of the step's class gives, at its real address.
fn Tables.cast_among_live_parts(
  self,
  found: HalfBuilt,
  at: Int,
  from: ClassId,
  to: ClassId,
) -> Int? {
  proved require @half_built.has(found) and found.table.classes.has(from)
  claim if lookup.upcast(@layouts, from, to) returns upcast {
    succeeds and result is some(there) and exact_distance(found.table, upcast) == there - at
  }

  original = @finished_table(found.original)
  prove found.is_made_from(original, @layouts)
  proof if lookup.upcast(@layouts, from, to) returns upcast {
    @an_upcast_is_relocated(found, original, upcast)
  }

  offset = try @offset_of_cast(original, from, to)
  proof found.site.has_its_copy(@layouts, to, offset)
  at - found.offset + found.site.relocate(@layouts, offset)
}

// Where a cast leads, from the start of a finished object.
inline fn Tables.offset_of_cast(self, table: Table, from: ClassId, to: ClassId) -> Int? {
  proved require table.is_sound(@layouts) and table.classes.has(from)
  claim if succeeds and result is some(offset) {
    @layouts.classes[table.object].has_copy(to, offset)
  }

  claim if lookup.upcast(@layouts, from, to) returns upcast {
    succeeds and result is some(offset) and exact_distance(table, upcast) == offset - table.offset
  }

  prove table.suits(from, @layouts.classes[table.object], @layouts)
  proof if lookup.upcast(@layouts, from, to) returns upcast {
    @an_upcast_finds_its_base(table, upcast)
  }

  object = @layouts.classes[table.object]
  match object.copies(to) {
    [] => none
    [only] => object.parts[only.part].offset
    copies => table.offset + @distance_to_copy(table, from, to, copies)
  }
}

fn Tables.distance_to_copy(self, table: Table, from: ClassId, to: ClassId, copies: [Entry]) -> Int {
  proved require table.is_sound(@layouts) and table.classes.has(from)

  spec object = @layouts.classes[table.object]

  proved require copies.map(entry => Int(entry.part)) == object.parts_of(to)
  claim if succeeds { object.has_copy(to, table.offset + result) }
  claim if from == to { succeeds and result == 0 }
  claim if @layouts.classes[from].parts_of(to).size == 1 { succeeds }
  claim if lookup.upcast(@layouts, from, to) returns upcast {
    succeeds and exact_distance(table, upcast) == result
  }

  claim if @layouts.classes[from].parts_of(to).size > 1 {
    fails refusal and @layouts.names_copies(refusal, @layouts.classes[from], to)
  }

  claim if @layouts.classes[from].parts_of(to).is_empty() {
    if succeeds {
      0 <= -result < @layouts.classes[to].body.size
    } else {
      fails refusal and @has_no_heir(table, to, refusal)
    }
  }

  proof @layouts.a_class_has_one_of_itself(from)
  if not @layouts.classes[from].copies(to).is_empty() {
    upcast = lookup.upcast(@layouts, from, to)
    proof @an_upcast_finds_its_base(table, upcast)
    return distance(table, upcast)
  }

  // Copies never overlap, so only the last one that starts by here can have this part in its body.
  // If the part is in a shared base instead, every copy inherits from it, or none does.
  parts = @layouts.classes[table.object].parts
  prove every n, entry in copies {
    entry.part == object.parts_of(to)[n] and parts[entry.part].class == to
  }

  proof @layouts.parts_are_in_order(table.object)
  started = copies.partition_point(entry => parts[entry.part].offset <= table.offset)
  if copies[..started].last() is some(entry) {
    offset_in_body = table.offset - parts[entry.part].offset
    if offset_in_body < @layouts.classes[to].body.size { return -offset_in_body }
  }

  fail lookup.ambiguous_cast(@layouts, table.object, to)
}
