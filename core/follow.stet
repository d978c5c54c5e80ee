// Follows an Upcast, Downcast, FieldAccess or Call that was worked out at compile time. None of
// them searches the object.

part of runtime

// Given the address of an `upcast.from` part, returns that of its `upcast.to` part.
pub fn Tables.upcast(self, memory: [u8], at: Int, upcast: Upcast) -> Int fails BadAddress {
  claim if upcast.is_for(@layouts) and @table_named(memory, at, upcast.from) is some(table) {
    succeeds and @layouts.classes[table.object].has_copy(upcast.to, result - at + table.offset)
  }

  claim if upcast.is_for(@layouts) and @half_built_named(memory, at, upcast.from) is some(found) {
    succeeds and found.site.has_live(@layouts, upcast.to, result - at + found.offset)
  }

  table = @table_at(memory, at, upcast.from)
  proof if upcast.is_for(@layouts) {
    if @half_built_named(memory, at, upcast.from) is some(found) {
      @an_upcast_is_relocated(found, @finished_table(found.original), upcast)
    } else {
      @an_upcast_finds_its_base(table, upcast)
    }
  }

  at + distance(table, upcast)
}

inline fn distance(table: Table, upcast: Upcast) -> Int {
  slot = upcast.shared_slot else return upcast.offset
  table.shared_offsets[slot] + upcast.offset
}

// Given the address of a `downcast.from` part, returns that of the `downcast.to` part that inherits
// from it. It's a bad address if there's no such part, or in a half-built object, no live one.
pub fn Tables.downcast(self, memory: [u8], at: Int, downcast: Downcast) -> Int fails BadAddress {
  claim never panics
  claim if @table_at(memory, at, downcast.from) fails bad { fails same and same == bad }
  claim if succeeds { result == at - downcast.offset }

  claim if @can_follow(downcast) and @table_named(memory, at, downcast.from) is some(table) {
    succeeds == @layouts.classes[table.object].has_copy(downcast.to, table.offset - downcast.offset)
  }

  claim if @can_follow(downcast)
      and @half_built_named(memory, at, downcast.from) is some(found)
      and @original_of(found) is some(original) {
    succeeds
      == @layouts.classes[original.object].has_copy(downcast.to, original.offset - downcast.offset)
  }

  table = @table_at(memory, at, downcast.from)

  // The live parts are those of a whole object of the step's class, so its table answers for them.
  number = if table.is_half_built() {
    @half_built_table(table.number).original
  } else {
    table.number
  }

  if not @has_heir(@finished_table(number), downcast) { fail :not_a_part(at) }
  at - downcast.offset
}

// Whether a finished object has the heir where a downcast from this table's pointer leads. The
// bytes there could be a field's or another object's, so this asks the object's tables instead.
inline fn Tables.has_heir(self, base: Table, downcast: Downcast) -> Bool {
  proved require @has_finished(base.number) and @finished_table(base.number) == base
  claim if @can_follow(downcast) {
    result == @layouts.classes[base.object].has_copy(downcast.to, base.offset - downcast.offset)
  }

  proof if @can_follow(downcast) { @a_downcast_counts_back_to_its_heir(base, downcast) }
  @finished.get(finished_position(base.number) - downcast.tables_back) is some(heir)
    and heir.object == base.object
    and heir.offset == base.offset - downcast.offset
    and @is_listed(heir, downcast.to)
}

// Given the address of a part, returns that of one of its fields.
pub fn Tables.field(self, memory: [u8], at: Int, access: FieldAccess) -> Int fails BadAddress {
  @upcast(memory, at, access.upcast) + access.offset
}

// The method that a call runs, and the address to pass it, which is a part of that method's class.
pub data Target { method: MethodId, at: Int }

// Given the address of a part, finds what a call on it runs.
pub fn Tables.dispatch(self, memory: [u8], at: Int, call: Call) -> Target fails BadAddress {
  table = @table_at(memory, at, call.upcast.from)
  base = at + distance(table, call.upcast)
  base_table = if base == at { table } else { @table_at(memory, base, call.upcast.to) }
  slot = base_table.slots[call.slot]
  Target { method: slot.method, at: base + slot.adjustment }
}
