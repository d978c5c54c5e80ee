// Why a downcast finds its heir's table by counting back from its base's.

part of runtime

// A body has the same pointers in any object, so its tables are in the same order there. `first` is
// the position of its first table among the object's, and `n` that of a table among its class's.
proof fn Tables.a_body_keeps_its_tables(self, class: ClassId, at: Int, first: Int, n: Int) {
  require @layouts.has_part(class, at)
  decreases n

  spec part = @layouts.classes[class].parts[at]
  spec (outer, inner) = (@of(class), @of(part.class))

  require 0 <= first < outer.size and outer[first].offset == part.offset
  require 0 <= n < inner.size and inner[n].offset < @layouts.classes[part.class].body.size

  claim first + n < outer.size and outer[first + n].offset == part.offset + inner[n].offset

  @a_class_has_its_tables(class)
  @a_class_has_its_tables(part.class)
  if n > 0 { @a_body_keeps_its_tables(class, at, first, n - 1) }
  @a_body_keeps_its_pointers(class, at, inner[n].offset)
  if first + n < outer.size {
    @a_body_keeps_its_pointers(class, at, outer[first + n].offset - part.offset)
  }
}

spec fn Tables.has_pointer_at(self, class: ClassId, offset: Int) -> Bool {
  @layouts.has(class) and any table in @of(class) { table.offset == offset }
}

proof fn Tables.a_body_keeps_its_pointers(self, class: ClassId, at: Int, offset: Int) {
  require @layouts.has_part(class, at)

  spec part = @layouts.classes[class].parts[at]
  spec owner = @layouts.classes[part.class]

  claim if 0 <= offset < owner.body.size {
    @has_pointer_at(class, part.offset + offset) == @has_pointer_at(part.class, offset)
  }

  @pointers_are_where_parts_begin(class, part.offset + offset)
  @layouts.part_has_its_body(class, at)
  if 0 <= offset < owner.body.size {
    if owner.parts.find_where(inner => inner.offset == offset) is some(n) {
      @layouts.part_follows(class, at, at + n)
    }

    parts = @layouts.classes[class].parts
    if parts.find_where(other => other.offset == part.offset + offset) is some(n) {
      @layouts.pointer_follows(class, min(at, n), max(at, n))
      @layouts.part_follows(class, at, max(at, n))
    }
  }
}

proof fn Tables.pointers_are_where_parts_begin(self, class: ClassId, offset: Int) {
  require @layouts.has(class)

  spec object = @layouts.classes[class]
  claim @has_pointer_at(class, offset) == object.parts.any(part => part.offset == offset)

  @a_class_has_its_tables(class)
}

// The table at `n` in `finished` belongs to one of the first `count` classes.
proof fn Tables.a_table_is_among_its_objects(self, n: Int, count: Int) {
  require 0 <= count <= @layouts.classes.size and 0 <= n < @starts[count]
  decreases count

  claim n < @finished.size
    and @layouts.has(@finished[n].object)
    and @of(@finished[n].object).has(@finished[n])

  if n < @starts[count - 1] { @a_table_is_among_its_objects(n, count - 1) }
}

internal proof fn Tables.a_downcast_is_from_the_body(self, downcast: Downcast) {
  require @can_follow(downcast)

  spec heir = @layouts.classes[downcast.to]
  claim downcast.offset < heir.body.size

  if heir.parts.find_where(part => part.offset == downcast.offset and part.shared_base is none)
      is some(base) {
    @layouts.part_has_its_body(downcast.to, base)
    @layouts.pointer_follows(downcast.to, base, base)
  }
}

// Whatever the bytes hold, the heir that a downcast accepts is wholly inside the buffer. If its
// object is half-built, it's live.
internal proof fn Tables.a_downcast_finds_an_heir(self, memory: [u8], at: Int, downcast: Downcast) {
  require @can_follow(downcast)

  claim if @downcast(memory, at, downcast) returns there {
    0 <= there <= memory.size - @layouts.classes[downcast.to].body.size
      and if @half_built_named(memory, at, downcast.from) is some(found) {
        found.site.has_live(@layouts, downcast.to, there - at + found.offset)
      }
  }

  if @table_named(memory, at, downcast.from) is some(table) {
    @a_copy_is_in_its_object(table.object, downcast.to, table.offset - downcast.offset)
  }

  if @half_built_named(memory, at, downcast.from) is some(found)
      and @original_of(found) is some(original) {
    offset = original.offset - downcast.offset
    if @layouts.classes[original.object].has_copy(downcast.to, offset) {
      @a_downcast_is_relocated(found.site, downcast, offset)
      found.site.has_its_copy(@layouts, downcast.to, offset)
      @a_copy_is_in_its_object(found.site.whole, downcast.to, found.offset - downcast.offset)
    }
  }
}

proof fn Tables.a_copy_is_in_its_object(self, object: ClassId, class: ClassId, offset: Int) {
  require @layouts.has(object) and @layouts.has(class)

  spec layout = @layouts.classes[object]
  claim if layout.has_copy(class, offset) {
    0 <= offset <= layout.size - @layouts.classes[class].body.size
  }

  if layout.parts.find_where(part => part.class == class and part.offset == offset) is some(at) {
    @layouts.part_has_its_body(object, at)
  }
}

// An heir at `offset` in the site's class is as far from its base in the site's object.
internal proof fn Tables.a_downcast_is_relocated(
  self,
  site: Site,
  downcast: Downcast,
  offset: Int,
) {
  require @can_follow(downcast) and site.is_in(@layouts)

  spec class = site.class(@layouts)

  require @layouts.classes[class].has_copy(downcast.to, offset)

  claim site.real_offset(@layouts, offset + downcast.offset)
    == site.real_offset(@layouts, offset) + downcast.offset

  parts = @layouts.classes[class].parts
  bases = @layouts.classes[downcast.to].parts
  if parts.find_where(part => part.class == downcast.to and part.offset == offset) is some(at)
      and bases.find_where(part => part.offset == downcast.offset and part.shared_base is none)
        is some(base) {
    @layouts.part_has_its_body(class, at)
    @layouts.part_follows(class, at, at + base)
    site.has_its_base(@layouts, at)
    site.has_its_base(@layouts, at + base)
  }
}

proof fn Tables.a_downcast_counts_back_to_its_heir(self, base: Table, downcast: Downcast) {
  require @can_follow(downcast)
    and @has_finished(base.number)
    and @finished_table(base.number) == base

  spec object = @layouts.classes[base.object]
  spec offset = base.offset - downcast.offset

  claim if object.has_copy(downcast.to, offset) {
    @finished.get(finished_position(base.number) - downcast.tables_back) is some(heir)
      and heir.object == base.object
      and heir.offset == offset
      and heir.classes.get(@layouts.classes[downcast.to].depth) == downcast.to
  }

  tables = @of(base.object)
  @a_table_is_among_its_objects(finished_position(base.number), @layouts.classes.size)
  @a_downcast_is_from_the_body(downcast)
  unfold are_tables_of(tables, object, @layouts)
  if object.parts.find_where(part => part.class == downcast.to and part.offset == offset)
        is some(at)
      and tables.find_where(table => table.serves(object.parts[at], @layouts)) is some(first) {
    @a_body_keeps_its_tables(base.object, at, first, downcast.tables_back)
  }
}

internal proof fn Tables.a_downcast_stays_valid(self, earlier: Tables, downcast: Downcast) {
  require @extends(earlier) and earlier.can_follow(downcast)
  claim @can_follow(downcast)
}
