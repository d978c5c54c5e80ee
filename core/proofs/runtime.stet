// Why the tables stay sound, and what follows from that.

part of runtime

proof fn Tables.finished_stay_sound(self, new: Layout) {
  require @layouts.can_add(new)

  spec grown = @layouts.with_class(new)

  claim every table in @finished { table.is_sound(grown) } by {
    a_table_stays_sound(table, @layouts, grown)
  }

  claim every n, object in @layouts.classes {
    are_tables_of(@finished[@starts[n]..@starts[n + 1]], object, grown)
  } by {
    tables_stay_right(@finished[@starts[n]..@starts[n + 1]], object, @layouts, grown)
  }
}

proof fn a_table_stays_sound(table: Table, layouts: Layouts, grown: Layouts) {
  require grown.extends(layouts) and table.is_sound(layouts)
  claim table.is_sound(grown)
}

proof fn tables_stay_right(tables: [Table], object: Layout, layouts: Layouts, grown: Layouts) {
  require grown.extends(layouts) and are_tables_of(tables, object, layouts)
  claim are_tables_of(tables, object, grown)
}

// What's true of `of(class)`. For the pointers of a layout's parts, with no tables in question, use
// `parts_have_room_for_pointers`.
internal proof fn Tables.a_class_has_its_tables(self, class: ClassId) {
  require @layouts.has(class)

  spec object = @layouts.classes[class]
  spec pointer_size = @layouts.options.pointer_size

  claim @of(class).size > 0 and are_in_order(@of(class), pointer_size)
  claim every n, table in @of(class) {
    table.object == class
      and table.number == first_finished + @starts[Int(class)] + n
      and table.is_sound(@layouts)
      and object.parts.any(part => part.offset == table.offset)
      and 0 <= table.offset <= object.size - pointer_size
  }

  @layouts.parts_have_room_for_pointers(class)
  unfold are_tables_of(@of(class), object, @layouts)
  prove every table in @of(class) {
    table.classes.size > 0 and table.suits(table.classes[0], object, @layouts)
  }
}

// An upcast that leads to a base in its own class's layout leads to it in any object.
internal proof fn Tables.an_upcast_works_anywhere(
  self,
  table: Table,
  upcast: Upcast,
  at: Int,
  base: Int,
) {
  require table.is_sound(@layouts)
    and table.classes.has(upcast.from)
    and @layouts.has_part(table.object, at)

  spec object = @layouts.classes[table.object]
  spec owner = @layouts.classes[upcast.from]

  require object.parts[at].class == upcast.from and object.parts[at].offset == table.offset
  require upcast.leads_to(owner, base)

  claim position_of_base(@layouts, table.object, at, base) is some(found)
    and object.parts.get(found) is some(part)
    and part.class == upcast.to
    and exact_distance(table, upcast) == part.offset - table.offset
    and if upcast.shared_slot is none {
      upcast.offset < owner.body.size
    } else {
      part.shared_base is some(shared) and shared < upcast.from
    }

  prove table.suits(upcast.from, object, @layouts)
  if owner.parts[base].shared_base is some(shared) {
    @layouts.part_is_in_its_shared_base(upcast.from, base)
    @layouts.part_has_its_body(upcast.from, owner.shared_bases[shared].part)
    start = object.shared_bases[shared].part
    @layouts.part_follows(table.object, start, start + base - owner.shared_bases[shared].part)
  } else {
    @layouts.part_has_its_body(table.object, at)
    @layouts.part_follows(table.object, at, at + base)
    @layouts.part_has_its_body(upcast.from, base)
    @layouts.pointer_follows(upcast.from, base, base)
  }
}

internal proof fn Tables.an_upcast_finds_its_base(self, table: Table, upcast: Upcast) {
  require table.is_sound(@layouts) and table.classes.has(upcast.from) and upcast.is_for(@layouts)

  spec object = @layouts.classes[table.object]

  claim exact_distance(table, upcast) is some(distance)
    and object.has_copy(upcast.to, table.offset + distance)

  owner = @layouts.classes[upcast.from]
  prove table.suits(upcast.from, object, @layouts)
  if object.parts.find_where(part => part.class == upcast.from and part.offset == table.offset)
        is some(at)
      and range_list(0, owner.parts.size).find_where(n => upcast.leads_to(owner, n)) is some(base) {
    @an_upcast_works_anywhere(table, upcast, at, base)
  }
}

internal proof fn Tables.a_part_has_its_table(
  self,
  memory: [u8],
  start: Int,
  class: ClassId,
  at: Int,
) {
  require @holds(memory, start, class) and @layouts.has_part(class, at)

  spec object = @layouts.classes[class]
  spec part = object.parts[at]

  claim @table_named(memory, start + part.offset, part.class) is some(table)
    and table.object == class
    and table.offset == part.offset
    and @of(class).has(table)

  @layouts.address_is_aligned(class, at, start)
  unfold are_tables_of(@of(class), object, @layouts)
  if @of(class).find_where(table => table.serves(part, @layouts)) is some(n) {
    table = @of(class)[n]
    prove @finished_table(table.number) == table and table.object_size == object.size
    a_pointer_reads_back(memory, start + part.offset, table.number, @layouts.options.pointer_size)
  }
}

proof fn a_pointer_reads_back(memory: [u8], at: Int, number: u32, pointer_size: PointerSize) {
  require points_to(memory, at, number, pointer_size)
  claim if pointer_size == 8 { memory.le64(at) == u64(number) } else { memory.le32(at) == number }
}

// The cast to the part at `at`, from a base of it that's at `base`.
internal proof fn Tables.the_way_back(
  self,
  memory: [u8],
  start: Int,
  class: ClassId,
  at: Int,
  base: Int,
  is_shared: Bool,
) {
  require @holds(memory, start, class)
    and @layouts.has_part(class, at)
    and @layouts.has_part(class, base)

  spec object = @layouts.classes[class]
  spec heir = object.parts[at]
  spec part = object.parts[base]
  spec twins = object.parts_of(heir.class)
  spec size = @layouts.classes[heir.class].body.size

  require part.class <= heir.class
    and if is_shared {
      part.shared_base is some(shared) and shared < heir.class
    } else {
      0 <= part.offset - heir.offset < size
    }

  claim if @cast(memory, start + part.offset, part.class, heir.class) returns back {
    back == start + heir.offset and (not is_shared or twins.size == 1)
  }

  claim if @cast(memory, start + part.offset, part.class, heir.class) fails _ {
    is_shared and twins.size > 1
  }

  @a_part_has_its_table(memory, start, class, base)
  @layouts.a_class_has_one_of_itself(part.class)
  prove twins.has(at)
  if is_shared and part.shared_base is some(shared) {
    @layouts.part_is_in_its_shared_base(class, base)
    @layouts.a_class_has_one_of_itself(shared)
    prove part.class < heir.class
  }

  // Only the heir can have the base in its body, and not if that base is shared.
  prove every n, twin in object.parts {
    if twin.class == heir.class and 0 <= part.offset - twin.offset < size {
      n == at and not is_shared
    }
  } by {
    @layouts.a_body_has_only_bases(class, n, base)
    if is_shared {
      @layouts.part_is_in_its_shared_base(class, n)
    } else {
      if twin.offset <= heir.offset {
        @layouts.a_body_has_only_bases(class, n, at)
      } else {
        @layouts.a_body_has_only_bases(class, at, n)
      }
    }
  }
}
