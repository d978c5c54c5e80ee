// Why the tables stay sound, and what follows from that.

part of runtime

proof fn Tables.all_stay_sound(self, new: Layout) {
  require @layouts.can_add(new)

  spec grown = @layouts.with_class(new)

  claim every table in @all { table.is_sound(grown) } by {
    a_table_stays_sound(table, @layouts, grown)
  }

  claim every n, object in @layouts.classes {
    are_tables_of(@all[@starts[n]..@starts[n + 1]], object, grown)
  } by {
    tables_stay_right(@all[@starts[n]..@starts[n + 1]], object, @layouts, grown)
  }
}

proof fn a_table_stays_sound(table: Table, layouts: Layouts, grown: Layouts) {
  require grown.extends(layouts) and table.is_sound(layouts)
  claim table.is_sound(grown)
}

proof fn tables_stay_right(tables: [Table], object: Layout, layouts: Layouts, grown: Layouts) {
  require grown.extends(layouts) and are_tables_of(tables, object, layouts)
  claim are_tables_of(tables, object, grown)
}

proof fn Tables.pointers_fit(self, class: ClassId) {
  require @layouts.has(class)

  spec object = @layouts.classes[class]
  spec pointer_size = @layouts.options.pointer_size

  claim are_in_order(@of(class), pointer_size)
  claim every table in @of(class) { table.offset + pointer_size <= object.size }

  unfold are_tables_of(@of(class), object, @layouts)
  prove every at, part in object.parts { part.offset + pointer_size <= object.size } by {
    @layouts.part_has_its_body(class, at)
    @layouts.pointer_follows(class, at, at)
  }

  prove every table in @of(class) {
    table.classes.size > 0 and table.suits(table.classes[0], object, @layouts)
  }
}
