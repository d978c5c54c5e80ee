// Lists an object's bytes and tables, for a person who is debugging a compiler.

import ./layout { ClassId, Layout, Layouts }
import ./method { Methods }
import ./runtime { Pointer, Tables }
import ./table { Table }

internal fn describe(tables: Tables, methods: Methods, class: ClassId) -> Text {
  layouts = tables.layouts
  layout = layouts.classes[class]

  // The sort is stable, so a field of no size stays before the table pointer that follows it.
  var rows = List<(Int, Text)>()
  for part in layout.parts {
    owner = layouts.classes[part.class]
    for name, field in owner.fields {
      rows.push(
        (part.offset + field.offset, "{owner.name}.{name}, {field.size.with_noun("byte", "bytes")}")
      )
    }
  }

  for table in tables.of(class) {
    rows.push((table.offset, pointer_row(layouts, layout, table)))
  }

  rows.sort_by(row => row.0)

  var text = "{layout.name}: {layout.size} bytes, aligned to {layout.align}\n"
  for (offset, row) in rows { text += row_at(offset, row) }
  for table in tables.of(class) { text += table_rows(layouts, methods, table) }
  text
}

internal fn describe_steps(tables: Tables, methods: Methods, class: ClassId) -> Text {
  layouts = tables.layouts
  layout = layouts.classes[class]

  var text = ""
  for n, step in tables.steps(class) {
    state = if step.part == 0 { "finished" } else { "half-built" }
    text += "{layout.name}, step {n}: {state} {layouts.classes[step.class].name} at {step.offset}\n"
    pointers = step.pointers.sorted_by(pointer => pointer.offset)
    for pointer in pointers {
      text += row_at(pointer.offset, pointer_row(layouts, layout, table_of(tables, pointer)))
    }

    for pointer in pointers {
      text += table_rows(layouts, methods, table_of(tables, pointer))
    }
  }

  text
}

fn table_of(tables: Tables, pointer: Pointer) -> read Table {
  tables.numbered(pointer.table) else panic("a step's tables are made with it")
}

fn row_at(offset: Int, row: Str) -> Text { "{"{offset}".pad_start(6)}  {row}\n" }

fn pointer_row(layouts: Layouts, layout: Layout, table: Table) -> Text {
  names = table.classes.reversed().map(class => {
    layouts.classes[class].name + if layout.shared_bases.has(class) { " (shared)" } else { "" }
  })

  "pointer to table {label(table)}, for {names.join(", ")}"
}

fn table_rows(layouts: Layouts, methods: Methods, table: Table) -> Text {
  var text = "  table {label(table)}\n"
  owner = layouts.classes[table.classes[table.classes.size - 1]]
  for base, found in owner.shared_bases {
    distance = signed(table.shared_offsets[found.slot])
    text += "    shared {found.slot}: {layouts.classes[base].name} at {distance}\n"
  }

  for at, slot in table.slots {
    method = methods.all[slot.method]
    name = "{layouts.classes[method.class].name}.{method.name}"
    text += "    slot {at}: {name} at {signed(slot.adjustment)}\n"
  }

  text
}

// A number's top bits say what kind of table it is, which is easier to read in hexadecimal.
fn label(table: Table) -> Text { "0x{Int(table.number).hex(8)}" }

fn signed(distance: Int) -> Text {
  if distance < 0 { "{distance}" } else { "+{distance}" }
}
