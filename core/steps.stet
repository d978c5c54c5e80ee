// Makes a class's construction steps, the first time that they're asked for.

part of runtime

// One part's turn to be constructed or destroyed. `part` is its position in the object's `parts`.
pub data Step { part: u32, class: ClassId, offset: Size }

// Returns a step for each of a class's parts, in the order of their constructors. Destructors run
// in the reverse order.
pub fn Tables.steps(self, class: ClassId) -> [Step] {
  @steps_by_class.get(class) else panic("call Hierarchy.add_steps before taking its tables")
}

internal fn Tables.add_steps(edit self, class: ClassId) {
  if @steps_by_class.has(class) { return }

  parts = @layouts.classes[class].parts
  @steps_by_class[class] = order.construction_order(@layouts, class).map(part => {
    Step { part, class: parts[part].class, offset: parts[part].offset }
  })
}
