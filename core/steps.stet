// Makes a class's construction steps, the first time that they're asked for.

part of runtime

// One part's turn to be constructed or destroyed. That part and those that it inherits from are
// live. Offsets are from the start of the whole object.
pub data Step {
  // The part's position in the object's `parts`, and its class and offset.
  part: u32,
  class: ClassId,
  offset: Size,
  // The table pointers that live parts use. The object's others hold zero.
  pointers: List<Pointer>,
}

// A table pointer, and the number of the table that it holds.
pub data Pointer { offset: Size, table: u32 }

// Returns a step for each of a class's parts, in the order of their constructors. Destructors run
// in the reverse order.
pub fn Tables.steps(self, class: ClassId) -> [Step] {
  @steps_by_class.get(class) else panic("call Hierarchy.add_steps before taking its tables")
}

internal fn Tables.add_steps(edit self, class: ClassId) {
  claim @has_steps(class) and @adds_steps_to(old self)
  claim if (old self).has_steps(class) { identical(self, old self) }

  if @steps_by_class.has(class) { return }

  var steps = List<Step>()
  parts = order.construction_order(@layouts, class)
  for done, part in parts {
    invariant steps.size == done and every n, step in steps { step.part == parts[n] }

    // A step stays sound as the tables of later ones are added.
    invariant every step in steps { step.is_sound(class, @contents()) }

    spec (before, earlier) = (@contents(), steps)
    steps.push(@add_step(Site { whole: class, part }))
    prove every step in earlier { step.is_sound(class, @contents()) } by {
      step.stays_sound(class, before, @contents())
    }
  }

  prove steps.map(step => step.part) == parts
  @steps_by_class[class] = steps
}

// Each step has tables to itself, so a pointer says which step its object is at.
fn Tables.add_step(edit self, site: Site) -> Step {
  proved require site.is_in(@layouts)
  claim @adds_steps_to(old self) and identical(@steps_by_class, old @steps_by_class)
  claim result.part == site.part and result.is_sound(site.whole, @contents())

  Part { class, offset, .. } = @layouts.classes[site.whole].parts[site.part]
  originals = @of(class)
  proof @a_class_has_its_tables(class)
  if site.part == 0 {
    prove every table in originals { site.real_offset(@layouts, table.offset) == table.offset }
    finished = originals.map(table => Pointer { offset: table.offset, table: table.number })
    return Step { part: 0, class, offset, pointers: finished }
  }

  first = first_half_built + u32(@half_built.size)
  made =
    List.filled_by(originals.size, n => HalfBuilt.new(@layouts, site, originals[n], first + u32(n)))
  pointers = made.map(new => Pointer { offset: offset + new.table.offset, table: new.table.number })
  proof @steps_stay_sound(Contents { ..@contents(), half_built: @half_built + made })
  @half_built.append(made)
  Step { part: site.part, class, offset, pointers }
}
