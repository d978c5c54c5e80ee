// Why every step and half-built table stays sound, and what follows from that.

part of runtime

proof fn Step.stays_sound(self, whole: ClassId, contents: Contents, grown: Contents) {
  require @is_sound(whole, contents) and grown.extends(contents)
  claim @is_sound(whole, grown)
}

// Adding layouts and tables of either kind spoils no step or half-built table.
proof fn Tables.steps_stay_sound(self, grown: Contents) {
  require grown.extends(@contents())

  claim are_half_built(@half_built, grown.finished, grown.layouts)
  claim every class, steps in @steps_by_class { are_steps_of(steps, class, grown) } by {
    order.stays_in_order(steps.map(step => step.part), @layouts, grown.layouts, class)
    prove every step in steps { step.is_sound(class, grown) } by {
      step.stays_sound(class, @contents(), grown)
    }
  }

  prove every found in @half_built {
    found.is_made_from(@finished_table(found.original), grown.layouts)
  } by {
    found.stays_made_from(@finished_table(found.original), @layouts, grown.layouts)
  }
}

// An upcast by a half-built table leads where its original does, at the real address.
internal proof fn Tables.an_upcast_is_relocated(
  self,
  found: HalfBuilt,
  original: Table,
  upcast: Upcast,
) {
  require found.is_made_from(original, @layouts) and original.is_sound(@layouts)
  require original.classes.has(upcast.from) and upcast.is_for(@layouts)

  claim exact_distance(original, upcast) is some(whole_distance)
    and exact_distance(found.table, upcast) is some(distance)
    and found.offset + distance
      == found.site.real_offset(@layouts, original.offset + whole_distance)
    and found.site.has_live(@layouts, upcast.to, found.offset + distance)

  object = @layouts.classes[original.object]
  owner = @layouts.classes[upcast.from]
  prove original.suits(upcast.from, object, @layouts)
  if object.parts.find_where(part => part.class == upcast.from and part.offset == original.offset)
        is some(at)
      and range_list(0, owner.parts.size).find_where(n => upcast.leads_to(owner, n)) is some(base) {
    @an_upcast_works_anywhere(original, upcast, at, base)
    there = position_of_base(@layouts, original.object, at, base) else 0
    found.site.has_its_base(@layouts, there)
    Site { whole: original.object, part: u32(at) }.has_its_base(@layouts, base)
    if owner.parts[base].shared_base is some(shared) {
      found.site.has_its_base(@layouts, object.shared_bases[shared].part)
    } else {
      found.site.has_its_base(@layouts, at)
    }
  }
}

internal proof fn Tables.steps_are_in_order(self, class: ClassId) {
  require @has_steps(class)

  spec steps = @steps_by_class[class]
  claim @layouts.has(class)

  spec parts = @layouts.classes[class].parts
  claim every step in steps {
    parts.get(step.part) is some(part) and part.class == step.class and part.offset == step.offset
  }

  claim is_construction_order(steps.map(step => step.part), @layouts, class)

  unfold are_steps_of(steps, class, @contents())
}

internal proof fn Tables.the_last_step_has_the_finished_tables(self, class: ClassId) {
  require @has_steps(class)

  spec steps = @steps_by_class[class]
  claim @layouts.has(class)
    and steps.last() is some(last)
    and last.part == 0
    and last.pointers.size == @of(class).size
    and every n, table in @of(class) {
      last.pointers[n].offset == table.offset and last.pointers[n].table == table.number
    }

  claim every part in @layouts.classes[class].parts {
    @of(class).any(table => table.offset == part.offset)
  }

  @steps_are_in_order(class)
  final = steps[steps.size - 1]
  site = Site { whole: class, part: 0 }
  prove every at in 0..@layouts.classes[class].parts.size {
    position_of_base(@layouts, class, 0, at) == at
  }

  prove final.part == 0 by {
    if steps.find_where(step => step.part == 0) is some(n) and final.part != 0 {
      prove any earlier in 0..n {
        position_of_base(@layouts, class, 0, final.part) == Int(steps[earlier].part)
      }
    }
  }

  @a_step_is_sound(class, steps.size - 1)
  @a_class_has_its_tables(class)
  unfold final.is_sound(class, @contents())
  prove every table in @of(class) { site.real_offset(@layouts, table.offset) == table.offset }
  unfold are_tables_of(@of(class), @layouts.classes[class], @layouts)
}

// Part 0 is the object itself. It has the last step, and no part has two.
proof fn Tables.an_earlier_step_is_half_built(self, class: ClassId, n: Int) {
  require @has_steps(class) and 0 <= n < @steps_by_class[class].size - 1
  claim @steps_by_class[class][n].part != 0

  @the_last_step_has_the_finished_tables(class)
  @steps_are_in_order(class)
}
