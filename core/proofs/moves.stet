// Why a move takes an object to the next step, and which parts have tables there.

part of runtime

internal proof fn Tables.a_step_is_sound(self, class: ClassId, n: Int) {
  require @has_steps(class) and 0 <= n < @steps_by_class[class].size

  spec step = @steps_by_class[class][n]
  claim @layouts.has(class) and step.is_sound(class, @contents())
  claim step.pointers.size > 0 and are_pointers_of(step.pointers, @layouts.classes[class])

  unfold are_steps_of(@steps_by_class[class], class, @contents())
  unfold step.is_sound(class, @contents())
  site = Site { whole: class, part: step.part }
  originals = @of(step.class)
  parts = @layouts.classes[step.class].parts
  @a_class_has_its_tables(step.class)

  prove every k, pointer in step.pointers {
    @layouts.classes[class].parts.any(part => part.offset == pointer.offset)
  } by {
    if parts.find_where(part => part.offset == originals[k].offset) is some(at) {
      site.has_its_base(@layouts, at)
    }
  }

  prove every k, pointer in step.pointers {
    every earlier in 0..k { step.pointers[earlier].offset != pointer.offset }
  } by {
    if step.pointers[earlier].offset == pointer.offset
        and parts.find_where(part => part.offset == originals[k].offset) is some(at)
        and parts.find_where(part => part.offset == originals[earlier].offset) is some(other) {
      site.keeps_pointers_apart(@layouts, at, other)
    }
  }
}

// What a pointer of a half-built object names, if it's one that the step uses.
proof fn Tables.a_pointer_names_its_table(
  self,
  memory: [u8],
  start: Int,
  whole: ClassId,
  step: Int,
  n: Int,
  class: ClassId,
) {
  require @is_at(memory, start, whole, step)

  spec current = @steps_by_class[whole][step]

  require current.part != 0 and 0 <= n < current.pointers.size and @layouts.has(class)

  spec pointer = current.pointers[n]
  claim @layouts.has(current.class) and n < @of(current.class).size

  spec original = @of(current.class)[n]
  claim @table_named(memory, start + pointer.offset, class) is none
  claim match @half_built_named(memory, start + pointer.offset, class) {
    none => original.classes.get(@layouts.classes[class].depth) != class
    some(found) => found.site == Site { whole, part: current.part }
      and found.offset == pointer.offset
      and @original_of(found) == original
  }

  @a_step_is_sound(whole, step)
  its = @half_built_table(pointer.table)
  prove @original_of(its) == original and its.is_made_from(original, @layouts)
  if @layouts.classes[whole].parts.find_where(part => part.offset == pointer.offset) is some(at) {
    @layouts.address_is_aligned(whole, at, 0)
  }

  prove is_aligned(start + pointer.offset, @layouts.options.pointer_size)
  a_pointer_reads_back(memory, start + pointer.offset, pointer.table, @layouts.options.pointer_size)
}

// `a_part_has_its_table`, for the part at a position in the layout of a half-built step's class.
internal proof fn Tables.a_live_part_has_its_table(
  self,
  memory: [u8],
  start: Int,
  whole: ClassId,
  step: Int,
  at: Int,
) {
  require @is_at(memory, start, whole, step) and step < @steps_by_class[whole].size - 1

  spec current = @steps_by_class[whole][step]

  require @layouts.has_part(current.class, at)

  spec site = Site { whole, part: current.part }
  spec part = @layouts.classes[current.class].parts[at]
  spec offset = site.real_offset(@layouts, part.offset)
  claim site.is_in(@layouts) and site.class(@layouts) == current.class
  claim @half_built_named(memory, start + offset, part.class) is some(found)
    and found.site == site
    and found.offset == offset
    and @original_of(found) is some(original)
    and original.offset == part.offset
    and @of(current.class).has(original)

  @an_earlier_step_is_half_built(whole, step)
  @a_step_is_sound(whole, step)
  unfold current.is_sound(whole, @contents())
  unfold are_tables_of(@of(current.class), @layouts.classes[current.class], @layouts)
  if @of(current.class).find_where(table => table.serves(part, @layouts)) is some(n) {
    prove current.pointers[n].offset == offset
    @a_pointer_names_its_table(memory, start, whole, step, n, part.class)
  }
}

internal proof fn Tables.zero_names_nothing(self, memory: [u8], at: Int, class: ClassId) {
  require points_to(memory, at, 0, @layouts.options.pointer_size)
  claim @table_named(memory, at, class) is none and @half_built_named(memory, at, class) is none
}

// At a half-built step, a part's pointer names a table just if that part is live.
internal proof fn Tables.only_live_parts_have_tables(
  self,
  memory: [u8],
  start: Int,
  whole: ClassId,
  step: Int,
  at: Int,
) {
  require @is_at(memory, start, whole, step) and step < @steps_by_class[whole].size - 1
  require @layouts.has_part(whole, at)

  spec current = @steps_by_class[whole][step]
  spec site = Site { whole, part: current.part }
  spec part = @layouts.classes[whole].parts[at]
  claim @table_named(memory, start + part.offset, part.class) is none
  claim match @half_built_named(memory, start + part.offset, part.class) {
    none => not site.has_live(@layouts, part.class, part.offset)
    some(found) => site.has_live(@layouts, part.class, part.offset)
      and found.site == site
      and found.offset == part.offset
      and found.table.object == current.class
      and found.table.offset == part.offset - current.offset
  }

  @an_earlier_step_is_half_built(whole, step)
  @a_step_is_sound(whole, step)
  if current.pointers.find_where(pointer => pointer.offset == part.offset) is some(n) {
    @a_pointer_names_its_table(memory, start, whole, step, n, part.class)
    if @half_built_named(memory, start + part.offset, part.class) is some(found)
        and @original_of(found) is some(original) {
      site.has_its_copy(@layouts, part.class, original.offset)
    }
  } else {
    @zero_names_nothing(memory, start + part.offset, part.class)
  }

  own = @layouts.classes[current.class]
  prove every base in 0..own.parts.size {
    if position_of_base(@layouts, whole, current.part, base) is some(found)
        and @layouts.classes[whole].parts.get(found) is some(live) {
      @half_built_named(memory, start + live.offset, live.class) is not none
    }
  } by {
    site.has_its_base(@layouts, base)
    @a_live_part_has_its_table(memory, start, whole, step, base)
  }
}
