// Why a part's bases are all in its object, and a half-built table leads to them.

part of half_built

// Parts that begin at one pointer are in one body, so any of them says where that pointer goes.
proof fn a_pointer_is_in_one_body(layouts: Layouts, class: ClassId, at: Int, other: Int) {
  require layouts.has_part(class, at) and layouts.has_part(class, other)

  spec parts = layouts.classes[class].parts

  require parts[at].offset == parts[other].offset

  claim parts[at].shared_base == parts[other].shared_base

  layouts.part_follows(class, min(at, other), max(at, other))
}

// The part at `base` in the layout of the site's class has a copy in the site's object.
internal proof fn Site.has_its_base(self, layouts: Layouts, base: Int) {
  require @is_in(layouts) and layouts.has_part(@class(layouts), base)

  spec whole = layouts.classes[@whole]
  spec own = layouts.classes[@class(layouts)]
  spec original = own.parts[base]

  claim position_of_base(layouts, @whole, @part, base) is some(found)
    and whole.parts.get(found) is some(part)
    and part.class == original.class
    and part.offset == @real_offset(layouts, original.offset)
    and match original.shared_base {
      none => part.shared_base == whole.parts[@part].shared_base
        and part.offset == whole.parts[@part].offset + original.offset
      some(shared) => part.shared_base == shared
        and whole.shared_offset(shared) is some(start)
        and own.shared_offset(shared) is some(own_start)
        and part.offset - start == original.offset - own_start
    }

  layouts.sharing_is_inherited(@whole, @part)
  if own.parts.find_where(part => part.offset == original.offset) is some(first) {
    a_pointer_is_in_one_body(layouts, @class(layouts), first, base)
  }

  if original.shared_base is some(shared) {
    layouts.part_is_in_its_shared_base(@class(layouts), base)
    start = whole.shared_bases[shared].part
    layouts.part_has_its_body(@whole, start)
    layouts.part_follows(@whole, start, start + base - own.shared_bases[shared].part)
  } else {
    layouts.part_has_its_body(@whole, @part)
    layouts.part_follows(@whole, @part, @part + base)
  }
}

// A part's shared bases aren't in the same body as the part.
internal proof fn Site.is_outside_its_shared_bases(self, layouts: Layouts, base: ClassId) {
  require @is_in(layouts) and layouts.classes[@class(layouts)].shared_bases.has(base)

  spec body = layouts.classes[@whole].parts[@part].shared_base else @whole
  claim layouts.has(body) and layouts.classes[body].shared_bases.has(base) and base < body

  whole = layouts.classes[@whole]
  layouts.part_is_in_its_shared_base(@whole, @part)
  if whole.parts[@part].shared_base is some(shared) {
    layouts.sharing_is_inherited(shared, @part - whole.shared_bases[shared].part)
  } else {
    layouts.sharing_is_inherited(@whole, @part)
  }

  layouts.part_has_its_body(body, layouts.classes[body].shared_bases[base].part)
}

// No two pointers of the site's class become one in the site's object.
internal proof fn Site.keeps_pointers_apart(self, layouts: Layouts, at: Int, other: Int) {
  require @is_in(layouts)
    and layouts.has_part(@class(layouts), at)
    and layouts.has_part(@class(layouts), other)

  spec parts = layouts.classes[@class(layouts)].parts

  require @real_offset(layouts, parts[at].offset) == @real_offset(layouts, parts[other].offset)

  claim parts[at].offset == parts[other].offset

  @has_its_base(layouts, at)
  @has_its_base(layouts, other)
  if position_of_base(layouts, @whole, @part, at) is some(found)
      and position_of_base(layouts, @whole, @part, other) is some(other_found) {
    a_pointer_is_in_one_body(layouts, @whole, found, other_found)
  }

  if layouts.classes[@whole].parts[@part].shared_base is some(body)
      and layouts.classes[@class(layouts)].shared_bases.has(body) {
    @is_outside_its_shared_bases(layouts, body)
  }
}

internal proof fn Site.stays_the_same(self, layouts: Layouts, grown: Layouts) {
  require grown.extends(layouts) and @is_in(layouts)
  claim @is_in(grown) and @class(grown) == @class(layouts)
  claim every offset: Int { @real_offset(grown, offset) == @real_offset(layouts, offset) }
}

internal proof fn HalfBuilt.stays_made_from(
  self,
  original: Table,
  layouts: Layouts,
  grown: Layouts,
) {
  require grown.extends(layouts) and @is_made_from(original, layouts)
  claim @is_made_from(original, grown)

  @site.stays_the_same(layouts, grown)
}

// Whatever a whole object of the site's class has is live, at its real offset.
internal proof fn Site.has_its_copy(self, layouts: Layouts, class: ClassId, offset: Int) {
  require @is_in(layouts) and layouts.classes[@class(layouts)].has_copy(class, offset)
  claim @has_live(layouts, class, @real_offset(layouts, offset))

  parts = layouts.classes[@class(layouts)].parts
  if parts.find_where(part => part.class == class and part.offset == offset) is some(base) {
    @has_its_base(layouts, base)
  }
}
