// Makes the tables of half-built objects.
//
// At a part's step, the live parts are those of a whole object of that part's class. Only their
// places differ, since the larger object has its own for each shared base. So a step's tables are
// those of its class, with every distance measured again.

part proofs/half_built

import ./layout { ClassId, Layouts, position_of_base }
import ./table { Slot, Table }

// One part of an object, as a position in the `parts` of the object's class.
internal data Site { whole: ClassId, part: u32 }

// A table for the step of the part at `site`.
internal data HalfBuilt {
  table: Table,
  site: Site,
  // The number of the table that it was made from.
  original: u32,
  // Where its pointer is in the object that's being built, and that object's size.
  offset: Size,
  whole_size: Size,
}

// Given where a part begins in a whole object of the site's class, returns where it begins in the
// object that the site is in.
internal fn Site.relocate(self, layouts: Layouts, offset: Int) -> Size {
  proved require @is_in(layouts)
  claim if layouts.classes[@class(layouts)].parts.any(part => part.offset == offset) {
    result == @real_offset(layouts, offset)
  }

  whole = layouts.classes[@whole]
  own = layouts.classes[whole.parts[@part].class]
  proof layouts.parts_are_in_order(@class(layouts))
  at = own.parts.partition_point(part => part.offset < offset)
  part = own.parts[at]
  base = part.shared_base else return whole.parts[@part].offset + offset
  offset_in_base = offset - own.parts[own.shared_bases[base].part].offset
  whole.parts[whole.shared_bases[base].part].offset + offset_in_base
}

internal fn HalfBuilt.new(layouts: Layouts, site: Site, original: Table, number: u32) -> HalfBuilt {
  proved require site.is_in(layouts)
    and original.is_sound(layouts)
    and original.object == site.class(layouts)
  claim result.site == site
    and result.table.number == number
    and result.is_made_from(original, layouts)

  pointer = site.relocate(layouts, original.offset)
  table = Table {
    number,
    object: original.object,
    object_size: layouts.classes[original.object].body.size,
    offset: pointer - layouts.classes[site.whole].parts[site.part].offset,
    classes: original.classes,
    shared_offsets: original.shared_offsets.map(distance => {
      site.relocate(layouts, original.offset + distance) - pointer
    }),
    slots: original.slots.map(slot => {
      owner = site.relocate(layouts, original.offset + slot.adjustment)
      Slot { method: slot.method, adjustment: owner - pointer }
    }),
  }

  HalfBuilt {
    table,
    site,
    original: original.number,
    offset: pointer,
    whole_size: layouts.classes[site.whole].size,
  }
}

internal spec fn Site.is_in(self, layouts: Layouts) -> Bool { layouts.has_part(@whole, @part) }

internal spec fn Site.class(self, layouts: Layouts) -> ClassId {
  if @is_in(layouts) { layouts.classes[@whole].parts[@part].class } else { @whole }
}

// What `relocate` returns, or -1 if no part begins at the offset.
internal spec fn Site.real_offset(self, layouts: Layouts, offset: Int) -> Int {
  opaque

  if not @is_in(layouts) { return -1 }
  whole = layouts.classes[@whole]
  own = layouts.classes[@class(layouts)]
  at = own.parts.find_where(part => part.offset == offset) else return -1
  base = own.parts[at].shared_base else return whole.parts[@part].offset + offset
  start = whole.shared_offset(base) else return -1
  own_start = own.shared_offset(base) else return -1
  start + offset - own_start
}

// Whether the site's part is, or inherits from, a part of this class at this offset in its object.
internal spec fn Site.has_live(self, layouts: Layouts, class: ClassId, offset: Int) -> Bool {
  @is_in(layouts) and any base in 0..layouts.classes[@class(layouts)].parts.size {
    position_of_base(layouts, @whole, @part, base) is some(found)
      and layouts.classes[@whole].parts.get(found) is some(part)
      and part.class == class
      and part.offset == offset
  }
}

// This says nothing of the slots.
internal spec fn HalfBuilt.is_made_from(self, original: Table, layouts: Layouts) -> Bool {
  opaque

  @site.is_in(layouts)
    and @original == original.number
    and original.object == @site.class(layouts)
    and @offset == @site.real_offset(layouts, original.offset)
    and @whole_size == layouts.classes[@site.whole].size
    and @table.object == original.object
    and @table.object_size == layouts.classes[original.object].body.size
    and @table.offset == @offset - layouts.classes[@site.whole].parts[@site.part].offset
    and @table.classes == original.classes
    and @table.shared_offsets.size == original.shared_offsets.size
    and every slot, distance in original.shared_offsets {
      if layouts.classes[original.object].parts.any(
        part => part.offset == original.offset + distance
      ) {
        @offset + @table.shared_offsets[slot]
          == @site.real_offset(layouts, original.offset + distance)
      }
    }
}
