// Makes the tables of half-built objects.
//
// At a part's step, the live parts are those of a whole object of that part's class. Only their
// places differ, since the larger object has its own for each shared base. So a step's tables are
// those of its class, with every distance measured again.

import ./layout { ClassId, Layouts }
import ./table { Slot, Table }

// One part of an object, as a position in the `parts` of the object's class.
internal data Site { whole: ClassId, part: u32 }

// A table for the step of the part at `site`.
internal data HalfBuilt {
  table: Table,
  site: Site,
  // The number of the table that it was made from.
  original: u32,
  // Where its pointer is in the object that's being built, and that object's size.
  offset: Size,
  whole_size: Size,
}

// Given where a part begins in a whole object of the site's class, returns where it begins in the
// object that the site is in.
internal fn Site.relocate(self, layouts: Layouts, offset: Int) -> Size {
  whole = layouts.classes[@whole]
  own = layouts.classes[whole.parts[@part].class]
  part = own.parts[own.parts.partition_point(part => part.offset < offset)]
  base = part.shared_base else return whole.parts[@part].offset + offset
  offset_in_base = offset - own.parts[own.shared_bases[base].part].offset
  whole.parts[whole.shared_bases[base].part].offset + offset_in_base
}

internal fn HalfBuilt.new(layouts: Layouts, site: Site, original: Table, number: u32) -> HalfBuilt {
  pointer = site.relocate(layouts, original.offset)
  table = Table {
    number,
    object: original.object,
    object_size: layouts.classes[original.object].body.size,
    offset: pointer - layouts.classes[site.whole].parts[site.part].offset,
    classes: original.classes,
    shared_offsets: original.shared_offsets.map(distance => {
      site.relocate(layouts, original.offset + distance) - pointer
    }),
    slots: original.slots.map(slot => {
      owner = site.relocate(layouts, original.offset + slot.adjustment)
      Slot { method: slot.method, adjustment: owner - pointer }
    }),
  }

  HalfBuilt {
    table,
    site,
    original: original.number,
    offset: pointer,
    whole_size: layouts.classes[site.whole].size,
  }
}
