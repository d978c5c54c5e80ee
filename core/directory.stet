// Finds a class's copies in an object by binary search.

part of layout

internal data Entry { class: ClassId, part: u32 }

// The positions in `parts` of each copy of a class, in order.
pub spec fn Layout.parts_of(self, class: ClassId) -> [Int] {
  opaque

  claim every at in result { 0 <= at < @parts.size and @parts[at].class == class }
  claim every at, part in @parts {
    if part.class == class { result.has(at) }
  }

  claim result.strictly_sorted((a, b) => a < b)

  range_list(0, @parts.size).filter(at => @parts[at].class == class)
}

// Whether an object has a part of the given class at an offset.
pub spec fn Layout.has_copy(self, class: ClassId, offset: Int) -> Bool {
  any part in @parts { part.class == class and part.offset == offset }
}

// Finds the parts of an object that are of the given class, by offset.
internal inline fn Layout.copies(self, class: ClassId) -> [Entry] {
  claim result.map(entry => Int(entry.part)) == @parts_of(class)

  start = @directory.partition_point(entry => entry.class < class)
  rest = @directory[start..]

  // Few classes are repeated, so the second search is seldom needed.
  count = if rest.is_empty() or rest[0].class != class {
    0
  } else if rest.size == 1 or rest[1].class != class {
    1
  } else {
    rest.partition_point(entry => entry.class == class)
  }

  proof run_has_the_copies(self, class, start, start + count)
  rest[..count]
}

fn directory_of(parts: [Part]) -> List<Entry> {
  claim is_directory(result, parts)

  var entries = List.filled_by(parts.size, at => Entry { class: parts[at].class, part: u32(at) })
  entries.sort_by_int(entry => Int(entry.class))
  entries
}

spec fn is_directory(entries: [Entry], parts: [Part]) -> Bool {
  opaque

  every entry in entries {
    entry.part < parts.size and parts[entry.part].class == entry.class
  }
    and every at in 0..parts.size {
      any entry in entries { entry.part == at and entry.class == parts[at].class }
    }
    and entries.strictly_sorted(
      (a, b) => a.class < b.class or (a.class == b.class and a.part < b.part)
    )
}

proof fn run_has_the_copies(layout: Layout, class: ClassId, start: Int, end: Int) {
  require 0 <= start <= end <= layout.directory.size
  require every at, entry in layout.directory { (entry.class == class) == (start <= at < end) }

  spec run = layout.directory[start..end].map(entry => Int(entry.part))
  claim run == layout.parts_of(class)

  same_members_sorted(run, layout.parts_of(class), (a, b) => a < b)
}
