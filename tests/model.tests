// A slow, plain account of what's inside an object. It knows nothing of offsets or tables.

import objectlayout { Class }

// A part is known by the classes on the way to it: from the object, or else from the last shared
// base, since it doesn't matter how that was reached.
pub data Piece { is_in_shared_base: Bool, way: List<Int> }

pub fn Piece.class(self) -> Int { @way[@way.size - 1] }

fn Piece.is_shared_base(self) -> Bool { @is_in_shared_base and @way.size == 1 }

pub fn whole(class: Int) -> Piece { Piece { is_in_shared_base: false, way: [class] } }

pub data Model { classes: List<Class> = [] }

pub fn Model.parents(self, piece: Piece) -> List<Piece> {
  @classes[piece.class()].parents.map(parent => {
    if parent.is_shared {
      Piece { is_in_shared_base: true, way: [Int(parent.class)] }
    } else {
      Piece { ..piece, way: piece.way + [Int(parent.class)] }
    }
  })
}

// A piece, and all that it inherits from.
pub fn Model.within(self, piece: Piece) -> List<Piece> {
  var found: List<Piece> = [piece], next = 0
  while next < found.size {
    for parent in @parents(found[next]) { _ = found.push_unique(parent) }
    next += 1
  }

  found
}

// Returns the piece that a path of class names leads to, if it's a real path from `start`.
pub fn Model.walk(self, start: Piece, path: [Text]) -> Piece? {
  if path.first() != @classes[start.class()].name { return none }
  var piece = start
  for name in path[1..] {
    parents = @parents(piece)
    piece = try parents.first_where(parent => @classes[parent.class()].name == name)
  }

  piece
}

// Of the paths from `start` to a piece within it, returns the first in declaration order.
pub fn Model.first_path(self, start: Piece, end: Piece) -> List<Text> {
  path: List<Text> = [@classes[start.class()].name]
  parents = @parents(start)
  next = parents.first_where(parent => @within(parent).has(end)) else return path
  path + @first_path(next, end)
}

pub fn Model.most_derived(self, pieces: [Piece]) -> List<Piece> {
  pieces.filter(piece => not pieces.any(other => other != piece and @within(other).has(piece)))
}

pub fn Model.has_method(self, piece: Piece, name: Str) -> Bool {
  @classes[piece.class()].methods.has(name)
}

// The pieces that a method's name could mean, to code that has `piece`.
pub fn Model.methods_named(self, piece: Piece, name: Str) -> List<Piece> {
  @most_derived(@within(piece).filter(base => @has_method(base, name)))
}

pub fn Model.fields_named(self, piece: Piece, name: Str) -> List<Piece> {
  @most_derived(
    @within(piece).filter(base => @classes[base.class()].fields.any(field => field.name == name))
  )
}

// The pieces of an object whose method could run in place of `piece`'s.
pub fn Model.overriders(self, object: Piece, piece: Piece, name: Str) -> List<Piece> {
  @most_derived(
    @within(object).filter(other => @has_method(other, name) and @within(other).has(piece))
  )
}

pub fn Model.copies(self, piece: Piece, class: Int) -> List<Piece> {
  @within(piece).filter(base => base.class() == class)
}

// The copies of a class in an object that are this piece, or inherit from it.
pub fn Model.heirs(self, object: Piece, piece: Piece, class: Int) -> List<Piece> {
  @copies(object, class).filter(other => @within(other).has(piece))
}

// The pieces that a cast could mean: bases first, then heirs, and then any in the object.
pub fn Model.cast(self, object: Piece, piece: Piece, class: Int) -> List<Piece> {
  bases = @copies(piece, class)
  if not bases.is_empty() { return bases }
  heirs = @heirs(object, piece, class)
  if heirs.is_empty() { @copies(object, class) } else { heirs }
}

// The classes that something in the object names as a shared parent.
pub fn Model.shared_classes(self, object: Piece) -> List<Int> {
  @within(object).flat_map(piece => {
    @classes[piece.class()].parents
      .filter(parent => parent.is_shared)
      .map(parent => Int(parent.class))
  })
}

// An object's pieces, in the order of their constructors.
pub fn Model.steps(self, object: Piece) -> List<Piece> {
  var shared_bases = List<Piece>()
  @take_shared_bases(object, edit shared_bases)
  (shared_bases + [object]).flat_map(piece => @after_unshared_parents(piece))
}

// Walks every path, and takes a shared base the first time that all its parents have been walked.
fn Model.take_shared_bases(self, piece: Piece, edit taken: List<Piece>) {
  for parent in @parents(piece) {
    @take_shared_bases(parent, edit taken)
    if parent.is_shared_base() { _ = taken.push_unique(parent) }
  }
}

fn Model.after_unshared_parents(self, piece: Piece) -> List<Piece> {
  unshared = @parents(piece).filter(parent => not parent.is_shared_base())
  unshared.flat_map(parent => @after_unshared_parents(parent)) + [piece]
}
