// Tries every cast, call and field on every part of every class, and compares each with the model.

import objectlayout { Class, ClassId, Hierarchy, Options, Parent, Reason, Refusal }
import random
import ./model { Model, Piece, whole }
import ./samples { field_names, method_names, random_class }

test "tangled hierarchies agree with the model" (seed: Int) {
  var rng = random.new(seed)
  var pair = Pair.new(Options { pointer_size: 4 << rng.below(2) })
  for n in 0..12 { pair.add(random_class(edit rng, "C{n}", pair.ids)) }
  pair.check_objects()
}

test "max_parts refuses just the classes that the model says are over it" (seed: Int) {
  var rng = random.new(seed)
  var pair = Pair.new(Options { max_parts: rng.below(10) })
  for n in 0..12 { pair.add(random_class(edit rng, "C{n}", pair.ids)) }
}

test "every choice of parents among four classes agrees with the model" {
  set_time_limit(120s)

  // A digit for each pair of classes says that the later one doesn't inherit, inherits or shares.
  for links in 0..3.pow(6) {
    for has_f in 0..16 {
      var pair = Pair.new(Options {}), digits = links
      for n in 0..4 {
        var class = Class { name: "C{n}", methods: if (has_f >> n) % 2 == 1 { ["f"] } else { [] } }
        for parent in pair.ids {
          if digits % 3 > 0 {
            class.parents.push(Parent { class: parent, is_shared: digits % 3 == 2 })
          }

          digits /= 3
        }

        pair.add(class)
      }

      pair.check_object(pair.ids[pair.ids.size - 1])
    }
  }
}

// The same classes, in the package and in the model.
type Pair { real: Hierarchy, model: Model = Model {}, ids: List<ClassId> = [], options: Options }

// An object in a buffer, and the address of each of its pieces.
type Built { memory: List<u8>, object: Piece, addresses: Map<Piece, Int> }

fn Pair.new(options: Options) -> Pair { Pair { real: Hierarchy.new(options), options } }

fn Pair.add(edit self, class: Class) {
  object = whole(@ids.size)
  @model.classes.push(class)

  var faults = List<(Reason, Text, List<Piece>)>()
  for base in @model.shared_classes(object) {
    faults.push((:partly_shared, @model.classes[base].name, @model.copies(object, base)))
  }

  for piece in @model.within(object) {
    for name in @model.classes[piece.class()].methods {
      faults.push((:competing_overrides, name, @model.overriders(object, piece, name)))
    }
  }

  faults.retain(((_, _, rivals)) => rivals.size > 1)
  is_over_limit = @options.max_parts is some(most) and @model.within(object).size > most
  id = @real.add(class) catch refusal {
    if is_over_limit {
      expect refusal == Refusal { reason: :too_many_parts, class: class.name }
    } else {
      expect faults.any(((reason, name, rivals)) => {
        refusal.name == name and @names_rivals(refusal, reason, object, rivals)
      })
    }

    _ = @model.classes.pop()
    return
  }

  expect faults.is_empty() and not is_over_limit
  @ids.push(id)
  @real.add_steps(id)
}

// Whether a refusal has the right reason, and the first path from `start` to each rival.
fn Pair.names_rivals(
  self,
  refusal: Refusal,
  reason: Reason,
  start: Piece,
  rivals: [Piece],
) -> Bool {
  paths = rivals.map(rival => @model.first_path(start, rival))
  refusal.reason == reason and refusal.paths.sorted() == paths.sorted()
}

fn Pair.check_objects(self) {
  for id in @ids {
    @check_bytes(id)
    @check_object(id)
  }
}

// Both ways of building an object give its table pointers and zeros, whatever was there before.
fn Pair.check_bytes(self, class: ClassId) {
  (tables, layout) = (@real.tables, @real.layout(class))
  start = layout.align
  dirty = List.filled(start + layout.size + start, u8(0xff))

  var expected = copy dirty
  expected[start..start + layout.size].fill(0)
  for table in tables.of(class) {
    for n in 0..4 {
      expected[start + table.offset + n] = u8.wrap(table.number >> (8 * n))
    }
  }

  var built = copy dirty
  for at in 1..start {
    expect tables.build(edit built, at, class) fails :misaligned(_)
  }

  expect built == dirty
  tables.build(edit built, start, class)
  expect built == expected

  var appended = copy dirty[..start]
  expect tables.append(edit appended, class) == start
  expect appended == expected[..start + layout.size]
}

fn Pair.check_object(self, class: ClassId) {
  built = @build(class)
  @check_nothing_overlaps(built)
  @check_answers(built)
  @check_order(built)
  @check_steps(built)
}

fn Pair.check_answers(self, built: Built) {
  for piece, at in built.addresses {
    for to in @ids {
      @check_upcast(built, piece, at, to)
      @check_cast(built, piece, at, to)
      @check_downcast(built, piece, at, to)
    }

    for name in method_names { @check_call(built, piece, at, name) }
    for name in field_names { @check_field(built, piece, at, name) }
  }
}

// Builds an object, and checks that its parts are the model's pieces, once each.
fn Pair.build(self, class: ClassId) -> Built {
  var memory: List<u8> = [0xff]
  start = @real.tables.append(edit memory, class)
  object = whole(Int(class))

  layout = @real.layout(class)
  var addresses = Map<Piece, Int>()
  for part in layout.parts {
    var path: List<Text> = [@real.layout(part.class).name], child = part.child
    while child is some(at) {
      path.insert(0, @real.layout(layout.parts[at].class).name)
      child = layout.parts[at].child
    }

    piece = @model.walk(object, path) else panic("{path} isn't a path")
    expect path == @model.first_path(object, piece)
    addresses[piece] = start + part.offset
  }

  expect addresses.size == layout.parts.size and addresses.size == @model.within(object).size
  for base in @model.shared_classes(object) {
    expect layout.parts.count(part => Int(part.class) == base) == 1
  }

  expect memory.size == start + layout.size and layout.size % layout.align == 0
  Built { memory, object, addresses }
}

fn Pair.check_nothing_overlaps(self, built: Built) {
  pointer_size = @options.pointer_size
  var spans =
    Set.of(built.addresses.values()).keys().map(at => (at, Int(pointer_size), Int(pointer_size)))
  for piece, at in built.addresses {
    for field in @model.classes[piece.class()].fields {
      access = @real.field(@ids[piece.class()], field.name)
      expect access.size == field.size
      spans.push((@real.tables.field(built.memory, at, access), field.size, field.align))
    }
  }

  var end = built.addresses[built.object]
  for (at, size, align) in spans.sorted() {
    expect at >= end and at % align == 0
    expect @real.layout(@ids[built.object.class()]).align % align == 0
    end = at + size
  }

  expect end <= built.memory.size
}

fn Pair.check_order(self, built: Built) {
  steps = @real.tables.steps(@ids[built.object.class()])
  pieces = @model.steps(built.object)
  start = built.addresses[built.object]
  expect steps.map(step => (Int(step.class), start + step.offset))
    == pieces.map(piece => (piece.class(), built.addresses[piece]))

  // Whatever the order, each piece has one step, and what it inherits from is ready by then.
  expect steps.map(step => Int(step.part)).sorted() == List.filled_by(built.addresses.size, n => n)
  for n, piece in pieces {
    expect @model.parents(piece).all(parent => pieces[..n].has(parent))
  }
}

// Takes an object through its steps and back. At each, it has to answer as the step's piece would.
fn Pair.check_steps(self, finished: Built) {
  (tables, class) = (@real.tables, @ids[finished.object.class()])
  start = finished.addresses[finished.object]
  pieces = @model.steps(finished.object)

  // Every byte that isn't in a table pointer gets a value that no move may change.
  var ended = List.filled(finished.memory.size + 1, u8(0xff))
  for _, at in finished.addresses { ended[at..at + @options.pointer_size].fill(0) }
  var memory = copy ended
  tables.begin(edit memory, start, class)
  for at in start..finished.memory.size { memory[at] |= ended[at] }

  var history = List<List<u8>>()
  for step, piece in pieces {
    if step > 0 { tables.move_forward(edit memory, start, class, step - 1) }
    history.push(memory)
    live = Map.of(@model.within(piece), base => (base, finished.addresses[base]))
    built = Built { memory, object: piece, addresses: live }
    @check_only_live_pieces(built, finished)
    if piece != finished.object { @check_answers(built) }
  }

  for step in reverse 0..pieces.size {
    expect memory == history[step]
    tables.move_back(edit memory, start, class, step)
  }

  expect memory == ended
}

fn Pair.check_only_live_pieces(self, built: Built, finished: Built) {
  for piece, at in finished.addresses {
    class = @ids[piece.class()]
    if built.object == finished.object {
      object = @real.tables.finished_object(built.memory, at, class)
      expect Int(object.class) == built.object.class()
        and object.at == built.addresses[built.object]
    } else {
      expect @real.tables.finished_object(built.memory, at, class) fails _
    }

    table = @real.tables.table_at(built.memory, at, class) catch _ {
      expect not built.addresses.has(piece)
      expect built.addresses.values().has(at) or built.memory.le32(at) == 0
      continue
    }

    expect built.addresses.has(piece) and table.is_half_built() == (built.object != finished.object)
    expect Int(table.object) == built.object.class()
    expect at - table.offset == built.addresses[built.object]
  }
}

fn Pair.check_upcast(self, built: Built, piece: Piece, at: Int, to: ClassId) {
  from = @ids[piece.class()]
  upcast = @real.upcast(from, to) catch refusal {
    alone = whole(piece.class())
    rivals = @model.copies(alone, Int(to))
    reason: Reason = if rivals.is_empty() { :not_a_base } else { :ambiguous_cast }
    expect rivals.size != 1 and @names_rivals(refusal, reason, alone, rivals)
    return
  }

  [base] = @model.copies(piece, Int(to)) else panic("this upcast should have been refused")
  base_at = @real.tables.upcast(built.memory, at, upcast)
  expect base_at == built.addresses[base]

  // The way back is only refused if another part of the same class leads to the same base.
  twins = @model.copies(built.object, piece.class()).count(twin => @model.within(twin).has(base))
  if twins == 1 {
    expect @real.tables.cast(built.memory, base_at, to, from) == at
  } else {
    expect @real.tables.cast(built.memory, base_at, to, from) fails Refusal { .. }
  }
}

fn Pair.check_cast(self, built: Built, piece: Piece, at: Int, to: ClassId) {
  answers = @model.cast(built.object, piece, Int(to))
  found = @real.tables.cast(built.memory, at, @ids[piece.class()], to) catch Refusal(refusal) {
    is_upward = not @model.copies(piece, Int(to)).is_empty()
    start = if is_upward { piece } else { built.object }
    expect answers.size > 1 and @names_rivals(refusal, :ambiguous_cast, start, answers)
    return
  }

  expect answers.size <= 1 and found == answers.first().map(answer => built.addresses[answer])
}

fn Pair.check_downcast(self, built: Built, piece: Piece, at: Int, to: ClassId) {
  (from, alone) = (@ids[piece.class()], whole(Int(to)))
  bases = @model.copies(alone, piece.class())
  is_fixed = bases.size == 1 and not bases[0].is_in_shared_base
  downcast = @real.downcast(from, to) catch refusal {
    reason: Reason = match bases.size {
      0 => :not_a_base
      1 => :through_shared_base
      else => :ambiguous_cast
    }

    expect not is_fixed and @names_rivals(refusal, reason, alone, bases)
    return
  }

  expect is_fixed
  heirs = @model.heirs(built.object, piece, Int(to))
  if heirs.is_empty() {
    expect @real.tables.downcast(built.memory, at, downcast) fails :not_a_part(_)
  }

  for heir in heirs {
    expect at - downcast.offset == built.addresses[heir]
    expect @real.tables.downcast(built.memory, at, downcast) == built.addresses[heir]
  }
}

fn Pair.check_call(self, built: Built, piece: Piece, at: Int, name: Str) {
  meanings = @model.methods_named(piece, name)
  call = @real.call(@ids[piece.class()], name) catch refusal {
    reason: Reason = if meanings.is_empty() { :no_such_method } else { :ambiguous_method }
    expect meanings.size != 1 and @names_rivals(refusal, reason, piece, meanings)
    return
  }

  [meant] = meanings else panic("this call should have been refused")
  [overrider] = @model.overriders(built.object, meant, name) else panic("overrides compete")
  target = @real.tables.dispatch(built.memory, at, call)
  method = @real.method(target.method)
  expect method.name == name and Int(method.class) == overrider.class()
  expect target.at == built.addresses[overrider]
}

fn Pair.check_field(self, built: Built, piece: Piece, at: Int, name: Str) {
  meanings = @model.fields_named(piece, name)
  access = @real.field(@ids[piece.class()], name) catch refusal {
    reason: Reason = if meanings.is_empty() { :no_such_field } else { :ambiguous_field }
    expect meanings.size != 1 and @names_rivals(refusal, reason, piece, meanings)
    return
  }

  [owner] = meanings else panic("this field should have been refused")
  offset = @real.layout(@ids[owner.class()]).fields[name].offset
  expect @real.tables.field(built.memory, at, access) == built.addresses[owner] + offset
}
