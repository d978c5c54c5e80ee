// Names the paths to the parts that compete in a refusal.

part of layout

// The layout's own class needn't have been added yet.
internal fn Layouts.conflict(
  self,
  layout: Layout,
  reason: Reason,
  name: Str,
  parts: [u32],
) -> Refusal {
  claim result.reason == reason and result.name == name and @names_paths(result, layout, parts)

  Refusal { reason, class: layout.name, name, paths: parts.map(part => @path_to(layout, part)) }
}

fn Layouts.path_to(self, layout: Layout, part: u32) -> InheritancePath {
  claim result == @names_on_route(layout, part)
  claim terminates

  var path = List<Text>(), at = part
  while layout.parts[at].child is some(child) {
    invariant @names_on_route(layout, at) + path.reversed() == @names_on_route(layout, part)
    decreases at

    path.push(@classes[layout.parts[at].class].name)
    at = child
  }

  path.push(layout.name)
  path.reverse()
  path
}

// Whether a refusal has a path from the layout's class to each of these parts, and no others.
internal spec fn Layouts.names_paths(self, refusal: Refusal, layout: Layout, parts: [Int]) -> Bool {
  refusal.class == layout.name
    and refusal.paths.size == parts.size
    and every n, part in parts { refusal.paths[n] == @names_on_route(layout, part) }
}

// Whether a cast was refused as ambiguous, with a path to each copy of `to`.
internal spec fn Layouts.names_copies(self, refusal: Refusal, layout: Layout, to: ClassId) -> Bool {
  opaque

  refusal.reason == :ambiguous_cast and @names_paths(refusal, layout, layout.parts_of(to))
}

spec fn Layouts.names_on_route(self, layout: Layout, at: Int) -> [Text] {
  [layout.name] + layout.route_to(at).map(base => @classes.get(Int(base))?.name else "")
}

// The bases on the way from an object down to one of its parts.
internal spec fn Layout.route_to(self, at: Int) -> [ClassId] {
  decreases at

  part = @parts.get(at) else return []
  child = part.child else return []
  @route_to(child) + [part.class]
}
