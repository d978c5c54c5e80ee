// Compares the package with g++, which doesn't share its author's beliefs. It writes random classes
// as C++, with the package's answers as assertions, and then compiles and runs that.
//
// Each class gets a virtual method and a field, since C++ lays out classes without them
// differently.

import exec
import io
import objectlayout { Class, ClassId, Field, Hierarchy, Part, Refusal }
import random
import ../tests/samples { method_names, random_class }

const prelude = """
  #include <cstdio>
  #include <type_traits>
  struct Ran \{ int id; void* self; };
  template <class A, class B> concept can_cast = requires(A* part) \{ static_cast<B*>(part); };
  static int failures;
  #define CHECK(e) if (!(e)) \{ failures++; std::printf("line %d: %s\\n", __LINE__, #e); }

  """

// `refused` has the classes with competing overrides, which g++ has to refuse too.
type Source { classes: Text = "", checks: Text = "", refused: List<(Text, Text)> = [] }

fn definition(classes: Hierarchy, class: Class, number: Int) -> Text {
  parents = class.parents.map(parent => {
    (if parent.is_shared { "virtual " } else { "" }) + classes.layout(parent.class).name
  })

  var text =
    "struct {class.name} {if parents.is_empty() { "" } else { ":" }} {parents.join(", ")} \{"
  text += " virtual void only_{class.name}() \{}"
  for field in class.fields {
    text += " alignas({field.align}) char {field.name}[{field.size}];"
  }

  for name in class.methods {
    text += " virtual Ran {name}() \{ return \{{number}, this}; }"
  }

  text + " };\n"
}

fn Source.add_family(edit self, seed: Int) {
  var rng = random.new(seed), classes = Hierarchy.new(), ids = List<ClassId>()
  for n in 0..10 {
    var class = random_class(edit rng, "C{seed}_{n}", ids)
    class.fields.push(Field { name: "tag", size: 1, align: 1 })
    text = definition(classes, class, ids.size)
    id = classes.add(class) catch e {
      if e.reason is :competing_overrides { @refused.push((class.name, text)) }
      continue
    }

    ids.push(id)
    @classes += text
  }

  for id in ids {
    layout = classes.layout(id)
    var memory = List<u8>()
    _ = classes.tables.append(edit memory, id)
    @checks += "\{ {layout.name} object; char* start = (char*)&object;\n"
    @check("sizeof object == {layout.size} && alignof({layout.name}) == {layout.align}")
    for part in layout.parts { @check_part(classes, ids, memory, part) }
    @checks += "}\n"
  }
}

fn Source.check_part(edit self, classes: Hierarchy, ids: [ClassId], memory: [u8], part: Part) {
  layout = classes.layout(part.class)
  pointer = "(({layout.name}*)(start + {part.offset}))"
  @check("dynamic_cast<void*>({pointer}) == start")
  for name, field in layout.fields {
    @check("{pointer}->{name} == start + {part.offset + field.offset}")
  }

  for to in ids {
    target = classes.layout(to).name
    if is_ambiguous_base(classes, part.class, to) {
      @check(
        "(std::is_base_of_v<{target}, {layout.name}> && !std::is_convertible_v<{layout.name}*, {target}*>)"
      )
    } else {
      found = classes.tables.cast(memory, part.offset, part.class, to) catch Refusal(_) { none }
      @check(
        "(char*)dynamic_cast<{target}*>({pointer}) == {found.map(at => "start + {at}") else "nullptr"}"
      )
    }
  }

  for to in ids { @check_downcast(classes, memory, part, to) }

  for name in method_names {
    call = classes.call(part.class, name) catch _ {
      @check("!can_call_{name}<{layout.name}>")
      continue
    }

    target = classes.tables.dispatch(memory, part.offset, call)
    @check("{pointer}->{name}().id == {Int(classes.method(target.method).class)}")
    @check("{pointer}->{name}().self == start + {target.at}")
  }
}

// C++ refuses the same casts, but doesn't check that the heir is there.
fn Source.check_downcast(edit self, classes: Hierarchy, memory: [u8], part: Part, to: ClassId) {
  (base, heir) = (classes.layout(part.class).name, classes.layout(to).name)
  downcast = classes.downcast(part.class, to) catch e {
    if e.reason is not :not_a_base { @check("(!can_cast<{base}, {heir}>)") }
    return
  }

  at = classes.tables.downcast(memory, part.offset, downcast) catch _ { return }
  @check("(char*)static_cast<{heir}*>(({base}*)(start + {part.offset})) == start + {at}")
}

fn is_ambiguous_base(classes: Hierarchy, from: ClassId, to: ClassId) -> Bool {
  _ = classes.upcast(from, to) catch e { return e.reason is :ambiguous_cast }
  false
}

fn Source.check(edit self, condition: Str) { @checks += "CHECK({condition})\n" }

fn main() -> u8 {
  if exec.which("g++") is none {
    io.save("{Env.get("SKIP_FILE") else return 1}", "g++ isn't installed")
    return 0
  }

  var source = Source {}
  for seed in 0..40 { source.add_family(seed) }

  var head: Text = prelude
  for name in method_names {
    head += "template <class T> concept can_call_{name} = requires(T* part) \{ part->{name}(); };\n"
  }

  io.with_temp_folder(folder => {
    // In other locales, g++ words and quotes its errors differently.
    start = exec.Start { folder, settings: [exec.EnvVar { name: "LC_ALL", value: "C" }] }
    io.save(
      "{folder}/accepted.cpp",
      "{head}{source.classes}int main() \{\n{source.checks}return failures > 0; }\n",
    )
    _ = exec.output("g++ -std=c++20 -w accepted.cpp -o accepted", start)
    program: Path = "{folder}/accepted"
    run = exec.run("{program}")
    Console.print(run.unchecked_output.utf8_lossy())

    io.save(
      "{folder}/refused.cpp",
      head + source.classes + source.refused.map(each => each.1).join(""),
    )
    errors =
      exec.run("g++ -std=c++20 -w -fsyntax-only refused.cpp", start).error.utf8_lossy().lines()
    missed = source.refused.filter(((name, _)) => {
      not errors.any(
        line => line.contains("no unique final overrider") and line.contains(" in '{name}'")
      )
    })

    for (_, text) in missed { Console.print("g++ accepts {text}") }
    Console.print(
      "{source.checks.count("CHECK")} checks, and {source.refused.size} refused classes"
    )
    if run.code() == 0 and missed.is_empty() and not source.refused.is_empty() { 0 } else { 1 }
  })
}
