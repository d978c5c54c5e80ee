// Keeps track of which class declares which method, and gives each a slot in its class's table.

import ./declaration { Class }
import ./layout { ClassId, Layouts }
import ./lookup { Upcast }
import ./refusal { Refusal }
import ./table { Slot }

// Methods are numbered from 0, in the order that they were declared.
pub type MethodId = index of Methods.all

// Stands for a method's name. It's the number of the first method that had that name.
internal type Selector = distinct u32

// One class's implementation of a method.
pub type Method {
  pub readonly class: ClassId,
  pub readonly name: Text,
  // Where it is in any table that lists its class.
  pub readonly slot: Size,
  internal selector: Selector,
}

// How to call a method on a part, in any object. Follow `upcast`, and take `slot` from the table of
// the part that it leads to. That has the method to run, and the adjustment to that part's address.
pub type Call { pub readonly upcast: Upcast, pub readonly slot: Size }

internal type Methods {
  internal all: List<Method> = [],
  selectors: Map<Text, Selector> = Map(),
  internal declared: SideTable<ClassId, Map<Selector, MethodId>> = SideTable.new(),
}

// The methods of a class that hasn't been added yet, both in the order declared.
internal data NewMethods { list: List<Method>, ids: Map<Selector, MethodId> }

internal fn Methods.new() -> Methods { Methods {} }

// Numbers a class's methods. One that its primary parent has a slot for takes over that slot.
internal fn Methods.declare(self, class: Class, id: ClassId, primary_slots: [Slot]) -> NewMethods {
  var ids = Map<Selector, MethodId>(), names = Set<Str>()
  for at, name in class.methods {
    if not names.add(name) {
      fail Refusal { reason: :duplicate_method, class: class.name, name }
    }

    number = u32(@all.size + at)
    ids[@selectors.get(name) else Selector(number)] = MethodId(number)
  }

  var taken_over = Map<Selector, Size>()
  for at, slot in primary_slots {
    if ids.has(slot.method.selector) { taken_over[slot.method.selector] = at }
  }

  var list = List<Method>(), next_slot = primary_slots.size
  for selector, _ in ids {
    slot = taken_over.get(selector) else next_slot
    if slot == next_slot { next_slot += 1 }
    list.push(Method { class: id, name: class.methods[list.size], slot, selector })
  }

  NewMethods { list, ids }
}

internal fn Methods.add_class(edit self, take new: NewMethods) {
  NewMethods { list, ids } = take new
  for method in list { _ = @selectors.get_or_insert(method.name, method.selector) }
  @all.append(list)
  @declared.push(ids)
}

internal fn Methods.call(self, layouts: Layouts, class: ClassId, name: Str) -> Call fails Refusal {
  selector = @selectors.get(name) else fail no_such_method(layouts, class, name)
  match lookup.declarers(layouts, class, base => @declared[base].has(selector)) {
    [] => fail no_such_method(layouts, class, name)
    [part] => {
      upcast = lookup.upcast_to_part(layouts, class, part)
      Call { upcast, slot: @all[@declared[upcast.to][selector]].slot }
    }
    parts => fail layouts.conflict(layouts.classes[class], :ambiguous_method, name, parts)
  }
}

fn no_such_method(layouts: Layouts, class: ClassId, name: Str) -> Refusal {
  Refusal { reason: :no_such_method, class: class.name, name }
}
