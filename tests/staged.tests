// An object at address 0 that a test takes through its steps.

import objectlayout { ClassId, Hierarchy }
import ./notation { id, target_name }

// Once the object has ended, `step` is -1.
pub data Staged { classes: Hierarchy, class: ClassId, memory: List<u8>, step: Int }

pub fn Staged.new(take classes: Hierarchy, name: Str) -> Staged {
  class = id(classes, name)
  classes.add_steps(class)
  var memory = List.filled(classes.layout(class).size, u8(0xff))
  classes.tables.begin(edit memory, 0, class)
  Staged { classes, class, memory, step: 0 }
}

pub fn Staged.move_to(edit self, step: Int) {
  while @step < step {
    @classes.tables.move_forward(edit @memory, 0, @class, @step)
    @step += 1
  }

  while @step > step {
    @classes.tables.move_back(edit @memory, 0, @class, @step)
    @step -= 1
  }
}

pub fn Staged.cast(self, at: Int, from: Str, to: Str) -> Int? {
  @classes.tables.cast(@memory, at, id(@classes, from), id(@classes, to))
}

pub fn Staged.call(self, at: Int, class: Str, method: Str) -> Text {
  call = @classes.call(id(@classes, class), method)
  target_name(@classes, @classes.tables.dispatch(@memory, at, call))
}
