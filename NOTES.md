# Notes

## Open questions about the spec
None.

## Rules that must always hold
1. A shared base appears exactly once in an object, however many paths lead to it.
2. Writing one field never changes another, or a table pointer. Each is aligned, and inside its object.
3. Casting to a base and back returns the original offset, and never another part's. If several copies of the class lead to one shared base, the way back is refused as ambiguous.
4. A cast with more than one answer is refused, with the competing paths named. One with a single answer isn't.
5. A call runs the most derived override, on that override's own part. If two overrides compete, it's refused with their paths named.
6. What I compiled against a class works on that class's part of any object, including classes that are added later.
7. A refusal changes nothing, and building an object touches no byte outside it.
8. Every part is constructed exactly once, after all the parts that it inherits from, and is destroyed in the reverse order.
9. At every step, no call, cast or field access reaches a part that isn't live, and a cast to a base and back behaves as in a whole object.
10. Moving between steps never changes a field, or a byte outside the object.
11. A half-built part never passes for a finished object of its class.
12. Asking for steps changes no existing layout, table or object, and asking again gives the same steps and tables. A program that never asks keeps its answers, speed and memory.
13. Following a downcast changes no byte, and whatever the bytes hold, it never gives an address outside the buffer.
14. Asking for a downcast changes no layout, table or other answer.
15. Whatever the bytes hold, and however old the tables are, no cast, call, field access or table lookup stops the program.
16. A word that holds 2^30 or less never passes for a part, so no move accepts it as a live part's pointer.
17. A downcast through a shared base is refused at compile time, since that base is at no fixed distance from its heir. The general cast still answers it.

## Other rules
- A class that inherits one base both shared and unshared is refused, with the paths named.
- If overrides compete for one part (a shared base), the class is refused when it's added. If each has a part to itself (two unrelated parents, or two copies of a base), the class is accepted, and only a call that doesn't say which part it means is refused.
- `upcast`, `field` and `dispatch` read only the tables that an object points to, apart from checking the address. `cast` may also search layouts, as type information, so a compiler that emits its own has to emit each class's parts too.
- There's no budget for work: `max_parts` is the only limit that a caller can set.
- Casts trust the bytes: they check the one pointer that they're given, and not the object's others, even if that one is left from an overwritten object.
- Fields and methods have separate names, so a field never hides a method.
- A class may name a parent that it also inherits through another. Unless that's shared, it then has two copies, and a cast to it is ambiguous.
- Listing a parent twice is refused, even as shared.
- A field may have size 0, and its size needn't be a multiple of its alignment.
- An object can be up to 2^31 - 1 bytes with 4-byte pointers, and 2^56 with 8-byte ones.
- Alignment is counted from the buffer's start, so a slice of a buffer has to begin at a multiple of the pointer size, or its objects are refused as misaligned.
- A refusal names one path to each competing part. Where several lead to one shared base, it's the first in declaration order.
- A refused cast to a base names paths from the class that's cast, and a refused downcast from the heir. Any other names them from the whole object's class.
- An id, Upcast, Downcast, FieldAccess or Call from another Hierarchy is the caller's bug. It panics, or means something else. So are bytes that another Hierarchy's tables wrote, even a copy's, and they may pass for another class.
- `tables = classes.tables` is a snapshot. Using it to build or move an object of a class that's added afterward, or to list that class's tables or steps, panics. No address is a part of such a class, so anything from it and a downcast to it are bad addresses, and `cast` to it gives none.
- Shared bases are constructed first: the parents are walked depth first in declared order, and each shared base is taken the first time that all its own parents have been walked. The class itself comes last. Directly before each of these come its unshared parents in declared order, each preceded likewise by its own.
- At a step, that step's part and the parts that it inherits from are live, and behave as a whole object of that part's class would, at their real addresses. Any other part is a bad address, and a table pointer that no live part uses holds zero. The last step is the finished object.
- Beginning an object zeroes it, and is refused just when building it would be. Moving back from the first step ends it, with all its table pointers zero.
- A move is refused as a bad address if the object isn't at the step that the caller says, if it isn't wholly inside the buffer, or if it's forward from the last step. Its time doesn't depend on parts that are live at neither step, so it checks every pointer that it would write, and trusts the others to be zero.
- Using a class's steps panics unless `add_steps` made them before the `tables` were taken.
- Any part of a finished object leads to the whole object, so that it can be destroyed. A part of a half-built or ended object is refused as a bad address, and so is one whose object has had any of its table pointers overwritten.
- Asking for steps never changes a later class's table numbers. Running out of numbers of either kind panics, though that takes over a hundred gigabytes of tables.
- A half-built table's `object_size` is that of its part's body, without the shared bases. A live part is still a bad address unless all of the object that's being built is inside the buffer.
- A downcast is only refused for a shared base that lies on its path. An heir that's itself shared, or has other shared bases, is fine.
- If a downcast's part doesn't belong to an heir of the class, or the heir isn't live, it fails as `not_a_part` with the address that was given.
