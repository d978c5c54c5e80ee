# Notes

## Open questions about the spec
- **What if one path to a class is shared and another isn't?** C++ gives the object two copies, but SPEC.md says that a shared base appears exactly once. The unshared copy is already fixed inside a parent's layout, so the two can't be merged. Such a class is refused, with the paths named.
- **What if "back" has two answers?** An object can hold two copies of a class that both lead to one shared base. The base's offset doesn't say which copy it was reached from, so the cast back is refused as ambiguous. It never guesses.
- **When is a method with competing overrides refused?** If they compete for one part (a shared base), the class is refused when it's added, since that part's table can't be filled. If each has a part to itself (two unrelated parents, or two copies of a base), the class is accepted, and only a call that doesn't say which part it means is refused. C++ does the same.
- **Does "using only those tables" allow type information?** `upcast`, `field` and `dispatch` read only the tables that an object points to, apart from checking the class. `cast` also searches the object's Layout, which `Tables` keeps, much as `dynamic_cast` uses RTTI. A compiler that emits its own `cast` has to emit each class's parts too. The alternative is a list of parts in every Table.

## Rules that must always hold
1. A shared base appears exactly once in an object, however many paths lead to it.
2. Writing one field never changes another, or a table pointer. Each is aligned, and inside its object.
3. Casting to a base and back returns the original offset, and never another part's.
4. A cast with more than one answer is refused, with the competing paths named. One with a single answer isn't.
5. A call runs the most derived override, on that override's own part. If two overrides compete, it's refused with their paths named.
6. What I compiled against a class works on that class's part of any object, including classes that are added later.
7. A refusal changes nothing, and building an object touches no byte outside it.

## Other rules
- Fields and methods have separate names, so a field never hides a method.
- A class may name a parent that it also inherits through another. Unless that's shared, it then has two copies, and a cast to it is ambiguous.
- Listing a parent twice is refused, even as shared.
- A field may have size 0, and its size needn't be a multiple of its alignment.
- An object can be up to 2^31 - 1 bytes with 4-byte pointers, and 2^56 with 8-byte ones.
- Alignment is counted from the buffer's start, so a slice of a buffer has to begin at a multiple of the pointer size, or its objects are refused as misaligned.
- A refusal names one path to each competing part. Where several lead to one shared base, it's the first in declaration order.
- A refused cast to a base names paths from the class that's cast. Any other names them from the whole object's class.
- An id, Upcast, FieldAccess or Call from another Hierarchy is the caller's bug. It panics, or means something else.
- `tables = classes.tables` is a snapshot. Using it to build a class that's added afterward panics.
