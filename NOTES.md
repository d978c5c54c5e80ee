# Notes

## Rules that must always hold
1. A shared base appears exactly once in an object, however many paths lead to it.
2. Writing one field never changes another, or a table pointer. Each is aligned, and inside its object.
3. Casting to a base and back returns the original offset, and never another part's. If several copies of the class lead to one shared base, the way back is refused as ambiguous.
4. A cast with more than one answer is refused, with the competing paths named. One with a single answer isn't, except that a downcast through a shared base is refused at compile time, since that base is at no fixed distance from its heir. The general cast still answers it.
5. A call runs the most derived override, on that override's own part. If two overrides compete, it's refused with their paths named.
6. What was compiled against a class works on that class's part of any object, including classes that are added later.
7. A refusal changes nothing. Building or moving an object touches no byte outside it, a move never changes a field, and following a downcast changes no byte.
8. Every part is constructed exactly once, after all the parts that it inherits from, and is destroyed in the reverse order.
9. At every step, no call, cast or field access reaches a part that isn't live, and a cast to a base and back behaves as in a whole object.
10. A half-built part never passes for a finished object of its class.
11. Asking for steps or for a downcast changes no existing layout, table, object or other answer, and no later class's table numbers. Asking again gives the same steps and tables.
12. Whatever the bytes hold, and however old the tables are, no cast, call, field access or table lookup stops the program, and no downcast gives an address outside the buffer.
13. A word that holds 2^30 or less never passes for a part, so no move accepts it as a live part's pointer.

## Other rules
Classes:
- If overrides compete for one part (a shared base), the class is refused when it's added. If each has a part to itself (two unrelated parents, or two copies of a base), the class is accepted, and only a call that doesn't say which part it means is refused.
- Fields and methods have separate names, so a field never hides a method.
- A class may name a parent that it also inherits through another. Unless that's shared, it then has two copies, and a cast to it is ambiguous. Listing a parent twice is refused, even as shared.
- A field may have size 0, and its size needn't be a multiple of its alignment.
- An object can be up to 2^31 - 1 bytes with 4-byte pointers, and 2^56 with 8-byte ones.
- Running out of table numbers of either kind panics, though that takes over a hundred gigabytes of tables.
- A refusal names one path to each competing part, the first in declaration order. A refused cast to a base names paths from the class that's cast, and a refused downcast from the heir. Any other names them from the whole object's class.

Casts and addresses:
- `upcast`, `field` and `dispatch` read only the tables that an object points to, apart from checking the address. `cast` may also search layouts, as type information, so a compiler that emits its own has to emit each class's parts too.
- A downcast is only refused for a shared base that lies on its path. An heir that's itself shared, or has other shared bases, is fine.
- If a downcast's part doesn't belong to an heir of the class, or the heir isn't live, it fails as `not_a_part` with the address that was given.
- Alignment is counted from the buffer's start, so a slice of a buffer has to begin at a multiple of the pointer size, or its objects are refused as misaligned.
- An id, Upcast, Downcast, FieldAccess or Call from another Hierarchy is the caller's bug. It panics, or means something else.
- `tables = classes.tables` is a snapshot. Using it to build or move an object of a class that's added afterward, or to list that class's tables or steps, panics. A downcast to such a class is a bad address, and `cast` to it gives none.

Steps:
- Shared bases are constructed first: the parents are walked depth first in declared order, and each shared base is taken the first time that all its own parents have been walked. The class itself comes last. Directly before each of these come its unshared parents in declared order, each preceded likewise by its own.
- A move's time doesn't depend on parts that are live at neither step, so it checks every pointer that it would write, and trusts the others to be zero.
- `finished_object` refuses a part as a bad address if any of its object's table pointers has been overwritten.
- A half-built table's `object_size` is that of its part's body, without the shared bases. A live part is still a bad address unless all of the object that's being built is inside the buffer.
