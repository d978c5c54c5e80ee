# Reviews

## 2027-01-07, at de700cf
One small bug, which is a panic. I found no wrong offset, cast or call on a sound object.

### What I tried
- README.md's three examples, from a program that adds the package. They print what it says.
- 3,700 random classes against g++'s constructors and destructors: the order of the steps, and each upcast and call at each step, some 230,000 answers. They agree, except that g++ 12 refuses 136 calls as ambiguous. In the case that I reduced, one override hides two others, and g++ accepts it once the parents are reordered. A separate model of C++'s lookup rule agrees with the package on every call.
- The sizes, alignments and field offsets of 7,400 classes with 4-byte pointers, against `g++ -m32`. They agree.
- Field sizes and alignments around both size limits, the largest and smallest Int as a size, an alignment, an address and a step, and empty or odd names. None panics.
- A class with 200,000 fields and as many methods, one with 100,000 parents, and 100,000 rounds of adding, building and calling in turn. Each takes under a second.
- Tables that were taken before later classes were added, and the gaps that README.md and NOTES.md name.

### Bug: a downcast between two classes that are newer than the tables panics
```stet
var classes = Hierarchy.new(), memory = List<u8>()
shape = classes.add(Class { name: "Shape" })
tables = classes.tables
_ = tables.append(edit memory, shape)
label = classes.add(Class { name: "Label", parents: [Parent { class: shape }] })
button = classes.add(Class { name: "Button", parents: [Parent { class: label }] })
_ = tables.downcast(memory, 0, classes.downcast(label, button))
```
- **The right answer** is a `BadAddress`. NOTES.md says that a downcast to a class that's added after the tables were taken is a bad address, and README.md says so of any address that isn't a part of the expected class. The downcast from Shape to Button does fail that way, and so does this one on fresh tables.
- **The program** stops with "The index is out of range".
- So do the downcast from Label to Label, and `tables.upcast` and `tables.cast` from Label to Shape, at the same address. Of the calls on such a class, NOTES.md only says that building panics.

### For the owner to decide
1. **A small number in a field passes for an object.** README.md names this gap, but tables are numbered 1, 2, 3 and so on, which are what fields most often hold. Let Shape be the first class, with two 8-byte fields, and Label have the parents Shape and Named. In a Label whose first field is 1, `finished_object(memory, 8, shape)` finds a Shape at 8, and `move_back(edit memory, 8, shape, 0)` then zeroes that field. It takes a wrong address from the caller. Should table numbers be less likely values?
2. **A part that's left from an overwritten object still casts.** README.md names this too. Build a Shape over the start of that Label. From the leftover Named, both `cast` and the checked `downcast` to Label succeed, and give the address of what's now a Shape. Only `finished_object` refuses it. Is that enough for a caller who reuses memory without ending its objects?
3. **A third shape is expensive,** where README.md names two. Take a chain in which each class has the one before as an unshared parent, and a new empty interface as a shared one. Adding 1,000 takes 1 s, 2,000 take 8 s and 3,000 take 29 s, against 0.2 s if the interfaces are unshared. The memory is 1.2 GB against 0.9 GB. A plain chain of 2,000 over a base with 2,000 shared interfaces takes 25 s. No real program is that deep, so I don't count it as a bug, but it matters if the classes aren't trusted.

The refusal of a downcast through a shared base, which is NOTES.md's open question, looks right to me. So does that of the cast back from a shared base that two copies of a class lead to. Both name their paths.
