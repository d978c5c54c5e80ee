import objectlayout { BadAddress, Options }
import ./notation { hierarchy, refusal }

fn last_refusal(declaration: Str) -> Text {
  options = Options { pointer_size: 4, max_parts: 2 }
  refusal(() => hierarchy(["A", "B: A", declaration], options))
}

test last_refusal {
  "A"                => "there is already a class named A"
  "C: A *A"          => "C lists the parent A twice"
  "C | x=1 x=2"      => "C declares the field x twice"
  "C | f f"          => "C declares the method f twice"
  "C | x=3"          => "C.x has a negative size, or an alignment that isn't a power of two"
  "C | x=4294967296" => "an object of C would be too large for the target"
  "C: *B"            => "an object of C would have more parts than max_parts allows"
}

expect "{BadAddress.out_of_bounds(8)}" == "the object at 8 isn't inside the buffer"
expect "{BadAddress.misaligned(3)}" == "3 isn't aligned for this class"
expect "{BadAddress.not_a_part(8)}" == "no part of this class begins at 8"
expect "{BadAddress.wrong_step(8)}" == "the object at 8 isn't at a step that allows this"
