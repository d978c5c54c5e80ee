import system { FakeLog, FakeStdout }

test "the demo refuses the first Bat, lists the second, and calls across it" {
  var stdout = FakeStdout.new()
  code = with Console = edit stdout, Log = FakeLog.new() { main() }
  expect code == 0
  expect stdout.out.utf8_lossy() == """
    refused: Bat inherits competing overrides of move: Bat -> Mammal; Bat -> Flyer
    Bat: 40 bytes, aligned to 8
         0  pointer to table 0x40000006, for Bat, Mammal
         8  pointer to table 0x40000007, for Flyer
        16  Flyer.wingspan, 2 bytes
        24  pointer to table 0x40000008, for Animal (shared)
        32  Animal.age, 4 bytes
      table 0x40000006
        shared 0: Animal at +24
        slot 0: Bat.move at +0
      table 0x40000007
        shared 0: Animal at +16
        slot 0: Bat.move at -8
        slot 1: Flyer.eat at +0
      table 0x40000008
        slot 0: Bat.move at -24
        slot 1: Flyer.eat at -16

    eat on the Mammal at 0 runs Flyer.eat on the part at 8
    it's also the Flyer at 8, whose age is 7

    """
}
