import system { FakeLog, FakeStdout }

test "the demo prints its four results" {
  var stdout = FakeStdout.new()
  code = with Console = edit stdout, Log = FakeLog.new() { main() }
  expect code == 0
  expect stdout.out.utf8_lossy() == """
    Received: finite yields
    Repaired: finite fields (byte 7)
    Three orthogonal Latin squares, from GF(2^2) modulo x^2 + x + 1:
      0 1 2 3   0 1 2 3   0 1 2 3
      1 0 3 2   2 3 0 1   3 2 1 0
      2 3 0 1   3 2 1 0   1 0 3 2
      3 2 1 0   1 0 3 2   2 3 0 1
    Refused: x^8 + x^4 + 1 = (x^2 + x + 1)(x^6 + x^5 + x^3 + x + 1) modulo 2
    2 in GF(16) is 78 in GF(256)
    Its minimal polynomial is still x^4 + x + 1

    """
}
