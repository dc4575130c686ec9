import system { FakeStdout }

test "the demo prints the chart and each remainder" {
  var stdout = FakeStdout.new()
  with Console = edit stdout { main() }
  expect stdout.out.utf8_lossy() == """
    Sales        Harbor  Station
    Bread           410      280
    Bagel             0      350
    Rye              12        0
    (4 more)        206      220
    Total           628      850

    Remainder    Harbor  Station
    Scone           120       95
    Muffin           60       85
    Pretzel           0       40
    (1 more)         26        0
    Total           206      220

    Remainder    Harbor  Station
    Tart             26        0
    Total            26        0

    """
}
