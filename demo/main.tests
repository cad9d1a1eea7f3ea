import system { FakeLog, FakeStdout }

test "the tablet rings three times, and sleeps through nearly everything else" {
  set_time_limit(120s)
  var stdout = FakeStdout.new()
  code = with Console = edit stdout, Log = FakeLog.new() { main() }
  expect code == 0
  expect stdout.out.utf8_lossy().ends_with("""
    They admit 2 of the sample's strays.

    1:06  MSG are you up?
    4:18  INVITE sip:grandma
    7:45  DOORBELL

    The chip dropped 86,328 packets.
    It woke the driver 33 times, 30 of them for nothing.
    Of keepalives 1 to 961, it sent 960.

    """)
}
