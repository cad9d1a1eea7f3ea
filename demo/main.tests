import system { FakeLog, FakeStdout }

test "the tablet rings three times, notices the dead server, and sleeps through nearly everything else" {
  set_time_limit(120s)
  var stdout = FakeStdout.new()
  code = with Console = edit stdout, Log = FakeLog.new() { main() }
  expect code == 0
  expect stdout.out.utf8_lossy().ends_with("""
    They admit 2 of the sample's strays.

    1:06  MSG are you up?
    3:02  The push server is silent after keepalive 243.
    4:18  INVITE sip:grandma
    7:45  DOORBELL

    The chip dropped 87,765 packets.
    Packets woke the driver 33 times, 30 of them for nothing.
    The chat server had keepalives 1 to 961.
    The phone server had keepalives 1 to 241.
    Of all 1,445 keepalives, the chip sent 1,442.

    """)
}
