import system { FakeLog, FakeStdout }

const readme: [u8] = embed "../README.md"
const example: [u8] = embed "first_example.stet"

test "README.md begins with this example" {
  expect readme.contains(example.replace("import wakeful", "import home/wakeful"))
}

test "it prints every message, and keeps the connection alive" {
  var stdout = FakeStdout.new()
  code = with Console = edit stdout, Log = FakeLog.new() { main() }
  expect code == 0
  expect stdout.out.utf8_lossy() == """
    call from Ann
    chat from Bob
    call from Cy
    9 keepalives were sent.

    """
}
