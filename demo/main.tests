import system { FakeLog, FakeStdout }

test "the demo shows each step" {
  var stdout = FakeStdout.new()
  code = with Console = edit stdout, Log = FakeLog.new() { main() }
  expect code == 0
  expect stdout.out.utf8_lossy().trim_end() == """
    built     0xbfffffa0  HOME=/root LANG=C backup -v
    launcher  0xbfffff90  HOME=/root LANG=C /bin/sh /bin/backup -v
    variables 0xbfffff80  HOME=/root LANG=en_GB TZ=UTC /bin/sh /bin/backup -v
    refused: the block needs 240 bytes, and there's room for 160
    unchanged 0xbfffff80  HOME=/root LANG=en_GB TZ=UTC /bin/sh /bin/backup -v
    batch     0xbfffff60  HOME=/root LANG=C backup -v day-1.log day-2.log day-3.log day-4.log day-5.log
    batch     0xbfffff60  HOME=/root LANG=C backup -v day-6.log day-7.log day-8.log day-9.log day-10.log
    """
}
