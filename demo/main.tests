import system { FakeLog, FakeStdout }

test "the demo reports the request's four problems" {
  var stdout = FakeStdout.new()
  code = with Console = edit stdout, Log = FakeLog.new() { main() }
  expect code == 0
  expect stdout.out.utf8_lossy() == """
    parent.ttl: is 60, but must be 300 to 172800
    child.name_servers[1]: the parent doesn't list ns2.ample.com as a name server
    parent.hosts[0]: ns1.ample.com is inside the zone, but has no glue
    parent.glue[0]: the glue for ns.example.com is extra, since that's outside the zone

    """
}
