// Signals and the shutdown. full_disk.tests has a shutdown that's short of space.
import server/scenarios { send_sigterm, set_disk_fault, start, wait }
import ../main
import ./harness { counts, listing, send, send_many, stop, with_server }

with scenarios

test "a shutdown decides the waiting requests, so none is lost" {
  with_server("", () => {
    _ = send("a", "LOG r1 error oops")
    _ = send("a", "LOG r2 info started")
    expect stop() == 0

    start([])
    expect counts() == "received=2 kept=2 dropped=0 waiting=0 lost=0"
    expect listing("FIND r1")[0].contains(" reason=error ")
    expect listing("FIND r2")[0].contains(" reason=shutdown ")
    expect send("b", "END r2 /a ok 5") == "OK kept 2"
  })
}

test "a shutdown decides more requests than one change takes" {
  with_server("", () => {
    _ = send_many("a", 1_001, i => "LOG r{i} error oops")
    send_sigterm()
    start([])
    expect counts() == "received=1001 kept=1001 dropped=0 waiting=0 lost=0"
  })
}

test "the server carries on after SIGHUP, even if that comes during its shutdown" {
  scenarios.run(main.main, autostart: false, () => {
    server = scenarios.start_command("--listen 127.0.0.1:8090")
    wait(1s)
    expect send("a", "LOG w error boom") == "OK waiting"
    for _ in 0..2 { server.signal(:hup) }
    wait(1s)
    expect send("a", "END w /a ok 5") == "OK kept 1"
    expect listing("GET 1")[1..] == ["1 LOG error boom", "2 END /a ok 5"]

    expect send("a", "LOG v error boom") == "OK waiting"
    set_disk_fault(:slow(1s))
    server.signal(each(:term, :int))
    wait(500ms)
    server.signal(:hup)
    expect server.wait_for_exit(30s) == 0

    set_disk_fault(:ok)
    _ = scenarios.start_command("--listen 127.0.0.1:8090")
    wait(1s)
    expect counts() == "received=3 kept=3 dropped=0 waiting=0 lost=0"
  })
}
