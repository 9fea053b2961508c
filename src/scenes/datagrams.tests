// Which datagrams get a reply, and the quota on requests.
import server/scenarios { host, main_host, wait }
import ./helpers { ask, hear, send, with_server }

with scenarios

test "a reply goes only to a request, and only if it's no longer" {
  with_server(() => {
    expect send("REPORT IO91 A") == "ERR syntax\n"
    expect send("REPORT") == ""
    expect send("CURRENT\n") == "ERR pad\n"
    expect send("PAST".pad_end(1_199)) == "ERR pad\n"
    expect send("ERR syntax, said another server") == ""
  })
}

test "a datagram that's empty or too long gets no reply, and the server carries on" {
  with_server(() => {
    expect send("PAST".pad_end(1_201)) == ""
    expect send("REPORT IO91 A 20m 2027-03-04T12:00:00Z -12".pad_end(1_201)) == ""
    main_host().run_function(() => {
      :ok(socket) = Udp.connect("127.0.0.1", 8090) else panic("it's an address")
      expect Udp.write(socket, []) is :sent
    })

    expect hear("12:00:00") == "OK\n"
  })
}

test "a sender who is over its quota is refused for a while" {
  with_server(flags: ["--per-minute", "2"], () => {
    expect hear("12:00:00") == "OK\n" and ask("PAST") == "OK 0\n"
    expect hear("12:00:01") == "ERR busy\n" and ask("PAST") == "ERR busy\n"
    wait(2m)
    expect hear("12:00:01") == "OK\n"
  })
}

test "a total counts toward the quota" {
  with_server(flags: ["--per-minute", "2"], () => {
    expect List.filled_by(3, _ => ask("TOTAL")) == ["OK 0 0 0\n", "OK 0 0 0\n", "ERR busy\n"]
  })
}

test "a refused request counts toward the quota, unless it can't be read" {
  with_server(flags: ["--per-minute", "2"], () => {
    for _ in 0..5 { expect send("REPORT IO91 A") == "ERR syntax\n" }
    expect hear("12:00:00", "Z") == "ERR beacon\n"
    expect send("TOTAL * * *") == "ERR pad\n"
    expect hear("12:00:00") == "ERR busy\n"
    expect send("REPORT IO91 A") == "ERR syntax\n"
  })
}

// Asks from a new port of this machine.
fn ask_from(machine: Str, query: Str) -> Text {
  host(machine).run_function(() => {
    :ok(socket) = Udp.connect("server", 8090) else panic("the server has a name")
    expect Udp.write(socket, query.pad_end(1_200)) is :sent
    var reply = List<u8>()
    expect Udp.receive(socket, edit reply, 1_200) is :ok(_, _)
    reply.utf8_lossy()
  })
}

test "one sender can't use up another's quota, or renew its own by changing ports" {
  with_server(flags: ["--per-minute", "2"], () => {
    for machine in ["flooder", "listener"] {
      replies = List.filled_by(4, _ => ask_from(machine, "PAST"))
      expect replies == ["OK 0\n", "OK 0\n", "ERR busy\n", "ERR busy\n"]
    }
  })
}
