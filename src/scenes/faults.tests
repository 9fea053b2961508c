// Crashes, a failing disk and rows that can't be read.
import tasks
import server/scenarios { checkpoint, power_loss, set_disk_fault, start, wait }
import ../main
import ./helpers { ask, hear, logged_errors, with_server }

with scenarios

test "whatever fails, an accepted report is in exactly one opening" {
  with_server(() => {
    times = ["11:50:00", "11:54:00", "11:52:00"]
    replies = simulate(() => tasks.map_index(3, i => hear(times[i], client: "relay-{i}")))
    for i, time in times {
      again = hear(time)
      expect again == "DUPLICATE\n" or (again == "OK\n" and replies[i] != "OK\n")
    }

    power_loss()
    start([])
    expect ask("PAST")
      == "OK 1\nFN31 IO91 20m 2027-03-04T11:50:00Z 2027-03-04T11:54:00Z 240 3 -12\n"
  })
}

test "whatever fails, a report that was called a duplicate is on the disk" {
  with_server(() => {
    replies = simulate(() => tasks.map_index(2, i => hear("11:50:00", client: "relay-{i}")))
    expect replies.count(it => it == "OK\n") <= 1

    power_loss()
    start([])
    again = hear("11:50:00")
    is_known = replies.has("OK\n") or replies.has("DUPLICATE\n")
    expect again == "DUPLICATE\n" or (again == "OK\n" and not is_known)
    expect ask("PAST") == "OK 1\nFN31 IO91 20m 2027-03-04T11:50:00Z 2027-03-04T11:50:00Z 0 1 -12\n"
  })
}

test "a report that can't be saved is logged as an error, and can be sent again" {
  with_server(() => {
    since = checkpoint()
    set_disk_fault(:full)
    expect hear("12:00:00") == "ERR down\n"
    expect logged_errors(since).any(line => line.contains("the store failed"))
    set_disk_fault(:ok)
    expect hear("12:00:00") == "OK\n"
  })
}

// Runs the server on a store that can't read any key that has the text in UNREADABLE.
fn main_with_failing_reads() -> u8 {
  main.start_up(opened => if Env.get("UNREADABLE") is some(text) {
    opened.fail_reads(text)
  }) catch _ {
    return 1
  }

  0
}

test "any request that needs a row that can't be read is refused, and the rest are answered" {
  with_server(program: main_with_failing_reads, () => {
    expect hear("11:00:00") == "OK\n" and hear("12:00:00") == "OK\n"
    wait(1s)
    start(["UNREADABLE=FN31"])
    since = checkpoint()
    request = each(
      "REPORT IO91 A 20m 2027-03-04T11:01:00Z -12",
      "REPORT IO91 A 20m 2027-03-04T12:00:00Z -7",
      "CURRENT",
      "PAST",
      "PAST FN31 IO91 20m",
      "TOTAL",
    )
    expect ask(request) == "ERR down\n"
    expect logged_errors(since).any(line => line.contains("the store failed"))
    expect hear("12:00:00") == "DUPLICATE\n"
    expect hear("12:00:00", "B", band: "40m") == "OK\n"

    start(["UNREADABLE=nothing"])
    expect ask(request).starts_with("OK")
  })
}
