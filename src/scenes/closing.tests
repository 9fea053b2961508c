// When an opening is closed, and what the log says about it.
import server/scenarios { becomes_true, checkpoint, power_loss, start, wait }
import ./helpers { ask, beacon, hear, restart_with, with_server }

with scenarios

test "an opening is logged once, and again if a late report revises it" {
  with_server(() => {
    since = checkpoint()
    expect hear("11:59:00") == "OK\n"
    expect hear("12:00:00") == "OK\n"
    expect hear("11:58:00") == "OK\n"
    [opened, revised] = since.log_lines() else panic("two lines are logged")
    expect opened.contains("opening opened: FN31/IO91/20m, heard 2027-03-04T11:59:00")
    expect revised.contains("opening revised: FN31/IO91/20m, heard 2027-03-04T11:58:00")
  })
}

test "an opening is closed after two silent cycles, and a duplicate doesn't put that off" {
  with_server(() => {
    expect hear("12:00:00") == "OK\n"
    since = checkpoint()
    wait(1m)
    expect hear("12:00:00") == "DUPLICATE\n"
    wait(58s)
    expect not since.was_logged("opening")
    wait(3s)
    expect since.was_logged("opening closed: FN31/IO91/20m")

    since_closed = checkpoint()
    expect hear("12:00:00") == "DUPLICATE\n"
    wait(5m)
    expect not since_closed.was_logged("opening")
  })
}

test "an opening that ended while the server was down is closed when it starts" {
  with_server(() => {
    expect hear("12:00:00") == "OK\n"
    power_loss()
    wait(10m)
    since = checkpoint()
    start([])
    expect becomes_true(5s, () => since.was_logged("opening closed"))
  })
}

test "a late report that shows there was no silence revises a closed opening" {
  with_server(() => {
    expect hear("12:00:00") == "OK\n"
    wait(3m)
    since = checkpoint()
    expect hear("12:02:00") == "OK\n"
    wait(2m)
    [revised, closed] = since.log_lines() else panic("two lines are logged")
    expect revised.contains("opening revised")
    expect closed.contains("opening closed") and closed.contains("to 2027-03-04T12:02:00")
  })
}

test "a cycle that was listed too long still holds its opening open after it's corrected" {
  with_server(() => {
    restart_with([beacon("A", cycle_seconds: 86_400)])
    expect hear("10:00:00", listener: "JO60") == "OK\n"
    restart_with([beacon("A", cycle_seconds: 60)])
    expect hear("11:00:00", listener: "JO60") == "OK\n"
    expect ask("CURRENT * JO60 *")
      == "OK 1\nFN31 JO60 20m 2027-03-04T10:00:00Z 2027-03-04T11:00:00Z 3600 2 -12\n"
  })
}
