// What CURRENT and PAST list.
import server/scenarios { wait }
import ./helpers {
  afternoon, ask, hear, morning, on_40m, overnight, send, with_four_openings, with_server,
}

with scenarios

test "an opening is current while it's heard, and past after two silent cycles" {
  with_server(() => {
    expect ask("CURRENT") == "OK 0\n"
    expect hear("11:59:00") == "OK\n"
    expect hear("12:00:00", signal: -7) == "OK\n"
    opening = "OK 1\nFN31 IO91 20m 2027-03-04T11:59:00Z 2027-03-04T12:00:00Z 60 2 -7\n"
    expect ask("CURRENT") == opening and ask("CURRENT FN31 IO91 20m") == opening
    expect ask("CURRENT IO91 FN31 20m") == "OK 0\n" and ask("PAST") == "OK 0\n"

    wait(2m)  // A reception in this second would still continue it.
    expect ask("CURRENT") == opening
    wait(1s)
    expect ask("PAST") == opening and ask("PAST FN31 IO91 20m") == opening
    expect ask("CURRENT") == "OK 0\n"
  })
}

test "a list can be narrowed to a square, a band or a stretch of time" {
  with_four_openings(() => {
    expect ask("PAST") == "OK 4\n{overnight}{afternoon}{on_40m}{morning}"
    expect ask("PAST * * *") == ask("PAST")
    expect ask("PAST * io91wm *") == "OK 3\n{overnight}{afternoon}{morning}"
    expect ask("PAST FN31 * *") == "OK 3\n{afternoon}{on_40m}{morning}"
    expect ask("PAST * * 40m") == "OK 1\n{on_40m}"
    expect ask("PAST SINCE 2027-03-01T09:00:00Z UNTIL 2027-03-01T23:00:00Z")
      == "OK 2\n{afternoon}{on_40m}"
    expect ask("PAST SINCE 2027-03-02T00:00:00Z") == "OK 0\n"

    expect hear("12:00:00", "B", band: "40m", signal: -9) == "OK\n"
    expect ask("CURRENT * IO91 *")
      == "OK 1\nFN31 IO91 40m 2027-03-04T12:00:00Z 2027-03-04T12:00:00Z 0 1 -9\n"
    expect ask("CURRENT * * 20m") == "OK 0\n"
  })
}

test "a query's refusal names what's wrong with it" {
  with_four_openings(() => {
    expect ask("PAST SINCE yesterday") == "ERR time\n"
    expect ask("CURRENT SINCE 2027-03-01T00:00:00Z") == "ERR syntax\n"
    expect ask("PAST UNTIL 2027-03-02T00:00:00Z SINCE 2027-03-01T00:00:00Z") == "ERR syntax\n"
    expect ask("TOTAL SINCE 2027-03-02T00:00:00Z UNTIL 2027-03-01T00:00:00Z") == "ERR time\n"
    expect ask("TOTAL * IO91") == "ERR syntax\n"
    expect send("TOTAL * IO91 *") == "ERR pad\n"
    expect ask("PAST * IO* *") == "ERR square\n"
    expect send("REPORT * A 20m 2027-03-04T12:00:00Z -3") == "ERR square\n"
  })
}

test "a leap second counts as the second after it, and is refused where there can't be one" {
  with_server(() => {
    expect ask("PAST SINCE 2027-01-01T00:00:00Z UNTIL 2026-12-31T23:59:60Z") == "OK 0\n"
    expect ask("PAST SINCE 2026-12-31T23:59:60Z UNTIL 2026-12-31T23:59:59Z") == "ERR time\n"
    expect send("REPORT IO91 A 20m 2027-03-03T23:59:60Z -12") == "ERR time\n"
  })
}
