// Sending a write again, after its reply was lost.
import server/scenarios { kill, move_clock, start, wait }
import ../globe { day, hour, minute }
import ../main { with_server }
import ./helpers {
  Write, drop, find_and_sail_away, now, pass, send, sign_up, upload, with_retry_key,
}

test "a drop that's retried at the next connection, days later, makes one bottle" with scenarios {
  with_server(() => {
    (ann, time) = (sign_up("ann"), now())
    _ = upload(ann, [(time, 0.0, -140.0)])
    id = drop(with_retry_key("ann"), time).text_at("id")
    pass(3 * day)
    expect drop(with_retry_key("ann"), time).text_at("id") == id
    expect ann.get("/bottles").int_at("bottles.size") == 1
  })
}

// A crew may be out of touch for as long as its fixes are still taken.
test "any write that's retried within a year succeeds, and does nothing more" with scenarios {
  set_time_limit(5m)
  signed_in_writes = Write.all.filter(it => it is not :join | :log_in)
  (write, days) = (each(signed_in_writes), each(0, 2, 40, 365))
  with_server(() => {
    (bottle, time) = (find_and_sail_away(sign_up("ann"), sign_up("bo")), now())
    var outcomes = List<(Int, Int, Text)>()
    for delay in [minute, days * day + hour] {
      kill()
      move_clock(Duration.from_seconds(delay))
      start([])
      wait(5s)
      (bo, moderator) = (with_retry_key("bo"), with_retry_key("mod"))
      reply = send(write, bo, moderator, bottle, time)
      lines = moderator.get("/moderation/lines").json_at("lines")
      outcomes.push((reply.status(), bo.get("/track").int_at("points.size"), lines))
    }

    expect outcomes[0].0 < 300 and outcomes[1] == outcomes[0]
  })
}

test "an upload uses up none of its ship's retry keys" with scenarios {
  with_server(() => {
    _ = sign_up("ann")
    (ann, time) = (with_retry_key("ann"), now())
    for at in [time - hour, time] { expect upload(ann, [(at, 0.0, -140.0)]).int_at("added") == 1 }
    expect drop(ann, time).status() == 201
  })
}
