// What GET /healthz says as the disk fails and recovers.
import server/scenarios { DiskFault, anonymous, becomes_true, consistently, set_disk_fault, wait }
import ../globe { hour }
import ../main { with_server }
import ./helpers { Write, find_and_sail_away, log_in, now, refusal, send, sign_up, upload }

fn health_status() -> Int { anonymous().get("/healthz").status() }

test "the server is unhealthy from when a full disk refuses an upload until there's room"
    with scenarios {
  with_server(() => {
    (tern, fixes) = (sign_up("Tern"), [(now(), 0.0, -140.0)])
    expect refusal(upload(tern, [(now() + hour, 0.0, -140.0)])) == "400 bad_time"
    expect consistently(30s, () => health_status() == 200)

    set_disk_fault(:full)
    expect upload(tern, fixes).status() == 507
    expect becomes_true(30s, () => health_status() == 503)
      and consistently(2m, () => health_status() == 503)
    expect tern.get("/track").status() == 200

    set_disk_fault(:ok)
    expect becomes_true(30s, () => health_status() == 200)
    expect upload(tern, fixes).int_at("added") == 1
  })
}

test "the server is unhealthy just while the disk refuses a write, whichever that was"
    with scenarios {
  set_time_limit(5m)
  (write, fault) = (each(Write.all), each(DiskFault.full, DiskFault.error))
  with_server(() => {
    (ann, bo, moderator) = (sign_up("ann"), sign_up("bo"), log_in("mod"))
    (bottle, t) = (find_and_sail_away(ann, bo), now())
    set_disk_fault(fault, optional: true)
    expected = if send(write, bo, moderator, bottle, t).status() >= 500 { 503 } else { 200 }
    wait(29s)
    expect health_status() == expected

    set_disk_fault(:ok)
    wait(29s)
    expect health_status() == 200 and upload(ann, [(now(), 0.0, -140.0)]).status() == 200
  })
}
