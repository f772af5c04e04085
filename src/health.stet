// GET /healthz, which gets 503 from when the disk refuses a write until a trial one is saved.
import error
import tasks
import server/http { Request, Response }
import server/rules
import ./state { database }
import ./track_routes

// The writes that the disk has refused since it last worked, and about how large the largest was.
pub data Refusals { count: Int = 0, bytes: Size = 0 }

pub locked port DiskHealth = Monitor

pub port type Monitor { refusals: Refusals = Refusals {} }

pub fn Monitor.new() -> Monitor { Monitor {} }

pub fn Monitor.refused(self) -> Refusals { @refusals }

pub fn Monitor.add_refusal(edit self, bytes: Size) {
  @refusals = Refusals { count: @refusals.count + 1, bytes: max(@refusals.bytes, bytes) }
}

// A trial says nothing of a write that was refused after it began.
pub fn Monitor.pass_trial(edit self, tried: Refusals) {
  if @refusals == tried { @refusals = Refusals {} }
}

pub fn add_routes(edit router: http.Router<Text>) {
  router.health("/healthz", () => DiskHealth.refused().count == 0)
  router.background(try_disk)
}

// Every route's failure comes here, and so does the 503 of /healthz itself.
pub fn reply_to_failure(request: Request, failure: error.Error) -> Response {
  if request.may_write() and is_from_disk(failure) {
    DiskHealth.add_refusal(bytes_to_save(request))
  }

  http.coded_errors(request, failure)
}

// The store passes on whichever cause the system gave, so this lists those that aren't the disk's.
fn is_from_disk(failure: error.Error) -> Bool {
  match failure.cause {
    :damaged => true
    :no_memory | :busy | :slow | :timed_out | :not_started | :stopped => false
    else => failure.status is 503 | 507
  }
}

// A nearly full disk may take a small write and refuse a long log, which is saved in up to about
// four times the bytes that it was sent in.
fn bytes_to_save(request: Request) -> Size {
  length = request.header("content-length") catch _ { none }
  4_096 + 4 * (length?.to_int() else 0).clamp(0, track_routes.max_body)
}

fn try_disk() {
  while tasks.sleep(10s) is not :canceled {
    refusals = DiskHealth.refused()
    if refusals.count == 0 { continue }

    save_trial(refusals.bytes) catch _ { continue }
    DiskHealth.pass_trial(refusals)
  }
}

// It adds a row, since the store has a reserve for changes that add nothing.
fn save_trial(bytes: Size) {
  database.change(rules.no_caller(), (state, tx) => {
    state.trials.insert(tx.new_id(), List.filled(bytes, u8(1)))
  })

  database.change(rules.no_caller(), (state, _) => state.trials.clear())
}
