"""What the scripts share: starting the built server, and calling it as a crew would."""
import contextlib, datetime, http.client, json, os, subprocess, time, urllib.error, urllib.request
from concurrent.futures import ThreadPoolExecutor

DAY = 86400
PASSWORD = "a long password"


@contextlib.contextmanager
def serving(data, popen_options=None, **settings):
    """Runs the server on that folder. When the block ends, it kills the server and waits for it."""
    with open("server.log", "a") as log:
        options = {"stdout": subprocess.PIPE, "stderr": log, **(popen_options or {})}
        server = subprocess.Popen([os.environ["PROGRAM"]], env=dict(os.environ, DATA=data, **settings), **options)
    try:
        server.stdout.readline()  # It prints a line once it's listening.
        yield server
    finally:
        server.kill()
        server.wait()


def expect_refused_start(data, **settings):
    with serving(data, **settings) as server:
        assert server.wait(30) == 2, settings


def send(token, path, body=None):
    """Returns the reply's status and its body. A request with a body is a POST."""
    headers = {"content-type": "application/json"}
    if token:
        headers["authorization"] = "Bearer " + token
    data = None if body is None else json.dumps(body).encode()
    try:
        reply = urllib.request.urlopen(urllib.request.Request(os.environ["URL"] + path, data, headers))
    except urllib.error.HTTPError as refusal:
        reply = refusal
    text = reply.read().decode()
    return reply.status, json.loads(text) if text.startswith("{") else text


def expect(status, reply):
    """Returns the body of a reply that has to have this status."""
    actual, body = reply
    assert actual == status, reply
    return body


def call(token, path, body=None, status=200):
    return expect(status, send(token, path, body))


def join(name):
    return call(None, "/join", {"name": name, "password": PASSWORD})["token"]


def log_in(name):
    return call(None, "/login", {"name": name, "password": PASSWORD})["token"]


def stamp(at):
    return datetime.datetime.fromtimestamp(int(at), datetime.timezone.utc).isoformat()


def send_upload(ship, fixes):
    return send(ship, "/track", {"fixes": [{"at": stamp(at), "lat": lat, "lon": (lon + 180) % 360 - 180}
                                           for at, lat, lon in fixes]})


def upload(ship, fixes, status=200):
    return expect(status, send_upload(ship, fixes))


def send_drop(ship, note="Ahoy", at=None):
    return send(ship, "/bottles", {"note": note} if at is None else {"note": note, "at": stamp(at)})


def drop(ship, note="Ahoy", at=None):
    """Returns the new bottle's address."""
    return address_of(expect(201, send_drop(ship, note, at)))


def address_of(bottle):
    return "/bottles/" + bottle["id"]


def drop_heap(ship_count, at, lat, lon):
    """Has that many new ships each drop 1,000 bottles at one time and place."""
    def drop_all(n):
        ship = join(f"dropper{n}")
        upload(ship, [(at - 30, lat, lon)])  # A fix at that very time would pass the others' bottles.
        body = json.dumps({"note": "Ahoy", "at": stamp(at)})
        headers = {"content-type": "application/json", "authorization": "Bearer " + ship}
        connection = http.client.HTTPConnection("127.0.0.1", int(os.environ["PORT"]))
        for _ in range(1000):
            connection.request("POST", "/bottles", body, headers)
            reply = connection.getresponse()
            text = reply.read()
            assert reply.status == 201, (reply.status, text)
        connection.close()

    with ThreadPoolExecutor(8) as pool:
        list(pool.map(drop_all, range(ship_count)))


def seconds(text):
    return datetime.datetime.fromisoformat(text.replace("Z", "+00:00")).timestamp()


def time_of(bottle):
    return seconds(bottle["position"]["at"])


def wait_for(condition, seconds=60):
    deadline = time.time() + seconds
    while not condition():
        assert time.time() < deadline, "it never happened"
        time.sleep(0.1)


def wait_for_drift(ship, limit=60, address=None, or_status=None):
    """Waits until the ship's bottles, or just the one at `address`, have caught up, and returns them.

    One has caught up when it has drifted to the time of this call, or has stopped with `or_status`.
    """
    now, bottles = int(time.time()), []

    def have_caught_up():
        bottles[:] = [call(ship, address)] if address else call(ship, "/bottles?limit=1000")["bottles"]
        return bottles and all(time_of(it) >= now or it["status"] == or_status for it in bottles)

    wait_for(have_caught_up, limit)
    return bottles


def timed(what, work):
    began = time.time()
    result = work()
    print(f"{what}: {time.time() - began:.2f} s", flush=True)
    return result
