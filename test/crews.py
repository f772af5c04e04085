"""What the scripts share: starting the built server, and calling it as a crew would."""
import datetime, http.client, json, os, subprocess, time, urllib.error, urllib.request
from concurrent.futures import ThreadPoolExecutor

DAY = 86400


def start(data, **settings):
    server = subprocess.Popen([os.environ["PROGRAM"]], env=dict(os.environ, DATA=data, **settings),
                              stdout=subprocess.PIPE, stderr=open("server.log", "a"))
    server.stdout.readline()
    return server


def call(token, path, body=None, status=200):
    headers = {"content-type": "application/json"}
    if token:
        headers["authorization"] = "Bearer " + token
    data = None if body is None else json.dumps(body).encode()
    try:
        reply = urllib.request.urlopen(urllib.request.Request(os.environ["URL"] + path, data, headers))
    except urllib.error.HTTPError as refusal:
        reply = refusal
    text = reply.read().decode()
    assert reply.status == status, (path, reply.status, text)
    return json.loads(text) if text.startswith("{") else text


def join(name):
    return call(None, "/join", {"name": name, "password": "a long password"})["token"]


def stamp(at):
    return datetime.datetime.fromtimestamp(int(at), datetime.timezone.utc).isoformat()


def upload(ship, fixes, status=200):
    return call(ship, "/track", {"fixes": [{"at": stamp(at), "lat": lat, "lon": (lon + 180) % 360 - 180}
                                           for at, lat, lon in fixes]}, status)


def drop(ship, note="Ahoy"):
    return "/bottles/" + call(ship, "/bottles", {"note": note}, 201)["id"]


def drop_heap(ship_count, at, lat, lon):
    """Has that many new ships each drop 1,000 bottles at one time and place."""
    def drop_all(n):
        ship = join(f"dropper{n}")
        upload(ship, [(at - 30, lat, lon)])  # A fix at that very time would pass the others' bottles.
        body = json.dumps({"note": "Ahoy", "at": stamp(at)})
        headers = {"content-type": "application/json", "authorization": "Bearer " + ship}
        connection = http.client.HTTPConnection("127.0.0.1", int(os.environ["PORT"]))
        for _ in range(1000):
            connection.request("POST", "/bottles", body, headers)
            reply = connection.getresponse()
            text = reply.read()
            assert reply.status == 201, (reply.status, text)
        connection.close()

    with ThreadPoolExecutor(8) as pool:
        list(pool.map(drop_all, range(ship_count)))


def seconds(text):
    return datetime.datetime.fromisoformat(text.replace("Z", "+00:00")).timestamp()


def time_of(bottle):
    return seconds(bottle["position"]["at"])


def wait_for(condition, seconds=60):
    deadline = time.time() + seconds
    while not condition():
        assert time.time() < deadline, "it never happened"
        time.sleep(0.1)


def timed(what, work):
    began = time.time()
    result = work()
    print(f"{what}: {time.time() - began:.2f} s", flush=True)
    return result
