"""Runs a built server and calls it, for the scripts beside this one."""
import contextlib, http.cookiejar, json, os, re, socket, subprocess, time, urllib.request, uuid

PASSWORD = "a-long-password"

with socket.socket() as probe:
    probe.bind(("127.0.0.1", 0))
    PORT = probe.getsockname()[1]


def wait_for(log, pattern):
    for _ in range(200):
        if found := re.search(pattern, log.read_text()):
            return found
        time.sleep(0.1)
    raise AssertionError(f"the log doesn't have {pattern}:\n{log.read_text()}")


@contextlib.contextmanager
def running(program, work):
    log = work / "log"
    settings = dict(
        os.environ, PORT=str(PORT), DATA=str(work / "data"), SMTP="log",
        ADMIN_EMAIL="admin@example.com", ADMIN_PASSWORD=PASSWORD,
    )
    with log.open("w") as output:
        server = subprocess.Popen([program], env=settings, stdout=output, stderr=output)
    try:
        yield server, log
    finally:
        server.terminate()
        server.wait()


def client():
    opener = urllib.request.build_opener(
        urllib.request.ProxyHandler({}),
        urllib.request.HTTPCookieProcessor(http.cookiejar.CookieJar()),
    )

    def call(export, **arguments):
        headers = {"content-type": "application/json", "idempotency-key": uuid.uuid4().hex}
        address = f"http://127.0.0.1:{PORT}/_calls/{export}"
        request = urllib.request.Request(address, json.dumps(arguments).encode(), headers)
        return json.load(opener.open(request, timeout=20))

    return call


def join(call, name, log):
    person = dict(name=name, email=f"{name.lower()}@example.com", password=PASSWORD)
    call("account/join", **person, code=None)
    call("account/join", **person, code=wait_for(log, r'code to join"\n.* (\S+)\n')[1])
