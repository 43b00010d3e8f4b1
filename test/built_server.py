"""Starts the built server and calls it, for the scripts beside this file."""
import contextlib, json, os, subprocess, time, urllib.error, urllib.request

URL = os.environ["URL"]


class Refused(Exception):
    """A call that the server turned down. Its text is the message that the page would show."""


@contextlib.contextmanager
def running(log=None, **settings):
    """Runs the server with these settings. Its output goes to `log`, if that's given."""
    process = subprocess.Popen([os.environ["PROGRAM"]], env={**os.environ, **settings}, stdout=log, stderr=log)
    try:
        deadline = time.monotonic() + 30
        while not is_up():
            assert process.poll() is None and time.monotonic() < deadline, "it didn't start"
            time.sleep(0.1)
        yield
    finally:
        process.terminate()
        process.wait()


def is_up():
    with contextlib.suppress(OSError):
        return urllib.request.urlopen(f"{URL}/healthz").status == 200


def visitor(address=None):
    """Returns a function that makes a call as one phone would, and keeps its session.

    `address` is the phone's own, as a proxy would report it.
    """
    headers = {"content-type": "application/json", "origin": URL}
    if address:
        headers["x-forwarded-for"] = address

    def call(path, **arguments):
        request = urllib.request.Request(f"{URL}/_calls/{path}", json.dumps(arguments).encode(), headers)
        try:
            with urllib.request.urlopen(request) as reply:
                if "set-cookie" in reply.headers:
                    headers["cookie"] = reply.headers["set-cookie"].split(";")[0]
                return json.load(reply)
        except urllib.error.HTTPError as error:
            body = json.load(error)
            raise Refused(body.get("message", body)) from error

    return call


def signed_in(login, address=None):
    call = visitor(address)
    call("account/sign_in", email=f"{login}@example.com", password="a-password")
    return call


def outcome(call, path, **arguments):
    """Returns the call's result, or the message that it's refused with."""
    try:
        return call(path, **arguments)
    except Refused as refusal:
        return str(refusal)
