"""What the scripts share: running the built server, and speaking its two protocols."""
import csv, hmac, os, socket, subprocess, sys, time

PROGRAM, PORT = os.environ["PROGRAM"], int(os.environ["PORT"])

# A script's stations have these fields, and any others that it needs.
COLUMNS = ["id", "latitude", "longitude", "height", "key", "exempt"]


def stamp(seconds):
    return time.strftime("%Y-%m-%dT%H:%M:%SZ", time.gmtime(seconds))


class Server:
    """The built server, for the length of a `with` block.

    It starts with the longest wait, which holds the last three hours' cutoffs open while their
    reports are sent. Their sets are made once it's restarted with a shorter one.
    """

    def __init__(self, stations, *options):
        with open("stations.csv", "w", newline="") as file:
            rows = [[getattr(station, column) for column in COLUMNS] for station in stations]
            csv.writer(file, lineterminator="\n").writerows([COLUMNS] + rows)
        self.options = options

    def __enter__(self):
        self.start("3h")
        return self

    def __exit__(self, *_):
        self.kill()

    def start(self, wait):
        self.process = subprocess.Popen(
            [PROGRAM, "--stations", "stations.csv", "--data", "data", "--wait", wait, *self.options,
             "--udp", f"127.0.0.1:{PORT}", "--tcp", f"127.0.0.1:{PORT}"], stdout=subprocess.PIPE)
        assert self.process.stdout.readline().startswith(b"listening"), "the server didn't start"

    def kill(self):
        self.process.kill()
        self.process.wait()

    def kill_and_restart(self, wait):
        self.kill()
        self.start(wait)

    def shut_down(self):
        """Returns the exit code."""
        self.process.terminate()
        return self.process.wait(30)


def send_reports(stations, times, values):
    """Sends each station's values(station, measured) for each of the times."""
    with socket.socket(socket.AF_INET, socket.SOCK_DGRAM) as udp:
        udp.connect(("127.0.0.1", PORT))
        udp.settimeout(2)
        for measured in times:
            for first in range(0, len(stations), 125):
                send_all(udp, stations[first:first + 125], measured, values)


def send_all(udp, batch, measured, values):
    """Sends each report until it's acknowledged, as a station does."""
    waiting = {}
    for station in batch:
        message = f"OBS {station.id} {stamp(measured)} {values(station, measured)}"
        signature = hmac.digest(station.key.encode(), message.encode(), "sha256").hex()
        waiting[station.id] = f"{message} {signature}".encode()
    for _ in range(30):
        for datagram in waiting.values(): udp.send(datagram)
        try:
            while waiting:
                reply = udp.recv(512).decode().split()
                assert reply[0] == "OK", reply
                if reply[3][:19] == stamp(measured)[:19]: waiting.pop(reply[2], None)
            return
        except socket.timeout:
            pass
    sys.exit("reports weren't acknowledged")


def ask(request):
    """Returns the reply's CSV, or None if there's no such set."""
    with socket.create_connection(("127.0.0.1", PORT), timeout=60) as connection:
        connection.sendall(f"{request}\n".encode())
        stream = connection.makefile("rb")
        header = stream.readline().split()
        if header == [b"ERR", b"no_set"]: return None
        assert header[0] == b"OK", header
        return stream.read(int(header[2])).decode()


def wait_for_set(cutoff):
    began = time.time()
    while (published := ask(f"GET {stamp(cutoff)}")) is None:
        assert time.time() - began < 300, "the set wasn't published"
        time.sleep(0.2)
    return published
