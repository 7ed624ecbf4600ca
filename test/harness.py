# How the scripts in this folder start the built server, and talk to it.
import contextlib, os, socket, subprocess

PORT = int(os.environ["PORT"])


def token(planner):
    return f"{planner}-0123456789abcdef"


# Runs the server in London, and kills it when the block ends.
@contextlib.contextmanager
def running_server(planners, data="data", supervisor="sue"):
    tokens = ",".join(f"{name}:{token(name)}" for name in planners)
    flags = ["--listen", f"127.0.0.1:{PORT}", "--zone", "Europe/London", "--supervisor", supervisor, "--data", data]
    server = subprocess.Popen(
        [os.environ["PROGRAM"]] + flags, env={**os.environ, "PLANNERS": tokens}, stdout=subprocess.PIPE
    )
    try:
        assert server.stdout.readline().startswith(b"listening")
        yield server
    finally:
        server.kill()
        server.wait()


# A connection that has signed in. `greeting` is all that arrived up to the reply to its LOGIN.
class Planner:
    def __init__(self, name):
        self.socket = socket.create_connection(("127.0.0.1", PORT), timeout=120)
        self.lines = self.socket.makefile()
        self.greeting = self.ask(f"LOGIN {token(name)}")

    def read(self):
        line = self.lines.readline()
        assert line, "the server closed the connection"
        return line.rstrip("\n")

    # Returns all that arrives, up to and including the reply.
    def ask(self, command, expected="OK"):
        self.socket.sendall(f"{command}\n".encode())
        lines = [self.read()]
        while not lines[-1].startswith(("OK", "ERR")):
            lines.append(self.read())
        assert lines[-1].startswith(expected), (command[:80], lines[-1])
        return lines
