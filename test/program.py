"""What the scripts here share. It has no #! line, so it isn't run as one of them."""
import os
import subprocess
import time
from collections import namedtuple

START = 16 * 60  # The generated schools' evenings begin at 16:00.

Result = namedtuple("Result", "output errors seconds")


def period(start, end):
    return f"{start // 60:02}:{start % 60:02}-{end // 60:02}:{end % 60:02}"


def run(*arguments, input="", exit_code=0, stdout=subprocess.PIPE):
    """Runs the built program, $PROGRAM, and checks its exit code and that it only takes seconds."""
    began = time.monotonic()
    command = [os.environ["PROGRAM"], *arguments]
    done = subprocess.run(command, input=input.encode(), stdout=stdout, stderr=subprocess.PIPE)
    result = Result((done.stdout or b"").decode(), done.stderr.decode(), time.monotonic() - began)
    assert done.returncode == exit_code, f"{arguments} exited with {done.returncode}: {result.errors}"
    assert result.seconds < 30, "it should take seconds"
    return result
