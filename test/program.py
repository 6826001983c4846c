"""Runs the built program, $PROGRAM, for the scripts."""
import os
import pathlib
import resource
import shlex
import subprocess
from typing import NamedTuple

PROGRAM = os.path.abspath(os.environ["PROGRAM"])
GOLDEN = pathlib.Path(__file__).resolve().parent / "golden"


class Outcome(NamedTuple):
    code: int
    output: bytes
    errors: str

    @property
    def complaint(self):
        """The program's own lines. The runtime reports on a trial that runs out of memory too, and
        in a test build, on one that takes long."""
        return "\n".join(line for line in self.errors.splitlines() if line.startswith("ruled:"))

    def ends_with_complaint(self):
        """Whether nothing follows the complaint, or if there's none, nothing was said at all."""
        return self.errors.rstrip("\n").rpartition("\n")[2] == self.complaint


def outcome_of(command, megabytes=None, timeout=120, **options):
    """The program is told that it has so many megabytes. Other options are subprocess.run's."""
    memory = {"STET_MEMORY": f"{megabytes}M"} if megabytes else {}
    done = subprocess.run(command, env=os.environ | memory, timeout=timeout, check=False,
                          **{"stdout": subprocess.PIPE, "stderr": subprocess.PIPE} | options)
    return Outcome(done.returncode, done.stdout, done.stderr.decode())


def run(*arguments, **options):
    """Runs a command that may be refused, but mustn't hang."""
    return outcome_of([PROGRAM, *arguments], **options)


def shell(line, **options):
    """Does the same through the shell, for arguments that come with redirections."""
    return outcome_of(f"{shlex.quote(PROGRAM)} {line}", shell=True, **options)


def ruled(*arguments, **options):
    """Runs a command that has to succeed, however large its work, and returns its output."""
    outcome = run(*arguments, timeout=None, **options)
    assert outcome.code == 0, (arguments, outcome.code, outcome.errors)
    return outcome.output


class ProcessorTime:
    """Measures the commands in a `with` block by their processor time, which other work on the
    machine affects least. `user` is in seconds, and `total` adds the kernel's."""

    def __enter__(self):
        self.before = resource.getrusage(resource.RUSAGE_CHILDREN)
        return self

    def __exit__(self, *_):
        after = resource.getrusage(resource.RUSAGE_CHILDREN)
        self.user = after.ru_utime - self.before.ru_utime
        self.total = self.user + after.ru_stime - self.before.ru_stime


def packed_size(drawing):
    """Also checks that the drawing comes back."""
    packed = ruled("pack", "-", "-", input=drawing)
    assert ruled("unpack", "-", "-", input=packed) == drawing
    return len(packed)


def check_sizes(sheets):
    """Each sheet is a name, a drawing, and the most bytes that it may pack to."""
    too_large = []
    for name, drawing, limit in sheets:
        size = packed_size(drawing)
        print(f"{name}: {size} bytes, of at most {int(limit)}")
        if size > limit:
            too_large.append(name)
    assert not too_large, f"{len(too_large)} are too large: {too_large}"
