"""Stops the thread of the given process that's in a long computation, as a debugger would, and holds
it until the process ends. The other threads run on."""
import ctypes
import os
import pathlib
import signal
import sys
import time

PTRACE_DETACH, PTRACE_SEIZE, PTRACE_INTERRUPT = 17, 0x4206, 0x4207
WAIT_FOR_THREADS = 0x40000000
libc = ctypes.CDLL(None, use_errno=True)
threads = pathlib.Path(f"/proc/{sys.argv[1]}/task")
signal.alarm(90)


def ptrace(request, thread):
    if libc.ptrace(request, thread, None, None) != 0:
        error = ctypes.get_errno()
        raise OSError(error, os.strerror(error))


def user_ticks(thread):
    return int((threads / f"{thread}/stat").read_text().rpartition(")")[2].split()[11])


def busy_thread():
    before = {int(path.name): user_ticks(path.name) for path in threads.iterdir()}
    while True:
        time.sleep(0.01)
        for thread, ticks in before.items():
            if user_ticks(thread) >= ticks + 5:
                return thread


while True:
    thread = busy_thread()
    try:
        ptrace(PTRACE_SEIZE, thread)
    except PermissionError:
        pathlib.Path(os.environ["SKIP_FILE"]).write_text("this machine doesn't allow ptrace")
        sys.exit()
    ptrace(PTRACE_INTERRUPT, thread)
    os.waitpid(thread, WAIT_FOR_THREADS)

    # A thread that's in a system call may have finished its work.
    if (threads / f"{thread}/syscall").read_text().startswith("-1 "):
        break
    ptrace(PTRACE_DETACH, thread)

os.waitpid(thread, WAIT_FOR_THREADS)
