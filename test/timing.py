"""Times the built program, for the scripts in this folder."""
import os
import subprocess


def children_time():
    return os.times().children_user + os.times().children_system


def timed_run(arguments, timeout=60):
    """Saves the map as map.svg. Returns the summary, and the processor's time, which a busy machine
    changes less than the clock's."""
    before = children_time()
    command = [os.environ["PROGRAM"], *arguments.split(), "-o", "map.svg"]
    ran = subprocess.run(command, check=True, capture_output=True, text=True, timeout=timeout)
    return ran.stderr, children_time() - before
