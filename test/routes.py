#!/usr/bin/env python3
"""Gives the built program its files by every kind of route: names, links, pipes and redirections."""
import itertools
import pathlib
import re
import subprocess
import tempfile

SCAN = "-1 10 0\n1 10 0\n1 10 2\n-1 10 2\n0 9.75 1\n"


def run(command):
    """Runs a line of bash in a new folder. Returns its exit code, its messages and the files."""
    with tempfile.TemporaryDirectory() as name:
        folder = pathlib.Path(name)
        (folder / "scan").write_text(SCAN)
        for file in ["scan", "map", "mesh"]:
            (folder / f"{file}-link").symlink_to(file)

        # This waits for whatever reads the program's pipes too, since they share standard error.
        ran = subprocess.run(
            ["bash", "-o", "pipefail", "-c", f'relief() {{ "$PROGRAM" "$@"; }}; {command}'],
            cwd=folder,
            stdin=subprocess.DEVNULL,
            capture_output=True,
            text=True,
            timeout=60,
        )

        # The map's title is the scan's name, which depends on the route.
        files = {
            path.name: re.sub(r"Relief of [^<]*", "", path.read_text())
            for path in folder.iterdir()
            if not path.is_symlink()
        }
        return ran.returncode, ran.stderr, files


def check_separate_files():
    """While the three files are different, how they're reached changes nothing."""
    expected = run("relief scan 100 -o map --mesh mesh")
    assert expected[0] == 0 and set(expected[2]) == {"scan", "map", "mesh"}, expected

    scans = [
        "relief scan",
        "relief scan-link",
        "relief <(cat scan)",
        "< scan relief /dev/stdin",
        "3< scan relief /dev/fd/3",
        "cat scan | relief /dev/stdin",
    ]
    maps = ["-o map", "-o map-link", "-o >(cat > map)"]
    meshes = ["--mesh mesh", "--mesh mesh-link", "--mesh >(cat > mesh)"]
    printed_maps = ["> map", "| cat > map", "-o /dev/stdout > map", "-o /dev/fd/1 | cat > map"]
    printed_meshes = ["--mesh /dev/stdout > mesh", "--mesh /dev/fd/1 | cat > mesh"]
    outputs = [*itertools.product(meshes, maps + printed_maps), *itertools.product(maps, printed_meshes)]
    commands = [f"{scan} 100 {first} {second}" for scan in scans for first, second in outputs]
    expect_none([command for command in commands if run(command) != expected], commands)


def check_shared_output():
    """However the map and the mesh come to share a file or a pipe, neither is written."""
    standard_output = ["/dev/stdout", "/dev/fd/1", "/dev/fd/3"]
    commands = [
        f"relief scan 100 {map} --mesh {mesh} {sink}"
        for sink, names in [
            ("> map 3>&1", [*standard_output, "map", "map-link"]),
            (">> map 3>&1", [*standard_output, "map", "map-link"]),
            ("3>&1 | cat > map", standard_output),
            ("> >(cat > map) 3>&1", standard_output),
        ]
        for map in ["", *(f"-o {name}" for name in names)]
        for mesh in names
    ]

    def is_refused(command):
        code, message, files = run(command)
        return code == 2 and "are the same file" in message and files == {"scan": SCAN, "map": ""}

    expect_none([command for command in commands if not is_refused(command)], commands)

    # Both can still be thrown away.
    assert run("relief scan 100 --mesh /dev/null > /dev/null")[0] == 0


def check_scan_is_kept():
    """Whichever output leads to the scan, and whatever would go there, the scan stays as it was."""
    outputs = ["-o {}", "--mesh {}", ">> {}", "1<> {}", "2>> {}", "2<> {}", "&>> {}"]
    outputs += ["-o /dev/stdout >> {}", "--mesh /dev/stderr 2>> {}", "--mesh /dev/fd/3 3>> {}"]
    commands = [
        f"ln scan hard; {scan} 100 {options} {output.format(name)}"
        for scan in ["relief scan", "relief scan-link", "< scan relief /dev/stdin"]
        for options in ["", "--max-gap 1", "--facing 90"]  # The last two are refused anyway.
        for output in outputs
        for name in ["scan", "scan-link", "hard"]
    ]

    def is_refused(command):
        code, _, files = run(command)
        return code == 2 and files == {"scan": SCAN, "hard": SCAN}

    expect_none([command for command in commands if not is_refused(command)], commands)


def expect_none(wrong, commands):
    assert not wrong, f"{len(wrong)} of {len(commands)} commands went wrong, such as: {wrong[0]}"


check_separate_files()
check_shared_output()
check_scan_is_kept()
