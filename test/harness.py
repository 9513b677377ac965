"""What the scripts here share: how to run the built program, and the example's layout and files."""
import os
import subprocess
import sys
from pathlib import Path

EXAMPLE = Path(__file__).resolve().parent.parent / "example"
sys.dont_write_bytecode = True
sys.path.insert(0, str(EXAMPLE))
from make_crew import installs, make_crew, record, write, zeroed

INSTALLS = EXAMPLE / "installs.layout"


def command(folder, layout=INSTALLS, restore=None):
    return [os.environ["PROGRAM"], layout, folder] + (["--restore", restore] if restore else [])


def run(folder, exit_code, layout=INSTALLS, restore=None, timeout=60, **options):
    """Runs the program to its end and checks its exit code. The options are subprocess.run's."""
    options = {"stdout": subprocess.PIPE, "stderr": subprocess.PIPE, **options}
    done = subprocess.run(command(folder, layout, restore), text=True, timeout=timeout, **options)
    end_of_report = (done.stdout or "")[-2000:]
    assert done.returncode == exit_code, (done.args, done.returncode, done.stderr, end_of_report)
    return done


def layout_ignoring(patterns):
    """Writes the example's layout with an `ignore` line, and returns its path."""
    path = Path("ignoring.layout")
    path.write_text(f"ignore {patterns}\n{INSTALLS.read_text()}")
    return path
