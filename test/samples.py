"""What the scripts share: a way to write a sample's file, and to print its report with $PROGRAM."""
import os
import pathlib
import subprocess

EXAMPLES = pathlib.Path(__file__).resolve().parent.parent / "examples" / "queue"
COPPER = 1.5406

ZIRCONIA = """
    17.43 24.05 24.437 28.171 31.455 34.138 34.396 35.281 35.875 38.376 38.547 38.802 39.411
    39.946 40.702 41.128 41.361 43.777 44.797 48.898
""".split()


def write_sample(path, peaks, wavelength=COPPER, submitter="ann"):
    lines = [f"submitter: {submitter}@lab.example", f"wavelength: {wavelength}", *map(str, peaks)]
    pathlib.Path(path).write_text("\n".join(lines) + "\n")


def run_print(path, *options, exit_code=0):
    command = [os.environ["PROGRAM"], "--print", path, *options]
    result = subprocess.run(command, capture_output=True, text=True)
    assert result.returncode == exit_code and bool(result.stdout) == (exit_code == 0), result
    return result
