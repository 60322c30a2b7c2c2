"""Runs the built program, $PROGRAM, for the tests of the view. They start in an empty folder."""
import json
import os
import pathlib
import subprocess

from png_file import read_png

DEMO = pathlib.Path(__file__).resolve().parent.parent / "demo"
DEMO_KIT = json.loads((DEMO / "layout.json").read_text())
DEMO_MOTOR = json.loads((DEMO / "motor.json").read_text())


def spin(layout, motor, pictures, *options):
    """Returns the RGB rows of the PNG that's drawn. `pictures` are the contents of their files."""
    files = {"layout.json": json.dumps(layout).encode(), "motor.json": json.dumps(motor).encode()}
    files.update({f"picture-{number}": picture for number, picture in enumerate(pictures)})
    for name, contents in files.items():
        pathlib.Path(name).write_bytes(contents)
    command = [os.environ["PROGRAM"], "spin", *files, "-o", "view.png", *options]
    with open("report", "w") as report:
        subprocess.run(command, check=True, stdout=report)
    return read_png("view.png")


def last_reported():
    """Returns the last line of the latest run's report."""
    return pathlib.Path("report").read_text().splitlines()[-1]
