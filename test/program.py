"""Starts the built program, $PROGRAM, for the scripts beside this file."""
import json
import os
import subprocess
import uuid

PORTS = {"http": int(os.environ["PORT"]), "https": int(os.environ["PORT"]) + 1}

# Each judge's device, by its URL's path. A script's server looks them up here, and decides what a
# device is. Every run has paths of its own, so that its requests can't reach another run's devices.
devices = {}


def write_panel(panel, scheme="http"):
    """Takes each judge's device by name, and returns the name of a new panel's file."""
    run_id = uuid.uuid4().hex
    judges = []
    for name, device in panel.items():
        path = f"/{run_id}/{name}"
        devices[path] = device
        judges.append({"name": name, "url": f"{scheme}://127.0.0.1:{PORTS[scheme]}{path}"})
    with open(f"{run_id}.json", "w") as file:
        json.dump({"judges": judges}, file)
    return file.name


def start(panel_file, deadline, options="", stdout=subprocess.PIPE, stderr=subprocess.PIPE):
    command = [os.environ["PROGRAM"], panel_file, "dive-7", "--max-spread", "1.5"]
    command += [*options.split(), "--deadline", deadline]
    return subprocess.Popen(command, stdout=stdout, stderr=stderr, text=True)
