#!/usr/bin/env python3
# Runs the built program, $PROGRAM, with its output going to a device that's always full.
import os
import subprocess
import sys

sys.dont_write_bytecode = True
from fake_services import Services, date

if not os.path.exists("/dev/full"):
    with open(os.environ["SKIP_FILE"], "w") as reason:
        reason.write("there's no /dev/full")
    sys.exit()

services = Services(int(os.environ["PORT"]))
services.show([{
    "source": "board", "id": "a", "title": "Registered Nurse", "by": "Banksia Care",
    "region": "Sydney", "day": 0, "last_day": 13, "text": "Lead the night shift.",
}])

with open("/dev/full", "w") as full:
    command = [os.environ["PROGRAM"], "--from", date(0), "--to", date(27)]
    process = services.launch(command, stdout=full, stderr=subprocess.PIPE)
    _, errors = process.communicate()

assert process.returncode == 4, process.returncode
assert b"vacancies: output was lost" in errors, errors
