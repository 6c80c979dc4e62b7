"""Skips a script on a machine that lacks what it needs."""
import os
import sys


def skip(reason):
    """Ends the script, which stet then reports as skipped."""
    with open(os.environ["SKIP_FILE"], "w") as file:
        file.write(reason)
    sys.exit()
