"""Asks Chromium how it draws things. A script that imports this is skipped without it."""
import html
import json
import pathlib
import re
import shutil
import subprocess

from skipping import skip

CHROMIUM = shutil.which("chromium") or shutil.which("chromium-browser")
if not CHROMIUM:
    skip("Chromium isn't installed")


def evaluate(body, expression):
    """Returns the value of a JavaScript expression, on a page with this body."""
    page = pathlib.Path("page.html").resolve()
    script = f"document.documentElement.textContent = JSON.stringify({expression})"
    page.write_text(f"<meta charset=utf-8><body>{body}<script>{script}</script>", encoding="utf-8")

    # Its sandbox won't start as root, and the page is the test's own.
    flags = ["--headless", "--no-sandbox", "--disable-gpu", f"--user-data-dir={page.parent}/profile"]
    command = [CHROMIUM, *flags, "--dump-dom", page.as_uri()]
    shown = subprocess.run(command, capture_output=True, encoding="utf-8", timeout=120, check=True)
    return json.loads(html.unescape(re.search("<html>(.*)</html>", shown.stdout, re.S)[1]))
