"""Runs the built program and Chromium, for the scripts beside it. It isn't a test itself."""
import html, json, os, re, shutil, subprocess, sys


def skip_without_chromium():
    if not shutil.which("chromium"):
        with open(os.environ["SKIP_FILE"], "w") as reason:
            reason.write("Chromium isn't installed")
        sys.exit(0)


def picture_of(family):
    """Returns the SVG that the program draws for the text of a family's file."""
    return subprocess.run(
        [os.environ["PROGRAM"], "-"], input=family.encode(), stdout=subprocess.PIPE, check=True
    ).stdout.decode()


def _open_page(body, script, *flags):
    with open("page.html", "w", encoding="utf-8") as page:
        # The animation's clock only starts once the page has loaded.
        page.write(
            f"<meta charset=utf-8><body style='margin:0'>{body}"
            f"<script>onload = () => setTimeout(() => {{{script}}})</script>"
        )

    # The page holds nothing but a test's own pictures, and Chromium's sandbox can't start as root.
    return subprocess.run(
        ["chromium", "--headless", "--no-sandbox", "--user-data-dir=profile", "--virtual-time-budget=1000",
         *flags, "page.html"],
        capture_output=True, check=True, timeout=120,
    ).stdout.decode()


def evaluated(script, body=""):
    """Runs some JavaScript in a page, and gives back what it returns."""
    dom = _open_page(body, f"document.body.textContent = JSON.stringify((() => {{{script}}})())", "--dump-dom")
    return json.loads(html.unescape(re.search(r"<body[^>]*>(.*)</body>", dom, re.S).group(1)))


def screenshot(script, body, width, height):
    """Returns a PNG of a page, once some JavaScript has run in it."""
    _open_page(
        body, script,
        "--force-color-profile=srgb", "--hide-scrollbars", f"--window-size={width},{height}", "--screenshot=shot.png",
    )
    with open("shot.png", "rb") as shot:
        return shot.read()
