#!/usr/bin/env python3
# Shows the saved pages in Chromium, and reads the picture's colors back from the screen.
import json, math, os, re, shutil, struct, subprocess, sys, zlib

PAGE_WIDTH = 1130
CHROMIUM = shutil.which("chromium") or shutil.which("chromium-browser")
if not CHROMIUM:
    with open(os.environ["SKIP_FILE"], "w") as reason:
        reason.write("Chromium isn't installed")
    sys.exit()


def run(camera):
    """Saves the three pages of a bare wall in the folder `lesson`."""
    layers = [{"material": "drywall", "thickness_mm": 13}, {"material": "fiberglass", "thickness_mm": 90}]
    wall = {"width_mm": 1200, "height_mm": 100, "inside_c": 21, "outside_c": -5, "layers": layers, "camera": camera}
    for name, contents in [("wall.json", wall), ("report.json", {"trainee": "Kim", "findings": []})]:
        with open(name, "w") as file:
            json.dump(contents, file)
    command = [os.environ["PROGRAM"], "wall.json", "-o", "lesson", "--grade", "report.json"]
    subprocess.run(command, check=True, stdout=subprocess.DEVNULL)


def read_png(name, height):
    """Returns a screenshot's first rows, with three bytes for each pixel."""
    with open(name, "rb") as file:
        png = file.read()
    width, _, depth, kind = struct.unpack(">IIBB", png[16:26])
    assert (depth, kind) == (8, 2), "expected a screenshot in 8-bit RGB"
    at, packed = 8, b""
    while at < len(png):
        size, tag = struct.unpack(">I4s", png[at:at + 8])
        if tag == b"IDAT":
            packed += png[at + 8:at + 8 + size]
        at += size + 12

    data, stride = zlib.decompress(packed), 3 * width + 1
    rows = [bytes(3 * width)]
    for start in range(0, height * stride, stride):
        method, row, above = data[start], bytearray(data[start + 1:start + stride]), rows[-1]
        for i in range(len(row) if method else 0):
            left, up, corner = (row[i - 3], above[i], above[i - 3]) if i >= 3 else (0, above[i], 0)
            if method == 4:
                guess = min(left, up, corner, key=lambda near: abs(left + up - corner - near))
            else:
                guess = (left, up, (left + up) // 2)[method - 1]
            row[i] = (row[i] + guess) % 256
        rows.append(bytes(row))
    return rows[1:]


def shown(views):
    """For each page and width in `views`, returns the colors on the screen within its picture."""
    html, boxes, top = "<body style='margin: 0'>", [], 0
    for page, width in views:
        with open(f"lesson/{page}.svg") as file:
            photo = re.search(r'<svg x="(.*?)" y="(.*?)" width="(.*?)" height="(.*?)"', file.read())
        x, y, w, h = (float(number) * width / PAGE_WIDTH for number in photo.groups())
        cropped, y = divmod(y, 1)  # A smaller screenshot is quicker to read.
        html += f"<div style='height: {math.ceil(y + h)}px; overflow: hidden'>"
        html += f"<img src='lesson/{page}.svg' width='{width}' style='margin-top: -{cropped}px'></div>"
        # A screen pixel on the picture's border is partly the page's.
        boxes.append((int(x) + 1, int(x + w) - 1, top + int(y) + 1, top + int(y + h) - 1))
        top += math.ceil(y + h)
    with open("views.html", "w") as file:
        file.write(html)

    # These are the test's own pages, and Chromium's sandbox won't start in most containers.
    flags = ["--headless", "--no-sandbox", "--hide-scrollbars", "--user-data-dir=profile"]
    window = f"--window-size={max(width for _, width in views)},{top + 200}"
    command = [CHROMIUM, *flags, window, "--screenshot=screen.png", "views.html"]
    subprocess.run(command, check=True, capture_output=True, timeout=300)
    rows = read_png("screen.png", top)
    return [
        {tuple(row[3 * x:3 * x + 3]) for row in rows[upper:lower] for x in range(left, right)}
        for left, right, upper, lower in boxes
    ]


failures = []


def expect(holds, what, colors):
    if not holds:
        failures.append(f"{what}, in {len(colors)} colors, such as {sorted(colors)[-3:]}")


def scale_colors():
    """The colors along the page's own scale bar."""
    with open("lesson/picture.svg") as file:
        stops = [bytes.fromhex(stop) for stop in re.findall("stop-color='#(.*?)'", file.read())]
    return [
        [low + (high - low) * step / 10 for low, high in zip(start, end)]
        for start, end in zip(stops, stops[1:])
        for step in range(11)
    ]


def is_on(scale, color):
    """Allows for rounding, and for a blend of two shades that are nearly alike."""
    return any(math.dist(color, shade) < 3 for shade in scale)


VIEWS = [(page, width) for page in ["picture", "answers", "graded"] for width in [200, 360, 777, PAGE_WIDTH]]
VIEWS.append(("picture", 2 * PAGE_WIDTH))

for pixels in [320, 1280, 4096]:
    # An even wall is in the middle of its scale, which is this red or the next shade.
    run({"pixels": pixels, "noise_c": 0})
    for view, colors in zip(VIEWS, shown(VIEWS)):
        expect(colors in [{(218, 58, 66)}, {(220, 60, 64)}], f"{pixels} pixels aren't even on {view}", colors)

for pixels in [12, 320, 1280]:
    run({"pixels": pixels})
    scale = scale_colors()
    for view, colors in zip(VIEWS, shown(VIEWS)):
        strays = {color for color in colors if not is_on(scale, color)}
        expect(len(colors) > 1 and not strays, f"{pixels} pixels are off the scale on {view}", strays)

# Four pixels that are far apart on the scale would show many more colors if they were smoothed.
run({"pixels": 4, "noise_c": 5})
for view, colors in zip(VIEWS, shown(VIEWS)):
    expect(len(colors) == 4, f"4 pixels aren't sharp on {view}", colors)

sys.exit("\n".join(failures) or None)
