#!/usr/bin/env python3
"""Has Chromium print craft sheets from the built site, and measures the PDFs.

A page test can apply the print styles, but can't split a page into sheets of paper. To keep the
PDFs, name a folder for them.
"""
import base64, json, os, re, sys, zlib

import chromium

PAPERS = {"A4": (210, 297), "Letter": (215.9, 279.4)}

# Most printers can't reach this near to the paper's edge.
UNPRINTABLE = 6

# The color of a diagram's measure, which is how the diagrams on a page are counted.
MEASURE = (0x12, 0x40, 0x7E)

# These are all made.
TWELVE = [
    ("over", 0, 0, "up"), ("flap", 0, -1, "down"), ("flap", 0, 0, "down"),
    ("behind", -3, 0, "down_right"), ("behind", 3, 0, "down_left"), ("behind", -5, 2, "right"),
    ("behind", 5, 2, "left"), ("flap", 0, 3, "up"), ("flap", 0, -1, "down"),
    ("behind", 0, 4, "up"), ("behind", -4, 2, "right"), ("behind", 4, 2, "left"),
]


def crowded_colony():
    """The last creature has twelve folds by twelve ancestors, and every name is as wide as can be."""
    creatures = []

    def add(genes, parents):
        name = "W" * 19 + "ABCDEFGHIJKLMNOPQRSTUVW"[len(creatures)]
        creatures.append(dict(name=name, face="cornflower", back="mulberry", parents=parents, genes=genes))
        return len(creatures) - 1

    def handed_down(parent):
        for gene in creatures[parent]["genes"]:
            author = parent if gene["origin"] == "own" else gene["origin"]["inherited"][1]
            yield dict(gene, origin={"inherited": [parent, author]})

    child = None
    for style, column, row, toward in TWELVE:
        fold = dict(style=style, line=dict(column=column, row=row, toward=toward))
        founder = add([dict(fold=fold, origin="own")], [])
        if child is None:
            child = founder
        else:
            child = add([*handed_down(child), *handed_down(founder)], [child, founder])
    assert creatures[child]["name"] == "W" * 20
    return dict(album=dict(creatures=creatures), residents=[child], winners=[])


def with_ancestors_replaced(colony):
    """Every ancestor has been let go and has a namesake, which makes its name longer still."""
    creatures = colony["album"]["creatures"]
    ancestors = creatures[:-1]
    namesakes = [dict(creatures[0], name=it["name"]) for it in ancestors]
    return dict(colony, album=dict(creatures=creatures + namesakes), gone=list(range(len(ancestors))))


def print_on(window, paper):
    width, height = (length / 25.4 for length in PAPERS[paper])
    return base64.b64decode(window.ask("Page.printToPDF", paperWidth=width, paperHeight=height)["data"])


def strokes_by_page(pdf):
    """Each line that's drawn, as (color, left, bottom, right, top) in millimeters."""
    objects = dict(re.findall(rb"(\d+) 0 obj\n(.*?)\nendobj", pdf, re.S))
    for page in objects.values():
        if re.match(rb"<</Type /Page\b", page):
            contents = objects[re.search(rb"/Contents (\d+)", page)[1]]
            yield strokes_in(zlib.decompress(contents.split(b"stream\n", 1)[1]).decode("latin-1"))


def strokes_in(contents):
    matrix, color = (25.4 / 72, 0, 0, 25.4 / 72, 0, 0), None
    saved, numbers, points, found = [], [], [], []
    for word in contents.split():
        if re.fullmatch(r"-?[\d.]+", word):
            numbers.append(float(word))
            continue
        a, b, c, d, e, f = matrix
        place = lambda x, y: (a * x + c * y + e, b * x + d * y + f)
        if word == "q":
            saved.append((matrix, color))
        elif word == "Q":
            matrix, color = saved.pop()
        elif word == "cm":
            g, h, i, j, x, y = numbers
            matrix = (a * g + c * h, b * g + d * h, a * i + c * j, b * i + d * j, *place(x, y))
        elif word == "RG":
            color = tuple(round(255 * part) for part in numbers)
        elif word in ("m", "l", "c"):
            points.append(place(*numbers[-2:]))
        elif word == "re":
            x, y, width, height = numbers
            points += [place(x, y), place(x + width, y + height)]
        elif word in ("S", "f", "f*", "n"):
            if word == "S":
                xs, ys = zip(*points)
                found.append((color, min(xs), min(ys), max(xs), max(ys)))
            points = []
        numbers = []
    return found


def check(window, name, side, diagrams, page_count):
    window.click(f"{side // 10} cm")
    window.wait_for(f'document.querySelector(".edge").getAttribute("width") == {side}')
    for paper, (page_width, page_height) in PAPERS.items():
        pdf = print_on(window, paper)
        case = f"{name}-{side}-{paper}"
        if len(sys.argv) > 1:
            with open(os.path.join(sys.argv[1], f"{case}.pdf"), "wb") as kept:
                kept.write(pdf)

        def is_whole(stroke):
            _, left, bottom, right, top = stroke
            return min(left, bottom, page_width - right, page_height - top) >= UNPRINTABLE

        def has(page, width, height):
            return any(abs(it[3] - it[1] - width) < 0.2 and abs(it[4] - it[2] - height) < 0.2
                       for it in page)

        first, *rest = strokes_by_page(pdf)
        assert 1 + len(rest) == page_count, f"{case}: it has {1 + len(rest)} pages"
        assert has(first, side, side), f"{case}: the square isn't its true size"
        assert has(first, 50, 0), f"{case}: the ruler isn't 5 cm"
        assert all(map(is_whole, first)), f"{case}: the first page is cut off"

        # A diagram that's split is drawn on both pages. The finished creature has two measures.
        measures = [it for page in rest for it in page if it[0] == MEASURE]
        assert len(measures) == diagrams + 2, f"{case}: it has {len(measures)} measures"
        assert all(map(is_whole, measures)), f"{case}: a diagram is cut off"


def check_site(window):
    for label in ["Album", "Press into album: Pip", "Unfold Pip", "Fold it for real"]:
        window.click(label)
    for side in [120, 150, 180]:
        check(window, "pip", side, diagrams=6, page_count=2)

    window.run("window.print = () => window.hasPrinted = true")
    window.click("Print")
    window.wait_for("window.hasPrinted")

    window.run(f"localStorage.colony = {json.dumps(json.dumps(crowded_colony()))}")
    window.load()
    window.wait_for('document.body.textContent.includes("WWWW")')

    # What's printed doesn't depend on the screen.
    window.ask("Emulation.setDeviceMetricsOverride", width=360, height=740, deviceScaleFactor=1, mobile=True)
    window.click("Unfold")
    window.click("Fold it for real")
    for side in [120, 180]:
        check(window, "crowded", side, diagrams=12, page_count=3)

    window.run(f"localStorage.colony = {json.dumps(json.dumps(with_ancestors_replaced(crowded_colony())))}")
    window.load()
    window.wait_for('document.body.textContent.includes("the 1st")')
    window.click("Unfold")
    window.click("Fold it for real")
    check(window, "replaced", 180, diagrams=12, page_count=3)


if __name__ == "__main__":
    with chromium.start() as browser, browser.new_pond() as [window]:
        check_site(window)
