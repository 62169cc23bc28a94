#!/usr/bin/env python3
"""Fills a site to its quotas, with names of the largest size, and times each report and retest.

Usage: slow/full_site.py PROGRAM [retests]
"""
import contextlib, os, random, socket, subprocess, sys, tempfile, threading, time

TOKEN = "ann-0123456789abcdef"
PAGES, CONTROLS, MOVES = 50, 1_000, 150_000


def name(text):
    return text if text == "body" else text.rjust(256, "x")


def place(page, control):
    return f"{name(f'/{page}')} {name('dialog')} {name(str(control))}"


class Client:
    def __init__(self, port, site):
        self.file = socket.create_connection(("127.0.0.1", port), timeout=300).makefile("rw", encoding="utf-8")
        assert self.ask(f"HELLO {TOKEN} {name(site)}") == "OK"

    def ask(self, line):
        self.file.write(line + "\n")
        self.file.flush()
        return self.file.readline().rstrip("\n")

    def listing(self, line):
        heading = self.ask(line)
        assert heading.startswith("OK "), heading
        return heading, [self.file.readline() for _ in range(int(heading.split()[1]))]


def ring(page):
    """Every control is in one trap, in a shuffled order, so nearly every pair is a detour."""
    order = random.Random(page).sample(range(CONTROLS), CONTROLS)
    yield "LOAD", place(page, order[0])
    for key, step in [("Tab", 1), ("Shift+Tab", -1), ("Escape", 3)]:
        for i in range(1, CONTROLS + 1):
            yield key, place(page, order[i * step % CONTROLS])


def typed_ring(page):
    """A ring whose third key is typed, which steps can do without. Another stays at each control."""
    for key, to in ring(page):
        yield "𝄞" if key == "Escape" else key, to
        if key == "Escape":
            yield "é", to


def tangle(part):
    """One page has all of the site's moves, and no way to its even controls, so searches are long."""
    rng = random.Random(part)
    share = CONTROLS // PAGES
    for control in range(part * share, (part + 1) * share):
        yield "LOAD", place(0, control)
        yield "Tab", place(0, 1)
    for i in range(MOVES // PAGES - share):
        yield f"F{part}-{i}", place(0, rng.randrange(1, CONTROLS, 2))


def knot(part):
    """A tangle in which every other move is to the body."""
    for i, (key, to) in enumerate(tangle(part)):
        yield key, place(0, "body") if key.startswith("F") and i % 2 == 0 else to


def drops(page):
    """Every control drops focus to the body, and nothing is loaded, so steps have to back up."""
    count = CONTROLS - 1
    yield "FOCUS", place(page, 0)
    for key, step in [("Tab", 1), ("Tab", 2), ("Shift+Tab", -1)]:
        for i in range(1, count + 1):
            yield "Enter", place(page, "body")
            yield key, place(page, i * step % count)
    for key in ["F1", "F2", "F3"]:
        yield key, place(page, "body")
        yield "Tab", place(page, 0)


def nests(page):
    """Each control is a loop, with a move to the first page and a dialog as deep as names allow."""
    for control in range(CONTROLS // 2):
        here = f"{name(f'/{page}')} - {name(str(control))}"
        dialog = f"{name(f'/{page}')} {'d/' * 126}{control} {name('close')}"
        yield "LOAD", here
        for key in ["Tab", "Shift+Tab"]:
            yield key, here
        yield "F1", dialog
        yield "F2", dialog
        yield "Escape", here
        yield "Enter", f"{name('/0')} - {name('0')}"


def mended(page):
    """A ring in reading order, whose last Tab goes to the first page, which is the only trap."""
    for key, step in [("Tab", 1), ("Shift+Tab", -1), ("Escape", 3)]:
        yield "LOAD", place(page, 0)
        for i in range(1, CONTROLS + 1):
            yield key, place(0 if key == "Tab" and i == CONTROLS else page, i * step % CONTROLS)


def islands(part):
    """One state has all of the site's places, and each is a loop."""
    for control in range(part * CONTROLS, (part + 1) * CONTROLS):
        for key in ["LOAD", "Tab", "Shift+Tab", "Escape"]:
            yield key, place(0, control)


def chain(part):
    """Those places, but the last, are one long way to the browser, which only Tab can move to."""
    last = PAGES * CONTROLS - 1
    for key in ["Tab", "Down", "Right"]:
        yield "LOAD", place(0, part * CONTROLS)
        for control in range(part * CONTROLS + 1, (part + 1) * CONTROLS + 1):
            if control > last or (control == last and key != "Tab"):
                yield "LOAD", place(0, control - last)
                yield key, place(0, control - last)
            else:
                yield key, place(0, control) if control < last else "- - -"


def in_own_dialog(to):
    """Moves a control to a dialog of its own, on top of the one that it was in."""
    if to == "- - -":
        return to
    page, _, control = to.split()
    return f"{page} {name('wizard/' + control.lstrip('x'))} {control}"


def stuck_steps(part):
    """Each island is in its own dialog."""
    for key, to in islands(part):
        yield key, in_own_dialog(to)


def wizard(part):
    """The chain goes through all of those dialogs, and so does the way out of each."""
    for key, to in chain(part):
        yield key, in_own_dialog(to)


def fill(port, site, walk, pages, last_control=CONTROLS - 1):
    def send(part):
        client = Client(port, site)
        for number, (key, to) in enumerate(walk(part), 1):
            event = f"{key} s{part} {number}" if key in ["LOAD", "FOCUS"] else f"KEY s{part} {number} {key}"
            replies.add(client.ask(f"{event} {to}"))

    client, replies = Client(port, site), set()
    controls = " ".join(name(str(control)) for control in [*range(CONTROLS - 1), last_control])
    for page in range(pages):
        assert client.ask(f"DECLARE {name(f'/{page}')} {name('dialog')} Escape {controls}") == "OK"

    began = time.time()
    threads = [threading.Thread(target=send, args=[part]) for part in range(PAGES)]
    for thread in threads:
        thread.start()
    for thread in threads:
        thread.join()
    assert replies == {"OK"}, replies
    known = next(walk(0))[1]
    assert client.ask(f"KEY s0 {10**6} Tab {known}") == "OK unjoined"
    assert client.ask(f"KEY s0 {10**6 + 1} OneMore {known}") == "ERR full"
    print(f"{site}: filled in {time.time() - began:.1f} s")


def report(port, site):
    """Times each report, and the slowest reply to a helper that sends events meanwhile."""
    def read():
        client = Client(port, site)
        for query in ["STATES", f"MAP {name('/0')} {name('dialog')}", "UNTRIED -", "FINDINGS -"]:
            began = time.time()
            heading, listings[query.split()[0]] = client.listing(query)
            print(f"  {query.split()[0]}: {heading} in {time.time() - began:.1f} s")

    listings, helper, slowest, number = {}, Client(port, "other"), 0, 0
    reader = threading.Thread(target=read)
    reader.start()
    while reader.is_alive():
        began, number = time.time(), number + 1
        assert helper.ask(f"LOAD {site} {number} / - body") == "OK"
        slowest = max(slowest, time.time() - began)
        time.sleep(0.02)
    print(f"  slowest event meanwhile: {slowest:.2f} s")
    return listings["FINDINGS"]


def print_peak_memory(server):
    print(*[line for line in open(f"/proc/{server.pid}/status") if "VmHWM" in line], end="")


@contextlib.contextmanager
def new_server():
    with tempfile.TemporaryDirectory() as folder:
        command = [sys.argv[1], "--listen", "127.0.0.1:0", "--data", f"{folder}/data"]
        environment = {**os.environ, "TOKENS": f"ann:{TOKEN}"}
        server = subprocess.Popen(command, env=environment, stdout=subprocess.PIPE, text=True)
        try:
            yield server, int(server.stdout.readline().rsplit(":", 1)[1])
        finally:
            server.terminate()
        assert server.wait() == 0


def time_reports():
    with new_server() as (server, port):
        fill(port, "rings", ring, PAGES)
        assert report(port, "rings")[0].startswith("trap |")
        fill(port, "tangle", tangle, 1)
        assert report(port, "tangle")
        print_peak_memory(server)
        fill(port, "knot", knot, 1)
        assert report(port, "knot")
        fill(port, "drops", drops, PAGES, "body")
        assert any(line.startswith("jump |") for line in report(port, "drops"))
        print_peak_memory(server)
        fill(port, "nests", nests, 0)
        assert report(port, "nests")[0].startswith("loop |")
        fill(port, "typed", typed_ring, PAGES)
        assert not any("(typed,hidden)" in line for line in report(port, "typed"))
        _, moves = Client(port, "typed").listing(f"MAP {name('/0')} {name('dialog')}")
        assert {line.split(" | ")[1] for line in moves} == {"Tab", "Shift+Tab", "(typed,hidden)"}


def retest(port, site, earlier):
    """Returns the verdicts of the first line and the last."""
    client, began = Client(port, site), time.time()
    heading, first = client.listing(f"RETEST {name(earlier)} -")
    print(f"  RETEST {earlier} on {site}: {heading} in {time.time() - began:.1f} s")
    _, last = client.listing(f"RETEST {name(earlier)} - {int(heading.split()[3]) - 1}")
    return first[0].split()[0], last[0].split()[0]


def time_retests():
    """Each pair of sites has a server to itself, to measure its memory."""
    for before, after, pages, last_control, verdicts in [
        (ring, mended, PAGES, CONTROLS - 1, ("still", "fixed")),
        (drops, drops, PAGES, "body", ("still", "unsure")),
        (islands, chain, 0, CONTROLS - 1, ("retry", "fixed")),
        (stuck_steps, wizard, 0, CONTROLS - 1, ("retry", "fixed")),
    ]:
        with new_server() as (server, port):
            earlier, site = f"{before.__name__}-1", f"{after.__name__}-2"
            fill(port, earlier, before, pages, last_control)
            fill(port, site, after, pages, last_control)
            print_peak_memory(server)
            assert retest(port, site, earlier) == verdicts
            print_peak_memory(server)


if sys.argv[2:] != ["retests"]:
    time_reports()
time_retests()
