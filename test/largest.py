#!/usr/bin/env python3
"""Runs the built server on the largest pages that it allows, and kills it to see what it kept."""
import json
import os
import subprocess
import time
import urllib.error
import urllib.request

MAX_BYTES, MAX_COMMENTS, MAX_SECTIONS, MAX_WATCHES = 2 << 20, 5_000, 2_000, 5_000
PASSWORD = "a long password"


def start():
    settings = dict(os.environ, ADMIN_NAME="Root", ADMIN_PASSWORD=PASSWORD)
    server = subprocess.Popen([os.environ["PROGRAM"]], env=settings, stdout=subprocess.PIPE)
    assert server.stdout.readline(), "the server didn't start"
    return server


def call(token, method, path, body=None, expected=200):
    headers = {"Content-Type": "application/json"}
    if token:
        headers["Authorization"] = "Bearer " + token
    data = None if body is None else json.dumps(body).encode()
    request = urllib.request.Request(os.environ["URL"] + path, data, headers, method=method)
    began = time.monotonic()
    try:
        response = urllib.request.urlopen(request, timeout=60)
    except urllib.error.HTTPError as refusal:
        response = refusal
    reply = response.read()
    if time.monotonic() - began > 0.1:
        print(f"{time.monotonic() - began:5.2f} s {method} {path}")
    allowed = expected if isinstance(expected, tuple) else (expected,)
    assert response.status in allowed, (method, path, response.status, reply[:200])
    return json.loads(reply) if reply else None


def join(name):
    return call(None, "POST", "/join", {"name": name, "password": PASSWORD})["token"]


def log_in_root():
    return call(None, "POST", "/login", {"name": "Root", "password": PASSWORD})["token"]


revisions = {}


def save(token, title, text, expected=200):
    body = {"base_revision": revisions.get(title, 0), "text": text}
    saved = call(token, "PUT", "/pages/" + title, body, expected)
    if expected == 200:
        revisions[title] = saved["revision"]
        return len(saved["new_comments"])


def signed(name, minute):
    at = time.gmtime(1_700_000_000 + 60 * minute)
    return f"{name} {time.strftime('%H:%M, %d %B %Y', at)} (UTC)"


def discussion(heading, word, comment_count):
    """Bo's comments, dealt out among the most sections that a page may have."""
    lines = []
    for section in range(MAX_SECTIONS):
        marks = "=" * (2 + section % 5)
        lines.append(f"{marks} {heading} {section} {marks}")
        for depth, number in enumerate(range(section, comment_count, MAX_SECTIONS)):
            words = " ".join(f"{(number + 1) * n % 9973}" for n in range(1, 73))
            lines.append(f"{':' * depth}{word} {words} {signed('Bo', number)}")
    text = "\n".join(lines) + "\n"
    assert len(text) <= MAX_BYTES
    return text.ljust(MAX_BYTES)


def count(token, path):
    total, cursor = 0, ""
    while cursor is not None:
        part = call(token, "GET", f"{path}?limit=200&from={cursor}")
        total, cursor = total + len(part["items"]), part["next"]
    return total


def plant(forger, prefix, page):
    """Saves these pages on sandboxes until one is refused."""
    for number in range(100):
        body = {"base_revision": 0, "text": page(f"{prefix}.{number}")}
        if "error" in call(forger, "PUT", f"/pages/{prefix}.{number}", body, expected=(200, 422, 429)):
            return
    raise AssertionError("the forger was never refused")


def reply_to_planted_signatures(bo):
    shapes = {
        "Long": lambda key, name: f"{key} {'a b c d ' * 250_000}{name}",
        "Ornate": lambda key, name: f"{key} [[User talk:Bo]]{'[[a]]' * 400_000}</b>{name[2:]}",
        "Short": lambda key, name: "".join(f"{key}.{n} {name}\n" for n in range(400)),
    }
    for minute, (shape, page) in enumerate(shapes.items()):
        name = signed("Bo", MAX_COMMENTS + minute)
        for forger in (f"Mal{shape}", f"Moe{shape}"):
            plant(join(forger), forger, lambda key: page(key, name))
        assert save(bo, shape, f":Last.\n:Always. {name}") == 1


def watch_and_mention():
    """Each comment of the fullest page pings fifty watchers, one of whom has muted its writer."""
    names = [f"W{number}" for number in range(50)]
    watchers, pest, titles = [join(name) for name in names], join("Pest"), MAX_WATCHES - 1
    for watcher in watchers:
        call(watcher, "PUT", "/watches/Pings", expected=204)
    keen, deaf = watchers[:2]
    for number in range(titles):
        call(keen, "PUT", f"/watches/{number}", expected=204)
    call(keen, "PUT", "/watches/More", expected=409)
    call(keen, "PUT", "/watches/Pings", expected=204)
    call(deaf, "PUT", "/mutes/Pest", expected=204)

    lines, ping = [], "{{ping|" + "|".join(names) + "}}"
    for number in range(MAX_COMMENTS):
        start = f"== {number} ==\n" if number < MAX_SECTIONS else ":"
        lines.append(f"{start}{ping} {number} {'so ' * 55}{signed('Pest', number)}\n")
    assert save(pest, "Pings", "".join(lines).ljust(MAX_BYTES)) == MAX_COMMENTS
    call(deaf, "DELETE", "/mutes/Pest", expected=204)
    assert count(keen, "/inbox") == MAX_COMMENTS and count(deaf, "/inbox") == 0

    # An ended watch doesn't count, though what it brought is still in the inbox.
    call(keen, "DELETE", "/watches/Pings", expected=204)
    call(keen, "PUT", "/watches/More", expected=204)
    assert count(keen, "/watches") == MAX_WATCHES
    newest = call(keen, "GET", "/inbox")["items"][0]
    call(keen, "POST", "/inbox/clear", {"through": newest["id"]}, 204)
    assert count(keen, "/inbox") == 0


def mention_awkwardly():
    """One comment has a page's worth of markup that's unclosed, nested or repeated."""
    repeated = "[[User: [[User:Cy]] {{ping| |Cy | x a\n <nowiki> <!-- < <!---->".split(" ")
    shapes = [(piece, "") for piece in repeated] + [("{{ping|", "}}"), ("{{", "}}")]
    for number, (opener, closer) in enumerate(shapes):
        name, times = f"Ed{number}", (MAX_BYTES - 100) // len(opener + closer)
        text = "{{ping|Cy|" + opener * times + closer * times + "}} " + signed(name, 0)
        body = {"base_revision": 0, "text": text}
        saved = call(join(name), "PUT", f"/pages/Markup{number}", body)
        assert saved["mentioned"] == ([] if (opener, closer) == ("{{ping|", "") else ["Cy"])


def sign_with_tildes():
    """The fullest page is signed in one save, and pages of nothing but tildes are tried."""
    name = "T" * 64
    signer, links = join(name), f"[[User:{name}|{name}]] ([[User talk:{name}|talk]])"
    room = MAX_BYTES // MAX_COMMENTS - len(f"{links} 00:00, 30 September 2027 (UTC)\n")
    lines = [(f"== {n} ==\n" if n < MAX_SECTIONS else ":") + f"{n} " for n in range(MAX_COMMENTS)]
    text = "".join((line + "so " * room)[:room] + "~~~~\n" for line in lines)
    saved = call(signer, "PUT", "/pages/Tildes", {"base_revision": 0, "text": text})
    assert saved["signed"] == len(saved["new_comments"]) == MAX_COMMENTS
    stored = call(None, "GET", "/pages/Tildes")["text"]
    signature = stored[room:].split("\n")[0]
    assert signature.startswith(links) and stored == text.replace("~~~~", signature)

    save(signer, "Marks", "~~~~\n" * (MAX_BYTES // 5), expected=413)
    for text in ["~" * MAX_BYTES, "~~~~ " * (MAX_BYTES // 5) + ".", "~~~~".ljust(MAX_BYTES - 1) + "."]:
        assert save(signer, "Marks", text) == 0
        assert call(None, "GET", "/pages/Marks")["text"] == text


def repeat_within_a_minute():
    """The fullest page is signed twice, and its twins are moved in both orders and removed."""
    signer, mover = join("Twin"), join("Mover")
    lines = [(f"== {n} ==\n" if n < MAX_SECTIONS else ":") for n in range(MAX_COMMENTS)]
    for shape, words in {"Apart": lambda n: f"{n} {'so ' * 105}", "Same": lambda n: "Done. "}.items():
        text = "".join(f"{line}{words(n)}~~~~\n" for n, line in enumerate(lines))
        first, second, archive = (f"{shape}{suffix}" for suffix in ("1", "2", "Archive"))
        assert [save(signer, title, text) for title in (first, second)] == [MAX_COMMENTS] * 2
        stored = call(None, "GET", "/pages/" + second)["text"]
        for title, text in [(archive, stored), (second, ""), (archive, ""), (second, stored)]:
            assert save(mover, title, text) == 0
        assert all(edit["editor"] != "Mover" for edit in call(log_in_root(), "GET", "/admin/edits")["items"])
        signer, mover = join("Twin" + shape), join("Mover" + shape)  # Each has its own quota.


def sign_below_many_lines():
    """A page has the most lines, which two people saved, and is turned over before it's signed."""
    for shape, line in {"Distinct": lambda n: f"{n:05x}\n", "Equal": lambda n: "a\n"}.items():
        mal, bo = join("Mal" + shape), join("Bo" + shape)
        lines = [line(n) for n in range((MAX_BYTES - 300) // len(line(0)))]
        save(mal, shape, "".join(lines[::2]))
        save(bo, shape, "".join(lines))
        text = "== Turned ==\n" + "".join(reversed(lines)) + "Mal's.\n"
        save(mal, shape, text)
        assert save(bo, shape, text + "~~~~") == 1
        [comment] = call(None, "GET", "/pages/" + shape)["sections"][0]["comments"]
        assert comment["text"].startswith("[[User:Bo")


def reply_below_long_lists():
    """A reply below a page's worth of Di's unsigned lines has none of them, even once it's edited."""
    di, bo, cy, root = join("DiList"), join("BoList"), join("CyList"), log_in_root()
    edits, items = count(root, "/admin/edits"), [f"line {n}" for n in range(150_000)]
    shapes = {
        "Items": (":", items, bo, "BoList"),
        "Numbers": ("", range(290_000), bo, "BoList"),
        "OwnItems": (":", items, di, "DiList"),
        "SameItems": ("", ["x"] * 1_040_000, bo, "BoList"),
    }
    for title, (indent, lines, replier, name) in shapes.items():
        text = "== List ==\n" + "".join(f"{indent}{line}\n" for line in lines)
        save(di, title, text)
        [section] = call(None, "GET", "/pages/" + title)["sections"]
        call(cy, "PUT", "/subscriptions/" + section["id"], expected=204)
        assert save(replier, title, f"{text}{indent}Yes. ~~~~") == 1
        stored = call(None, "GET", "/pages/" + title)["text"]
        signature = stored.split("Yes. ")[1]

        assert save(replier, title, stored.replace("Yes.", "Yes, please.")) == 0
        [comment] = call(None, "GET", "/pages/" + title)["sections"][0]["comments"]
        assert (comment["author"], comment["text"]) == (name, "Yes, please. " + signature)
        [item] = call(cy, "GET", "/inbox")["items"]
        assert (item["author"], item["flag"], item["why"]) == (name, None, ["subscription"])
        assert item["text"] == "Yes. " + signature
        call(cy, "POST", "/inbox/clear", {"through": item["id"]}, 204)
    assert count(root, "/admin/edits") == edits


def main():
    server = start()
    try:
        ann, bo, cy = join("Ann"), join("Bo"), join("Cy")
        assert save(bo, "Talk", discussion("Topic", "Teh", MAX_SECTIONS)) == MAX_SECTIONS
        for section in call(None, "GET", "/pages/Talk")["sections"]:
            call(ann, "PUT", "/subscriptions/" + section["id"], expected=204)

        replies = MAX_COMMENTS - MAX_SECTIONS
        assert save(bo, "Talk", discussion("Topic", "Teh", MAX_COMMENTS)) == replies

        # Every comment is corrected and every heading renamed, first in place and then on the way
        # to the archive.
        assert save(cy, "Talk", discussion("Subject", "The", MAX_COMMENTS)) == 0
        assert save(cy, "Talk", "") == 0
        assert save(cy, "Archive", discussion("Old", "Then", MAX_COMMENTS)) == 0
        save(cy, "Archive", "x" * (MAX_BYTES + 1), expected=400)

        # These are the shapes that make the most work for their size.
        awkward = {
            "Twins": f":Done. {signed('Ann', 0)}\n" * MAX_COMMENTS,
            "Headings": "== A ==\n" * (MAX_SECTIONS - 1),
            "Unsigned": "".join(f"{n:x}\n" for n in range(MAX_BYTES // 6)),
            "Lines": "a\n" * (MAX_BYTES // 2 - 20) + signed("Ann", 1),
            "Dashes": "-" * (MAX_BYTES - 50) + signed("Ann", 2),
            "Escapes": "\x01" * (MAX_BYTES - 50) + " " + signed("Ann", 3),
        }
        for title, text in awkward.items():
            save(ann, title, text)
            assert save(ann, title, "b" + text) == 0
            assert save(ann, title, "") == 0 and save(ann, title, text) == 0
            assert call(None, "GET", "/pages/" + title)["text"] == text

        # The signer's link is at either end of a page's worth of decoration.
        for number, piece in enumerate(["'", ">", "]]", "[[", "[[a]]", "<b>", "&a;", ";", "· "]):
            di, link = join(f"Di{number}"), f"[[User talk:Di{number}]]"  # Each has its own quota.
            filler = piece * ((MAX_BYTES - 100) // len(piece.encode()))
            for side, name in enumerate([link + filler, filler + link]):
                line = signed(name + "</b>", 2 * number + side)
                assert save(di, f"Decorated{number}.{side}", "Teh end. " + line) == 1
                assert save(di, f"Decorated{number}.{side}", "The end. " + line) == 0

        copies = f"== A ==\nHello. {signed('Ann', 4)}\n"
        assert [save(ann, "Copies", copies * n) for n in (1, MAX_SECTIONS, MAX_SECTIONS)] == [1, 0, 0]

        # Comments with one signature are all compared with each other, up to a limit.
        def look_alikes(word, count):
            return "".join(f"{word} {n} {'so ' * 100}{signed('Ann', 5)}\n" for n in range(count))

        assert save(ann, "Alike", look_alikes("Teh", 500)) == 500
        assert save(ann, "Alike", look_alikes("The", 500)) == 0
        save(ann, "Alike", look_alikes("Then", 501), expected=422)

        # So are new ones with each wording of the forgeries that have their signature.
        def forgeries(word, count):
            return look_alikes(word, count).replace(signed("Ann", 5), signed("Ann", 7))

        assert save(cy, "Forged", forgeries("Teh", 500)) == 0
        save(ann, "Forged", forgeries("Teh", 500) + forgeries("The", 501), expected=422)
        assert save(ann, "Forged", forgeries("Teh", 500) + forgeries("The", 500)) == 0

        assert save(ann, "Uneven", "so " * (MAX_BYTES // 3 - 20) + signed("Ann", 6)) == 1
        short = "".join(f"{n} {signed('Ann', 6)}\n" for n in range(MAX_COMMENTS))
        assert save(ann, "Uneven", short) == MAX_COMMENTS - 1

        server.kill()
        server.wait()
        server = start()
        assert count(ann, "/inbox") == replies
        assert count(ann, "/subscriptions") == MAX_SECTIONS
        root = log_in_root()
        assert count(root, "/admin/edits") == 2 * MAX_COMMENTS + 1_000  # 500 forged, 500 reworded
        assert count(root, "/admin/moves") == 2 * MAX_COMMENTS + 500  # and those were pasted
        newest = call(ann, "GET", "/inbox")["items"][0]
        assert newest["now_on"] == ["Archive"] and newest["text"].startswith("Teh ")
        call(ann, "POST", "/inbox/clear", {"through": newest["id"]}, 204)
        assert count(ann, "/inbox") == 0

        reply_to_planted_signatures(bo)
        watch_and_mention()
        mention_awkwardly()
        sign_with_tildes()
        repeat_within_a_minute()
        sign_below_many_lines()
        reply_below_long_lists()

        server.terminate()
        assert server.wait(timeout=20) == 0
    finally:
        server.kill()


main()
