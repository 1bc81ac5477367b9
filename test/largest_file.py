#!/usr/bin/env python3
"""Takes a file that's at the limits through the built server, from typing to a visitor's search."""
import http.cookiejar
import itertools
import json
import os
import string
import subprocess
import textwrap
import time
import urllib.error
import urllib.request
import uuid

URL = os.environ["URL"]
ADMIN = {"email": "admin@example.com", "password": "a-long-password"}
DOCUMENTS, LINES = 6, 500  # That's 3,000 marks, in nearly 300,000 characters.

office = urllib.request.build_opener(urllib.request.HTTPCookieProcessor(http.cookiejar.CookieJar()))
visitor = urllib.request.build_opener()
slowest = {}


class Refused(Exception):
    pass


def call(caller, name, **arguments):
    headers = {"Content-Type": "application/json", "Idempotency-Key": str(uuid.uuid4())}
    request = urllib.request.Request(f"{URL}/_calls/{name}", json.dumps(arguments).encode(), headers)
    began = time.monotonic()
    try:
        reply = caller.open(request, timeout=60).read()
    except urllib.error.HTTPError as error:
        raise Refused(f"{name}: {error.code} {error.read().decode()}")
    slowest[name] = max(slowest.get(name, 0), time.monotonic() - began)
    return json.loads(reply or "null")


def wait_for_server():
    for _ in range(300):
        try:
            return visitor.open(f"{URL}/healthz", timeout=5)
        except OSError:
            time.sleep(0.1)
    raise SystemExit("The server didn't start.")


def line(number):
    return f"Witness{number:03} told the inquiry that the gangway had been rusting for years before it fell in October.\n"


def type_and_mark():
    """Each document has the same names, and they're marked in the first."""
    file_id = call(office, "files/start", cover={"title": "Large", "body": ""})
    typed = {"title": "Memo", "body": "".join(map(line, range(LINES)))}
    ids = [call(office, "documents/add", file_id=file_id, typed=typed) for _ in range(DOCUMENTS)]
    for number in range(LINES):
        start = len("Memo\n\n") + number * len(line(0))
        place = {"document_id": ids[0], "version": 1, "span": {"start": start, "end": start + 10}}
        call(office, "marks/add", file_id=file_id, place=place, reason="source")
    return file_id, ids


def withhold_repeats(file_id, expected):
    assert call(office, "files/overview", id=file_id)["open_repeats"] == expected
    while groups := call(office, "review/list", file_id=file_id, are_cleared=False)["groups"]:
        places = [excerpt["place"] for group in groups for excerpt in group["excerpts"]]
        call(office, "review/decide", file_id=file_id, places=places, decision="withhold", shown=["source"])


def retype(file_id, document_id, body, confirm=False):
    was = call(office, "documents/wording", file_id=file_id, id=document_id)
    place, change = {"file_id": file_id, "id": document_id}, {"was": was, "now": {**was, "body": body}}
    confirmed = call(office, "documents/propose", **place, typed=change["now"])["outcome"] if confirm else None
    call(office, "documents/retype", **place, confirmed=confirmed, change=change)


def move_every_line(file_id, document_id):
    """That's refused if the names change too, since their marks can't then be followed."""
    body = "".join(map(line, [*range(LINES // 2, LINES), *range(LINES // 2)]))
    try:
        retype(file_id, document_id, "".join(line(n)[11:-1] + f" WITNESS{n:03}\n" for n in range(LINES)))
        raise SystemExit("A save that shows marked names was accepted.")
    except Refused as refusal:
        assert "marked passage “Witness" in str(refusal), refusal
    retype(file_id, document_id, body)
    overview = call(office, "files/overview", id=file_id)
    assert (overview["marks"], overview["open_repeats"]) == (DOCUMENTS * LINES, 0)


def replace_every_mark_at_once():
    """One document has all the marks, and they all come to cover the same long replacement."""
    body = "Dana went there " * (DOCUMENTS * LINES)
    file_id = call(office, "files/start", cover={"title": "Dense", "body": f"Note.\n{body}"})
    places = call(office, "marks/find", file_id=file_id, document_id=1, phrase="Dana")
    call(office, "marks/add", file_id=file_id, place=places[0], reason="source")
    withhold_repeats(file_id, len(places) - 1)
    retype(file_id, 1, f"New note.\n{body.upper()}", confirm=True)
    assert "DANA" not in json.dumps(call(office, "releasing/preview", file_id=file_id))


def rewrap_the_most_marks():
    """One document has all the marks, on one name, for two reasons. The second rewrap corrects a word too."""
    words = ("Ask Bob Jones, " * (DOCUMENTS * LINES) + "end").replace("Bob Jones, Ask", "Bob Jones, teh", 1)
    file_id = call(office, "files/start", cover={"title": "Wrapped", "body": textwrap.fill(words, 70)})
    places = call(office, "marks/find", file_id=file_id, document_id=1, phrase="Bob Jones")
    call(office, "marks/add", file_id=file_id, place=places[0], reason="source")
    withhold_repeats(file_id, len(places) - 1)
    call(office, "marks/remove", file_id=file_id, place=places[1500], reason="source")
    call(office, "marks/add", file_id=file_id, place=places[1500], reason="legal")
    for body in [textwrap.fill(words, 55), textwrap.fill(words.replace("teh", "the"), 38)]:
        retype(file_id, 1, body, confirm=True)
        places = call(office, "marks/find", file_id=file_id, document_id=1, phrase="Bob Jones")
        expected = [{"span": it["span"], "reason": "legal" if i == 1500 else "source"} for i, it in enumerate(places)]
        assert call(office, "documents/one", file_id=file_id, id=1)["marks"] == expected


def pass_the_limit_on_repeats():
    """Forty runs are marked while a mark hides them all. Only removing that may take the file past it."""
    ruled = "x" * 49_000
    file_id = call(office, "files/start", cover={"title": "Ruled", "body": ruled})
    start = len("Ruled\n\n")
    places = [{"document_id": 1, "version": 1, "span": {"start": start, "end": start + n}} for n in [len(ruled), *range(3, 43)]]
    for place in places:
        call(office, "marks/add", file_id=file_id, place=place, reason="source")
    try:
        call(office, "documents/add", file_id=file_id, typed={"title": "Memo", "body": ruled})
        raise SystemExit("A document with two million repeats was accepted.")
    except Refused as refusal:
        assert "500,000 repeats" in str(refusal), refusal
    call(office, "marks/remove", file_id=file_id, place=places[0], reason="source")
    expected = 40 * (len(ruled) - 42)
    assert call(office, "files/overview", id=file_id)["open_repeats"] == expected
    assert call(office, "files/list")[0]["open_repeats"] == expected


def change_a_file_with_thousands_of_parts():
    """It has 99 documents of 590 names. The first 15 are marked whole, and the rest repeat their names."""
    names = ["Q" + "".join(rest) for rest in itertools.product(string.ascii_lowercase, repeat=3)][: 15 * 590]
    stream = itertools.chain(names, itertools.cycle(reversed(names)))
    bodies = [" ".join(itertools.islice(stream, 590)) for _ in range(99)]
    file_id = call(office, "files/start", cover={"title": "Names", "body": ""})
    ids = [call(office, "documents/add", file_id=file_id, typed={"title": "Memo", "body": body}) for body in bodies]
    for document_id, body in zip(ids[:15], bodies):
        place = {"document_id": document_id, "version": 1, "span": {"start": 6, "end": 6 + len(body)}}
        call(office, "marks/add", file_id=file_id, place=place, reason="source")

    expected, times = 84 * 590, {}

    def timed(name, change):
        began = time.monotonic()
        change()
        times.setdefault(name, []).append(time.monotonic() - began)

    for round in range(3):
        assert call(office, "files/overview", id=file_id)["open_repeats"] == expected
        ignored, withheld = call(office, "review/list", file_id=file_id, are_cleared=False)["groups"][:2]
        part, places = {"file_id": file_id, "typed": ignored["detail"]}, [it["place"] for it in withheld["excerpts"]]
        timed("ignore", lambda: call(office, "review/ignore", **part, shown=ignored["origin"]["grounds"]))
        timed("save", lambda: retype(file_id, 1, f"Round {round}"))
        timed("withhold", lambda: call(office, "review/decide", file_id=file_id, places=places, decision="withhold", shown=["source"]))
        timed("look again", lambda: call(office, "review/look_again", **part))
        expected -= len(places)

    # Other scripts run beside this one, so each change has three tries.
    assert all(min(seconds) < 1 for seconds in times.values()), times


def release_file(file_id):
    revision = call(office, "releasing/preview", file_id=file_id)["revision"]
    call(office, "releasing/release", file_id=file_id, revision=revision)


def check_public_copy():
    release = call(visitor, "reading_room/one", number=1, query="gangway")
    assert release["hits"] == DOCUMENTS * LINES and "Witness" not in json.dumps(release)
    assert call(visitor, "reading_room/find", query="gangway", page=1)["total"] == DOCUMENTS
    assert call(visitor, "reading_room/find", query="witness", page=1)["total"] == 0


def number_the_most_paragraphs():
    """Each document has as many as will fit, and the last has a word to find at its end."""
    count = 16_660
    file_id = call(office, "files/start", cover={"title": "Short", "body": ""})
    for last in ["a"] * (DOCUMENTS - 1) + ["zebra"]:
        typed = {"title": "Memo", "body": "a\n\n" * (count - 1) + last}
        document_id = call(office, "documents/add", file_id=file_id, typed=typed)
    release_file(file_id)
    [found] = call(visitor, "reading_room/find", query="zebra", page=1)["matches"]
    assert (found["position"], found["paragraph"]) == (DOCUMENTS, count)
    published = call(visitor, "reading_room/one", number=found["number"], query="a")["contents"]["documents"][-1]
    for paragraphs in [published["body"], call(office, "documents/one", file_id=file_id, id=document_id)["paragraphs"]]:
        assert [it["number"] for it in paragraphs] == list(range(1, count + 1))


settings = {**os.environ, "ADMIN_EMAIL": ADMIN["email"], "ADMIN_PASSWORD": ADMIN["password"]}
server = subprocess.Popen([os.environ["PROGRAM"]], env=settings, stderr=open("server.log", "w"))
try:
    wait_for_server()
    call(office, "account/sign_in", **ADMIN)
    large, documents = type_and_mark()
    withhold_repeats(large, (DOCUMENTS - 1) * LINES)
    move_every_line(large, documents[0])
    release_file(large)
    check_public_copy()
    number_the_most_paragraphs()
    replace_every_mark_at_once()
    rewrap_the_most_marks()
    pass_the_limit_on_repeats()
    change_a_file_with_thousands_of_parts()
finally:
    server.terminate()
    server.wait()

for name, seconds in slowest.items():
    print(f"{name}: at most {seconds * 1000:.0f} ms")
