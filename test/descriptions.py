#!/usr/bin/env python3
# Plays a month in several villages, and checks every description that the built program prints
# against the map that it prints for that day. This reader of descriptions is written from the
# game's help, and shares nothing with the postman's.
import os
import re
import subprocess

ROLES = "widow baker beekeeper doctor fiddler gardener sailor".split()
LOOKS = "barefoot bespectacled freckled sunburnt tattooed whistling".split()
WOMEN = "Agnes Beatrix Cora Dilys Edith Flora Greta Hester Ida June Kitty Lavinia".split()
LINKS = {"with": (0, 0), "opposite": (1, 0), "past": (0, 1), "before": (0, -1)}
DAYS = 30


def play(seed, lines):
    command = [os.environ["PROGRAM"], "--seed", str(seed)]
    text = "\n".join(lines)
    return subprocess.run(command, input=text, text=True, capture_output=True, check=True).stdout


def read_map(drawing):
    things, row = [], 0
    for line in drawing.splitlines():
        row += "#    #" in line
        for side, cell in enumerate(re.split(r"[#|]    [#|]", line) if row else []):
            words = cell.replace(",", "").lower().split()
            here = {"side": side, "row": row}
            if "door" in words:
                things += [{**here, "words": words}, {**here, "words": ["house"]}]
            elif "bark" in words:
                things.append({**here, "words": words[:2], "bark": int(words[3])})
            elif words:
                name = cell.split(",")[0].strip()
                sex = "woman" if name.split()[0] in WOMEN else "man"
                things.append({**here, "words": [words[2], sex], "name": name})
    return things


def fitting(things, words):
    end = next((i for i, word in enumerate(words) if word in LINKS), len(words))
    head = set(words[1:end])
    found = [t for t in things if head - {"loudest", "quietest"} <= set(t["words"])]
    if end < len(words):
        across, along = LINKS[words[end]]
        spots = {(t["side"] ^ across, t["row"] + along) for t in fitting(things, words[end + 1:])}
        found = [t for t in found if (t["side"], t["row"]) in spots]
    for rank, best in (("loudest", max), ("quietest", min)):
        if rank in head:
            found = [best(found, key=lambda dog: dog["bark"])]
    return found


def check_village(seed):
    everyone = [f"to the {look} {role}" for role in ROLES for look in LOOKS]
    lines = (everyone + ["sleep"]) * DAYS + [f"look {day}" for day in range(1, DAYS + 1)]
    output = play(seed, lines)
    assert output == play(seed, lines), "the same seed gave another game"

    maps = [read_map(text) for text in re.findall(r"CHURCH(.*?)\n *~POND~", output, re.S)]
    # The map doesn't show looks, but the order of the first day's deliveries does.
    receipts = re.findall(r'Postman: "(.*?)"', output.split("=== Day 2")[0], re.S)
    delivered = [line.split()[2] for line, said in zip(everyone, receipts) if "Delivered" in said]
    letters = re.findall(r"evening of day (\d+)(.*?)'---", output, re.S)
    assert len(delivered) == 16 and len(letters) == 16 * DAYS
    for look, (_, letter) in zip(delivered, letters):
        for things in maps:
            next(t for t in things if t.get("name", "?!") in letter)["words"].append(look)

    signatures, kept, replaced = {}, 0, 0
    for day, letter in letters:
        for text in re.findall(r"\[(.*?)\]", letter):
            found = fitting(maps[int(day) - 1], text.split())
            assert len(found) == 1, f"village {seed}, day {day}: {text} fits {found}"
        assert found[0]["name"] in letter, f"village {seed}, day {day}: signed as someone else"

        # The last description is the signature, which changes only when the old one is stale.
        name = found[0]["name"]
        if name in signatures:
            still_fits = fitting(maps[int(day) - 1], signatures[name].split()) == found
            assert (text == signatures[name]) == still_fits, f"village {seed}, day {day}: {name}"
            kept += still_fits
            replaced += not still_fits
        signatures[name] = text
    assert kept > replaced > 0


for village in range(10):
    check_village(village)
