#!/usr/bin/env python3
# Runs the built program on Word files that another zip library wrote, and on the largest ones.
import os
import subprocess
import zipfile
from pathlib import Path

from word_files import paragraph, write_docx

MAX_PART_BYTES = 50_000_000


def run(*arguments):
    return subprocess.run([os.environ["PROGRAM"], *arguments], capture_output=True, text=True)


def expect_read():
    result = run("preview", "story", "large")
    assert result.returncode == 0 and "Same text" in result.stdout, result


def expect_refusal(reason):
    result = run("save", "story", "large")
    assert result.returncode == 1 and f"large/1.docx: {reason}" in result.stderr, result
    assert result.stdout == "" and not Path("story.versions").exists()


# A serial of 500 commented chapters comes back shuffled, with the comments gone from half.
expected = {}
for number in range(1, 501):
    body = "".join(paragraph(f"Chapter {number}{' words' * 28} line {at}.") for at in range(50))
    comments = [f"On {number}."]
    stem = number * 7 % 501
    hers, theirs = Path(f"novel/{number}.docx"), Path(f"inbox/{stem}.docx")
    write_docx(hers, body, comments, level=number % 10, zip64=True)
    write_docx(theirs, body, comments if number % 2 else [])
    expected[theirs.name] = theirs.read_bytes()
    if number % 2 == 0:
        expected[f"{stem}.notes.comments.docx"] = hers.read_bytes()

assert run("save", "novel", "inbox").stdout.startswith("500 chapters, 500 with unchanged text.")
assert {path.name: path.read_bytes() for path in Path("novel").iterdir()} == expected

# A part may be as large as the limit, and nested as deep as that allows.
rain = paragraph("Rain fell.")
write_docx("story/1.docx", rain)
write_docx("large/1.docx", "<a>" * 7_000_000 + rain + "</a>" * 7_000_000, pad_to=MAX_PART_BYTES)
expect_read()
write_docx("large/1.docx", rain, pad_to=MAX_PART_BYTES + 1)
expect_refusal("a part of it unpacks to over 50,000,000 bytes")
write_docx("large/1.docx", rain, ["!" * MAX_PART_BYTES])
expect_refusal("a part of it unpacks to over 50,000,000 bytes")

# The limit isn't for parts that aren't read.
write_docx("large/1.docx", rain)
with zipfile.ZipFile("large/1.docx", "a", zipfile.ZIP_DEFLATED) as archive:
    archive.writestr("word/media/map.bmp", bytes(MAX_PART_BYTES + 1))
expect_read()

# A file of 100 GB, which is sparse and takes no room, is refused without being read into memory.
os.truncate("large/1.docx", 100_000_000_000)
expect_refusal("it's cut short")
os.remove("large/1.docx")
