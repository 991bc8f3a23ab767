#!/usr/bin/env python3
# Runs the built program on Word files that another zip library wrote, and on the largest ones.
import os
import subprocess
import zipfile
from pathlib import Path

SCHEMAS = "http://schemas.openxmlformats.org"
WORD = f'xmlns:w="{SCHEMAS}/wordprocessingml/2006/main"'
MAX_PART_BYTES = 50_000_000


def paragraph(text):
    return f"<w:p><w:r><w:t>{text}</w:t></w:r></w:p>"


def relationships(kind, target):
    return (
        f'<Relationships xmlns="{SCHEMAS}/package/2006/relationships"><Relationship Id="r1" '
        f'Type="{SCHEMAS}/officeDocument/2006/relationships/{kind}" Target="{target}"/>'
        "</Relationships>"
    )


def write_docx(path, body, comments=(), pad_to=0, level=1, zip64=False):
    margin = "".join(f"<w:comment>{paragraph(text)}</w:comment>" for text in comments)
    document = f"<w:document {WORD}><w:body>{body}</w:body></w:document>"
    parts = {
        "_rels/.rels": relationships("officeDocument", "word/document.xml"),
        "word/document.xml": document.ljust(pad_to),
        "word/_rels/document.xml.rels": relationships("comments", "comments.xml"),
        "word/comments.xml": f"<w:comments {WORD}>{margin}</w:comments>",
    }
    Path(path).parent.mkdir(parents=True, exist_ok=True)
    with zipfile.ZipFile(path, "w", zipfile.ZIP_DEFLATED, compresslevel=level) as archive:
        for name, text in parts.items():
            with archive.open(name, "w", force_zip64=zip64) as part:
                part.write(text.encode())


def run(*arguments):
    return subprocess.run([os.environ["PROGRAM"], *arguments], capture_output=True, text=True)


def expect_read():
    result = run("preview", "story", "large")
    assert result.returncode == 0 and "Same text" in result.stdout, result


def expect_refusal(reason):
    result = run("save", "story", "large")
    assert result.returncode == 1 and f"large/1.docx: {reason}" in result.stderr, result
    assert result.stdout == "" and not Path("story.versions").exists()


# A serial of 500 commented chapters comes back shuffled, with the comments gone from half.
expected = {}
for number in range(1, 501):
    body = "".join(paragraph(f"Chapter {number}{' words' * 28} line {at}.") for at in range(50))
    comments = [f"On {number}."]
    stem = number * 7 % 501
    hers, theirs = Path(f"novel/{number}.docx"), Path(f"inbox/{stem}.docx")
    write_docx(hers, body, comments, level=number % 10, zip64=True)
    write_docx(theirs, body, comments if number % 2 else [])
    expected[theirs.name] = theirs.read_bytes()
    if number % 2 == 0:
        expected[f"{stem}.notes.comments.docx"] = hers.read_bytes()

assert run("save", "novel", "inbox").stdout.startswith("500 chapters, 500 with unchanged text.")
assert {path.name: path.read_bytes() for path in Path("novel").iterdir()} == expected

# A book is still being read when the folder around it is saved.
for number in range(1, 32):
    body = "".join(paragraph(f"Chapter {number}{' words' * 46} line {at}.") for at in range(100))
    for folder in ["in2", "series/book"] if number <= 30 else ["in2"]:
        write_docx(f"{folder}/{number}.docx", body)

write_docx("series/1.docx", paragraph("Rain fell."))
write_docx("in1/1.docx", paragraph("Rain fell!"))
inner = subprocess.Popen([os.environ["PROGRAM"], "save", "series/book", "in2"])
outer = run("save", "series", "in1")
assert (inner.wait(), len(os.listdir("series/book"))) in [(0, 31), (1, 30)]
assert outer.returncode == 0, outer

# A part may be as large as the limit, and nested as deep as that allows.
rain = paragraph("Rain fell.")
write_docx("story/1.docx", rain)
write_docx("large/1.docx", "<a>" * 7_000_000 + rain + "</a>" * 7_000_000, pad_to=MAX_PART_BYTES)
expect_read()
write_docx("large/1.docx", rain, pad_to=MAX_PART_BYTES + 1)
expect_refusal("a part of it unpacks to over 50,000,000 bytes")
write_docx("large/1.docx", rain, ["!" * MAX_PART_BYTES])
expect_refusal("a part of it unpacks to over 50,000,000 bytes")

# The limit isn't for parts that aren't read.
write_docx("large/1.docx", rain)
with zipfile.ZipFile("large/1.docx", "a", zipfile.ZIP_DEFLATED) as archive:
    archive.writestr("word/media/map.bmp", bytes(MAX_PART_BYTES + 1))
expect_read()

# A file of 100 GB, which is sparse and takes no room, is refused without being read into memory.
os.truncate("large/1.docx", 100_000_000_000)
expect_refusal("it's cut short")
os.remove("large/1.docx")
