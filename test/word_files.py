# Writes Word files for the scripts in this folder.
import zipfile
from pathlib import Path

SCHEMAS = "http://schemas.openxmlformats.org"
WORD = f'xmlns:w="{SCHEMAS}/wordprocessingml/2006/main"'


def paragraph(text):
    return f"<w:p><w:r><w:t>{text}</w:t></w:r></w:p>"


def relationships(kind, target):
    return (
        f'<Relationships xmlns="{SCHEMAS}/package/2006/relationships"><Relationship Id="r1" '
        f'Type="{SCHEMAS}/officeDocument/2006/relationships/{kind}" Target="{target}"/>'
        "</Relationships>"
    )


def write_docx(path, body, comments=(), pad_to=0, level=1, zip64=False):
    margin = "".join(f"<w:comment>{paragraph(text)}</w:comment>" for text in comments)
    document = f"<w:document {WORD}><w:body>{body}</w:body></w:document>"
    parts = {
        "_rels/.rels": relationships("officeDocument", "word/document.xml"),
        "word/document.xml": document.ljust(pad_to),
        "word/_rels/document.xml.rels": relationships("comments", "comments.xml"),
        "word/comments.xml": f"<w:comments {WORD}>{margin}</w:comments>",
    }
    Path(path).parent.mkdir(parents=True, exist_ok=True)
    with zipfile.ZipFile(path, "w", zipfile.ZIP_DEFLATED, compresslevel=level) as archive:
        for name, text in parts.items():
            with archive.open(name, "w", force_zip64=zip64) as part:
                part.write(text.encode())
