#!/usr/bin/env python3
# Saves a folder while a book inside it is still being read. The book is in Word to make that slow.
import os
import subprocess

from word_files import paragraph, write_docx

for number in range(1, 32):
    body = "".join(paragraph(f"Chapter {number}{' words' * 46} line {at}.") for at in range(100))
    for folder in ["in2", "series/book"] if number <= 30 else ["in2"]:
        write_docx(f"{folder}/{number}.docx", body)

write_docx("series/1.docx", paragraph("Rain fell."))
write_docx("in1/1.docx", paragraph("Rain fell!"))
inner = subprocess.Popen([os.environ["PROGRAM"], "save", "series/book", "in2"])
outer = subprocess.run([os.environ["PROGRAM"], "save", "series", "in1"])
assert (inner.wait(), len(os.listdir("series/book"))) in [(0, 31), (1, 30)]
assert outer.returncode == 0, outer
