// Why a Word file can't be read.
pub table Flaw  | explanation: LogLine {
  not_word      | "it isn't a Word document"
  cut_short     | "it's cut short"
  locked        | "it needs a password"
  // Word keeps an encrypted document in the same kind of container as a .doc.
  locked_or_old | "it needs a password, or is in Word's old .doc format"
  malformed     | "a part of it is malformed"
  bad_checksum  | "a part of it fails its checksum"
  too_large     | "a part of it unpacks to over 50,000,000 bytes"
  imported_text | "it imports text from another file, so open it in Word and save it again"
  subdocument   | "it has a subdocument, so unlink that in Word and save it again"
}
