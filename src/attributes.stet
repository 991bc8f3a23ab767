// The extended attributes of an open file or folder.
import file_details { Opened }
import io
import system { FsError }

// A disk that has no extended attributes gives an empty list. `error` makes a failure that names
// the file.
pub fn list(file: any Opened, error: fn(FsError) -> io.Error) -> List<Text> {
  raw_names = file_details.attributes(file) catch io.Error { reason: :unsupported, .. } { [] }
  raw_names.map(raw_name => Text(raw_name.utf8() else fail error(:not_utf8)))
}
