// A copy of the records, in a file of the browser's storage. A crash can undo a minute of local
// storage, but a file is on disk a moment after it's written.
import json
import ./records { Records }
import ./salvage { Reading }

const name = "records"

// This is none if the browser won't say what's there, and then the file mustn't be replaced.
pub fn read() -> Reading? {
  match await Storage.get_file(name) {
    :found(file) => salvage.read((await Files.read_bytes(file) else []).utf8_lossy())
    :missing => Reading {}
    :failed(_) => none
  }
}

// If the browser refuses the file, the player isn't told, since local storage still has it all.
pub fn write(records: Records) {
  _ = await Storage.set_file(name, Files.from_bytes(name, "application/json", json.encode(records)))
}
