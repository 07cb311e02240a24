// Reads what's really in the browser's storage. A slot can't always say, since once its save has
// failed it keeps its own value, and no longer follows what other tabs save.
import json { Json }

// Returns none if nothing that can be read is saved under this key.
pub fn under<T: Json + Owned>(key: Str) -> T? {
  json.try_decode<T>(Storage.get(:local, key) else "")
}
