// The part of the gradebook that saves it to a file.
import icons { Icon }
import json
import ../archive

pub view FileButtons() {
  <div class="row">
    <button on.click={save_file()}><Icon name={icons.download}/>"Save to a file"</button>
  </div>
}

fn save_file() {
  text = json.encode(archive.backup())
  Files.download(Files.from_bytes("gradebook.json", "application/json", text.bytes))
}
