// The part of the gradebook that saves it to a file, and brings one in.
import icons { Icon }
import json
import uploads
import widgets/dialog
import ../archive { Outcome }
import ../rules/backup { Contents, read_backup }
import ../words/merging { forecast }

// A full gradebook takes under a quarter of this.
const max_bytes = 2_000_000

type Refusal = too_large | empty | unreadable

table reason(refusal: Refusal) -> Str {
  :too_large  => "That file is over 2 MB, which is too large for a gradebook."
  :empty      => "That file is empty."
  :unreadable => "Nothing in that file could be read as a gradebook."
}

table account(outcome: Outcome) -> Str {
  :saved         => "The file has been brought in."
  :cards_unsaved => "The file's cards couldn't be saved, so yours are as they were. The browser's storage may be full."
  :count_unsaved => "The file's cards couldn't be saved, so yours are as they were. Nor could its count, so specimens may return after a reload. The browser's storage may be full."
}

pub view FileButtons() {
  var news = ""
  var is_bad_news = false

  action open_file(file: File) {
    skip if running

    @news = ""
    contents = await contents_of(file) catch Refusal(refusal) {
      (@news, @is_bad_news) = (reason(refusal), true)
      return
    }

    outcome = await offer(contents) else return
    (@news, @is_bad_news) = (account(outcome), outcome != :saved)
  }

  <div class="row">
    <button on.click={save_file()}><Icon name={icons.download}/>"Save to a file"</button>
    <uploads.FileButton multiple={false} on.files={for file in value { open_file(file) }}>
      <Icon name={icons.upload}/>"Bring in a file"
    </uploads.FileButton>
  </div>
  <p class="news" class.bad={@is_bad_news} role="status">{@news}</p>
}

fn save_file() {
  text = json.encode(archive.backup())
  Files.download(Files.from_bytes("gradebook.json", "application/json", text.bytes))
}

fn contents_of(file: File) -> Contents {
  if Files.size(file) > max_bytes { fail Refusal.too_large }
  if Files.size(file) == 0 { fail Refusal.empty }

  // A byte that isn't text costs only the part that it's in.
  bytes = await Files.read_bytes(file) else fail Refusal.unreadable
  read_backup(bytes.utf8_lossy()) else fail Refusal.unreadable
}

// This is none if the player declines.
fn offer(contents: Contents) -> Outcome? {
  var question = "Bring in this file?"
  loop {
    merge = archive.plan_merge(contents.readable.cards)
    detail = forecast(contents, merge, archive.has_damaged_cards)
    if not await dialog.confirm(question, detail: detail, accept: "Bring it in") { return none }
    if archive.plan_merge(contents.readable.cards) == merge {
      return archive.bring_in(contents.readable, merge)
    }

    question = "Another tab has changed your cards. Still bring in this file?"
  }
}
