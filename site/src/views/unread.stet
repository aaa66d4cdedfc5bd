// Giving back the saves that couldn't be read, so that someone can mend them.
import icons { Icon }
import ../saving

fn download(text: Str) {
  Files.download(Files.from_bytes("hole-plan-unread.txt", "text/plain", text))
}

pub view UnreadWarning() {
  if saving.is_unreadable {
    <div class="alert danger" role="alert">
      "The course that's saved in this browser couldn't be read, so this is the sample."
      <button on.click={if saving.unread_saves().last() is some(text) { download(text) }}>
        <Icon name={icons.download}/>"Download it"
      </button>
    </div>
  }
}

pub view UnreadSaves(texts: [Text]) {
  if not texts.is_empty() {
    <p class="muted">"What couldn't be read has been kept, just as it was saved."</p>
    <div class="row unread">
      for i, text in texts key i {
        <button on.click={download(text)}>
          <Icon name={icons.download}/>
          if texts.size == 1 { "Download the unread save" } else { "Download unread save {i + 1}" }
        </button>
      }
    </div>
  }
}
