// The buttons that take the ranking off the phone.
import browser
import icons { Icon }
import widgets/toasts
import ../rules/report
import ../state/store

action copy_ranking() {
  skip if running

  if await Clipboard.write(report.message(store.current)) {
    toasts.show("Copied. Paste it into a message.", kind: :success)
  } else {
    toasts.show("This browser wouldn’t copy it. Try the spreadsheet.", kind: :error)
  }
}

fn download() {
  Files.download(File([report.spreadsheet(store.current)], "science-fair-ranking.csv"))
}

pub view HandIn() {
  <div class="actions">
    <button on.click={download()}><Icon name={icons.download}/>"Spreadsheet"</button>
    <button class="main primary" on.click={copy_ranking()}>
      <Icon name={icons.clipboard}/>"Copy ranking"
    </button>
  </div>
}
