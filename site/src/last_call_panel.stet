// Where a clerk sends a folder a last call.
import icons { Icon }
import locale
import widgets/dialog
import widgets/toasts
import ../../src/account { Reader }
import ../../src/last_calls
import ./wording

pub view LastCallPanel(reader: Reader, due: [Text]) {
  fn send() {
    is_sure = await dialog.confirm(
      "Send {reader.name} a last call?",
      detail: "They're mailed a deadline 7 days from now, for each copy that's due one. After that, you can release any that they haven't picked up.",
      accept: "Send it",
    )
    if not is_sure { return }

    await Server.last_calls.send(reader.id)
    toasts.show("{reader.name} has 7 days to collect.")
  }

  if due.is_empty() { return }

  <section class="panel stack last-call">
    <h2>"Due a last call"</h2>
    <p>"{wording.copies(due.size)} set aside 28 days ago or more: {locale.list(due)}."</p>
    <button on.click={await send()}><Icon name={icons.mail}/>"Send a last call"</button>
  </section>
}
