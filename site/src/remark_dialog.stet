// Where a lead types an objection, a dispute or a reply.
import widgets/dialog
import ../../share/promise { Sentence }

pub view RemarkDialog(title: Str, label: Str, hint: Str, on.send: Sentence, on.close) {
  fn send(text: Sentence) { await on.send(text) }

  <dialog.Dialog class="roomy" aria-label={title} on.close={on.close()}>
    <h2>{title}</h2>
    <form on.submit={await send(form)}>
      <div><label>{label}<textarea name="text" required autofocus></textarea></label></div>
      <p class="muted">{hint}</p>
      <footer>
        <button type="button" on.click={on.close()}>"Cancel"</button>
        <button class="primary">"Send"</button>
      </footer>
    </form>
  </dialog.Dialog>
}
