// What a lead can do about one reliance.
import calls
import widgets/dialog
import widgets/toasts
import ../../src/dependencies { Dependency }
import ../../src/reliances

pub view AnswerButtons(dependency: Dependency) {
  live own = dependency.relying
  live relied = dependency.relied
  live title = @relied.promise.title
  live decision = calls.deciding_on(@relied.promise)

  if @own.is_mine {
    <button
      class="ghost"
      aria-label="Stop relying on {@title}"
      on.click={
        detail = "This tells everyone that {@own.promise.title} no longer needs it."
        if await dialog.confirm("Stop relying on {@title}?", detail, accept: "We don't need it") {
          await Server.reliances.end(@own.id, @relied.id, @decision.seen)
        }
      }
    >
      "Stop relying"
    </button>
    if dependency.question?.trouble is some(:changed | :new_lead) {
      <button
        class="primary"
        aria-label="Accept {@title} as it stands"
        on.click={
          message = "You've accepted {@title}."
          await Server.reliances.accept(@own.id, @relied.id, @decision.seen)
          toasts.show(message, kind: :success)
        }
      >
        "Accept as it stands"
      </button>
    }
  }
}
