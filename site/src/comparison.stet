// An old promise and a new one, side by side, with the words that differ marked.
import diff { ChangeKind }
import ../../share/promise { Promise, month_text }

pub view Comparison(was: Promise, now: Promise, was_label: Str, now_label: Str) {
  live shift = was.month.months_until(now.month)

  <div class="comparison">
    <figure class="was">
      <figcaption>{was_label}</figcaption>
      <p class="month">
        if @shift == 0 { {month_text(was.month)} } else { <del>{month_text(was.month)}</del> }
      </p>
      <p class="title"><Words was={was.title} now={now.title} showing={:removed}/></p>
      <p class="wording"><Words was={was.wording} now={now.wording} showing={:removed}/></p>
    </figure>
    <figure class="now">
      <figcaption>{now_label}</figcaption>
      <p class="month">
        if @shift == 0 {
          {month_text(now.month)}
        } else {
          <ins>{month_text(now.month)}</ins>
          <small>{shift_text(@shift)}</small>
        }
      </p>
      <p class="title"><Words was={was.title} now={now.title} showing={:added}/></p>
      <p class="wording"><Words was={was.wording} now={now.wording} showing={:added}/></p>
    </figure>
  </div>
}

// A promise by itself, in the same frame.
pub view Quote(promise: Promise, label: Str) {
  <figure class="quote">
    <figcaption>{label}</figcaption>
    <p class="month">{month_text(promise.month)}</p>
    <p class="title">{promise.title}</p>
    <p class="wording">{promise.wording}</p>
  </figure>
}

// One side of a comparison, which has the words that stayed and either the removed or the added.
view Words(was: Str, now: Str, showing: ChangeKind) {
  for i, segment in diff.words(was, now) key i {
    if segment.kind is :removed | :added and segment.kind != showing { continue }
    match segment.kind {
      :removed if not segment.text.is_blank() => <del>{segment.text}</del>
      :added if not segment.text.is_blank() => <ins>{segment.text}</ins>
      else => "{segment.text}"
    }
  }
}

fn shift_text(months: Int) -> Text {
  "{months.abs().with_noun("month", "months")} {if months > 0 { "later" } else { "sooner" }}"
}
