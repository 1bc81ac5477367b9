// A document beside the tools for marking it.
import icons { Icon }
import widgets/shortcuts
import widgets/toasts
import ../../share/reasons { Reason }
import ../../share/span { Span }
import ../../src/case_file { Place }
import ../../src/documents { ShownDocument }
import ../../src/marks
import ./paper { Paper }
import ./passage_links { anchor, linked_repeat }
import ./picking { Picking }

// Draw this with a key that has the document's version, since a span belongs to just one text.
pub view Marking(file_id: Text, shown: ShownDocument, children: view()) {
  // A link from the list of repeats starts with that repeat picked.
  var picking = Picking(linked_repeat(shown))
  live picked = @picking.picked
  var listener = shortcuts.Listener()
  live commands =
    Reason.all.map(it => shortcuts.Command { id: it, label: it.label, keys: key_for(it) })

  fn point_at(span: Span?) {
    @picking.point_at(span)
    if span is some(found) { Window.scroll_into_view(anchor(found)) }
  }

  action withhold(reason: Reason) {
    overlap if running

    span = @picking.picked else return
    if not shown.may_change { return }
    await Server.marks.add(file_id, place_in(shown, span), reason)
    if @picking.picked == span { @picking.unpick() }
  }

  <div
    class="with-aside"
    tabindex="-1"
    on.keydown.escape={@picking.unpick()}
    on.keydown={if @listener.press(event, @commands) is some(reason) { withhold(reason) }}
  >
    <div class="stack">
      children()
      <Paper shown={shown} picking={edit @picking} on.point={point_at(value)}/>
    </div>
    <aside class="stack" aria-label="Marking">
      <PhraseFinder file_id={file_id} shown={shown} after={@picked} on.find={point_at(value)}/>
      if shown.may_change and @picked is some(picked) {
        <ReasonPicker
          passage={picked.read(shown.text)}
          on.choose={withhold(value)}
          on.cancel={@picking.unpick()}
        />
      } else if shown.may_change {
        <p class="hint">
          "Select a passage in the text, or find it above, and then say why it's withheld."
        </p>
      }
      <MarkList file_id={file_id} shown={shown} within={@picked} on.show={point_at(value)}/>
    </aside>
  </div>
}

fn key_for(reason: Reason) -> shortcuts.Keys { "{Int(reason) + 1}" }

fn place_in(shown: ShownDocument, span: Span) -> Place {
  Place { document_id: shown.id, version: shown.version, span }
}

// Each press goes on to the next place that has the phrase.
view PhraseFinder(file_id: Text, shown: ShownDocument, after: Span?, on.find: Span?) {
  var outcome = ""

  action find(phrase: Text) {
    skip if running

    places = await Server.marks.find(file_id, shown.id, phrase)
    spans = places.filter(it => it.version == shown.version).map(it => it.span)
    next = spans.find_where(it => it.start > (after?.start else -1)) else 0
    @outcome = if spans.is_empty() {
      "That isn't in this document."
    } else {
      "{next + 1} of {spans.size}"
    }

    await on.find(spans.get(next))
  }

  <form class="finder" role="search" data-never-store="" on.submit={find(form)}>
    <div class="input">
      <input
        name="phrase"
        aria-label="Find a phrase"
        placeholder="Find a phrase"
        maxlength="500"
        autocomplete="off"
        required
        on.input={@outcome = ""}
      />
      <button class="ghost small">"Find next"</button>
    </div>
    <small class="muted" role="status">{@outcome}</small>
  </form>
}

view ReasonPicker(passage: Str, on.choose: Reason, on.cancel) {
  <section class="card picker" aria-label="Why is this withheld?">
    <div class="row">
      <h3>"Why is this withheld?"</h3>
      <button class="ghost icon small end" aria-label="Cancel" on.click={on.cancel()}>
        <Icon name={icons.x}/>
      </button>
    </div>
    <blockquote>{passage}</blockquote>
    <div class="choices">
      for reason in Reason.all {
        <button
          class="ghost"
          aria-label="Withhold as {reason.label}"
          data-tip={reason.meaning}
          on.click={on.choose(reason)}
        >
          {reason.label}
          <span class="wide-only"><shortcuts.KeyCaps keys={key_for(reason)}/></span>
        </button>
      }
    </div>
  </section>
}

// While a passage is picked, this lists only the marks that reach into it.
view MarkList(file_id: Text, shown: ShownDocument, within: Span?, on.show: Span) {
  live listed = shown.marks.filter(mark => within?.overlaps(mark.span) != false)

  if @listed.is_empty() { return }
  <h3>
    if within is none { "Marks in this document" } else { "Marks in this passage" }
  </h3>
  <ul class="list marks" tabindex="-1">
    for mark in @listed key (mark.span.start, mark.span.end, mark.reason) {
      text = mark.span.read(shown.text)
      <li>
        <button class="plain" on.click={on.show(mark.span)}>
          <span>{text}</span>
          <small>{mark.reason.label}</small>
        </button>
        if shown.may_change {
          <button
            class="ghost icon small"
            aria-label="Remove the {mark.reason.label} mark from {text.first_chars(60)}"
            on.click={remove_mark(file_id, place_in(shown, mark.span), mark.reason)}
          >
            <Icon name={icons.x}/>
          </button>
        }
      </li>
    }
  </ul>
}

// This is outside the list, so that Undo still works after someone has moved to another screen.
action remove_mark(file_id: Text, place: Place, reason: Reason) {
  overlap if running

  await Server.marks.remove(file_id, place, reason)
  if await toasts.show_with_button("The mark has been removed.", "Undo") {
    await Server.marks.add(file_id, place, reason)
  }
}
