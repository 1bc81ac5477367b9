// A document's full text, with its marks and its repeats, in which a passage can be selected.
import browser
import ../../share/reasons
import ../../share/span { Span }
import ../../src/documents { ShownDocument }
import ./highlights { Run }
import ./selection

// The article's text has to be exactly the document's, since a selection is measured in it. So
// the style sheet draws the paragraphs' numbers.
pub view Paper(
  shown: ShownDocument,
  picked: Span?,
  pointed_at: Span?,
  on.select: Span,
  on.point: Span?,
) {
  live wanted = highlights.runs(shown, pointed_at, is_picked: picked == pointed_at)
  live title_end = highlights.title_end(shown)
  var runs = @wanted
  var paper: HTMLElement? = none
  var selected: Span? = none

  task follow_highlights {
    restart on @wanted

    redraw()
  }

  // The browser loses its place in a selection when the text is cut up differently. So this is the
  // only way that new runs are drawn, and it puts the selection back before the browser reports it.
  action redraw() {
    queue if running

    ends = @paper.map(selection.ends)
    @runs = @wanted
    await next_draw()
    if @paper is some(paper) and ends is some(was) { selection.restore(paper, was) }
  }

  // A selection that stayed would be reported again, in place of what has been picked since.
  task drop_selection {
    run while @selected is not none and @selected != picked

    document.get_selection()?.empty()
  }

  fn follow_selection(paper: HTMLElement) {
    @paper = paper
    document.on_selectionchange(_ => {
      @selected = selection.span(paper)
      if @selected is some(span) { on.select(span) }
    })
  }

  // A drag ends in a click too, which mustn't replace what it selected.
  fn point_at(run: Run) {
    if @selected is none {
      on.point(if run.tone is :plain { none } else { run.source })
    }
  }

  <article class="paper typed" translate="no" on.mount={follow_selection(element)}>
    <h2>
      for run in @runs if run.span.start < @title_end key run.span.start {
        <RunText shown={shown} run={run} on.click={point_at(run)}/>
      }
    </h2>
    for run in @runs if run.span.start >= @title_end key run.span.start {
      if run.paragraph is some(number) {
        <span class="paragraph-number" data-number={number}></span>
      }
      <RunText shown={shown} run={run} on.click={point_at(run)}/>
    }
  </article>
}

// A click on one is only a shortcut. The keyboard picks a passage with the field that finds a
// phrase.
view RunText(shown: ShownDocument, run: Run, ...span) {
  <span
    role="presentation"
    id="at-{run.span.start}"
    class="run-{run.tone.name}"
    class.picked={run.is_picked}
    data-tip={tip(shown, run)}
    ...
  >
    {run.span.read(shown.text)}
  </span>
}

fn tip(shown: ShownDocument, run: Run) -> Text? {
  match run.tone {
    :plain => none
    :cleared => "Cleared for release"
    :repeat => "Withheld elsewhere in this file"
    :withheld => {
      given = shown.marks.filter(it => run.source.contains(it.span)).map(it => it.reason)
      reasons.labels(reasons.in_order(given))
    }
  }
}
