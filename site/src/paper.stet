// A document's full text, with its marks and its repeats, in which a passage can be selected.
import browser
import ../../share/reasons
import ../../share/span { Span }
import ../../src/documents { ShownDocument }
import ./highlights { Run }
import ./passage_links { anchor }
import ./picking { Picking }
import ./selection

// The article's text has to be exactly the document's, since a selection is measured in it. So
// the style sheet draws the paragraphs' numbers.
pub view Paper(shown: ShownDocument, edit picking: Picking, on.point: Span?) {
  // These seldom change during a drag, so the runs aren't worked out again at each step of one.
  live pointed_at = @picking.pointed_at
  live is_picked = @picking.is_pointed_at_picked()
  live wanted = highlights.runs(shown, @pointed_at, @is_picked)
  live title_end = highlights.title_end(shown)
  var runs = @wanted
  var paper: HTMLElement? = none

  task follow_highlights {
    restart on @wanted

    redraw()
  }

  // The browser loses its place in a selection when the text is cut up differently. So this is the
  // only way that new runs are drawn, and it puts the selection back before the browser reports it.
  action redraw() {
    queue if running

    ends = @paper.map(selection.ends)
    @runs = @wanted
    await next_draw()
    if @paper is some(paper) and ends is some(was) { selection.restore(paper, was) }
  }

  task drop_selection {
    run while @picking.has_stale_selection()

    document.get_selection()?.empty()
  }

  fn follow_selection(paper: HTMLElement) {
    @paper = paper
    document.on_selectionchange(_ => @picking.follow_selection(selection.span(paper)))
  }

  // A drag ends in a click too, which mustn't replace what it selected.
  fn point_at(run: Run) {
    if @picking.selected is none {
      on.point(if run.tone is :plain { none } else { run.source })
    }
  }

  <article class="paper typed" translate="no" on.mount={follow_selection(element)}>
    <h2>
      for run in @runs if run.span.start < @title_end key run.span.start {
        <RunText shown={shown} run={run} on.click={point_at(run)}/>
      }
    </h2>
    for run in @runs if run.span.start >= @title_end key run.span.start {
      if run.paragraph is some(number) {
        <span class="paragraph-number" data-number={number}></span>
      }
      <RunText shown={shown} run={run} on.click={point_at(run)}/>
    }
  </article>
}

// A click on one is only a shortcut. The keyboard picks a passage with the field that finds a
// phrase.
view RunText(shown: ShownDocument, run: Run, ...span) {
  <span
    role="presentation"
    id={anchor(run.span)}
    class="run-{run.tone.name}"
    class.picked={run.is_picked}
    data-tip={tip(shown, run)}
    ...
  >
    {run.span.read(shown.text)}
  </span>
}

fn tip(shown: ShownDocument, run: Run) -> Text? {
  match run.tone {
    :plain => none
    :cleared => "Cleared for release"
    :repeat => "Withheld elsewhere in this file"
    :withheld => {
      given = shown.marks.filter(it => run.source.contains(it.span)).map(it => it.reason)
      reasons.labels(reasons.in_order(given))
    }
  }
}
