// A document's full text, with its marks and its repeats, in which a passage can be selected.
import browser
import ../../share/reasons
import ../../share/span { Span }
import ../../src/documents { ShownDocument }
import ./highlights { Run }

// The article's text has to be exactly the document's, since a selection is measured in it. So
// the style sheet draws the paragraphs' numbers.
pub view Paper(
  shown: ShownDocument,
  picked: Span?,
  pointed_at: Span?,
  on.select: Span,
  on.point: Span?,
) {
  live runs = highlights.runs(shown, pointed_at, is_picked: picked == pointed_at)
  live title_end = highlights.title_end(shown)
  var has_selection = false

  task drop_selection {
    run while picked is none

    if @has_selection and document.get_selection() is some(selection) { selection.empty() }
  }

  fn follow_selection(paper: HTMLElement) {
    document.on_selectionchange(_ => {
      selected = selected_span(paper)
      @has_selection = selected is not none
      if selected is some(span) { on.select(span) }
    })
  }

  // A drag ends in a click too, which mustn't replace what it selected.
  fn point_at(run: Run) {
    if not @has_selection {
      on.point(if run.tone is :plain { none } else { run.source })
    }
  }

  <article class="paper typed" translate="no" on.mount={follow_selection(element)}>
    <h2>
      for run in @runs if run.span.start < @title_end key run.span.start {
        <RunText shown={shown} run={run} on.click={point_at(run)}/>
      }
    </h2>
    for run in @runs if run.span.start >= @title_end key run.span.start {
      if run.paragraph is some(number) {
        <span class="paragraph-number" data-number={number}></span>
      }
      <RunText shown={shown} run={run} on.click={point_at(run)}/>
    }
  </article>
}

// A click on one is only a shortcut. The keyboard picks a passage with the field that finds a
// phrase.
view RunText(shown: ShownDocument, run: Run, ...span) {
  <span
    role="presentation"
    id="at-{run.span.start}"
    class="run-{run.tone.name}"
    class.picked={run.is_picked}
    data-tip={tip(shown, run)}
    ...
  >
    {run.span.read(shown.text)}
  </span>
}

fn tip(shown: ShownDocument, run: Run) -> Text? {
  match run.tone {
    :plain => none
    :cleared => "Cleared for release"
    :repeat => "Withheld elsewhere in this file"
    :withheld => {
      given = shown.marks.filter(it => run.source.contains(it.span)).map(it => it.reason)
      reasons.labels(reasons.in_order(given))
    }
  }
}

// The part of the selection that's on the paper, without the spaces at its ends.
fn selected_span(paper: HTMLElement) -> Span? {
  selection = try document.get_selection()
  if selection.is_collapsed { return none }
  range = selection.get_range_at(0)
  through = text_up_to(paper, range.end_container, range.end_offset)
  start = text_up_to(paper, range.start_container, range.start_offset).size
  selected = (try through.slice(start, through.size)).trim_start()
  if selected.is_empty() { return none }
  Span { start: through.size - selected.size, end: through.trim_end().size }
}

fn text_up_to(paper: HTMLElement, node: Node, offset: Int) -> Text {
  range = Range()
  range.select_node_contents(paper)
  if range.compare_point(node, offset) <= 0 { range.set_end(node, offset) }
  range.to_string()
}
