// Where a supervisor withholds or clears each repeat.
import calls { Seen }
import icons { Icon }
import ../../share/reasons { Reason }
import ../../src/deciding { Decision }
import ../../src/files
import ../../src/review { Excerpt, Group }
import ./file_layout { document_label, FileLayout }
import ./part_views { AboutParts, IgnoreButton, IgnoredParts, PartOf }
import ./passage_links

view ReviewScreen(
  file_id: Text,
  edit cleared: Bool = false,
) at "/files/{file_id}/repeats" in FileLayout {
  live file = await Server.files.overview(file_id)
  live found = await Server.review.list(file_id, @cleared)
  live may_decide = @file.may_decide and @file.status is not :released

  <div class="stack review" tabindex="-1">
    <div class="row">
      <p class="muted">
        "These words are withheld in one place, but would show in another."
        if not @file.may_decide { " A supervisor decides on each." }
      </p>
      <div class="segmented end" role="group" aria-label="Which repeats">
        <button aria-pressed={not @cleared} on.click={@cleared = false}>
          "To decide ({@file.open_repeats})"
        </button>
        <button aria-pressed={@cleared} on.click={@cleared = true}>
          "Cleared ({@file.cleared_repeats})"
        </button>
      </div>
    </div>
    for group in @found.groups key group.detail {
      <RepeatGroup file_id={file_id} group={group} may_decide={@may_decide}/>
    }
    if @found.listed < @found.total {
      <p class="alert">
        "These are the first {@found.listed} of {@found.total}. More will appear as these are dealt with."
      </p>
    }
    if @found.total == 0 {
      <div class="empty">
        <Icon name={icons.circle_check}/>
        <p>
          if @cleared {
            "No repeats have been cleared."
          } else {
            "There are no repeats left to decide."
          }
        </p>
      </div>
    }
    <IgnoredParts file_id={file_id} ignored={@found.ignored} may_decide={@may_decide}/>
    <AboutParts/>
  </div>
}

fn decide(file_id: Text, excerpts: List<Excerpt>, decision: Decision, shown: Seen<List<Reason>>) {
  await Server.review.decide(file_id, excerpts.map(it => it.place), decision, shown)
}

view RepeatGroup(file_id: Text, group: Group, may_decide: Bool) {
  live weighed = calls.deciding_on(group.reasons)
  live open = group.excerpts.filter(it => may_decide and not it.is_cleared)
  live whole = @open.filter(it => not it.is_inside_word)
  live inside = @open.filter(it => it.is_inside_word)

  <article class="card">
    <header class="row">
      <hgroup>
        <h2><span class="run-withheld">{group.detail}</span></h2>
        <p>"{reasons.labels(group.reasons)} · {group.total.with_noun("repeat", "repeats")}"</p>
      </hgroup>
      if @whole.size > 1 {
        <button class="small" on.click={await decide(file_id, @whole, :withhold, @weighed.seen)}>
          "Withhold {@whole.size} whole matches"
        </button>
      }
      if @inside.size > 1 {
        <button class="small" on.click={await decide(file_id, @inside, :clear, @weighed.seen)}>
          "Clear {@inside.size} inside other words"
        </button>
      }
      if may_decide and group.origin is some(origin) {
        <IgnoreButton file_id={file_id} text={group.detail} grounds={origin.grounds}/>
      }
    </header>
    if group.origin is some(origin) { <PartOf origin={origin}/> }
    <ul class="list" tabindex="-1">
      for excerpt in group.excerpts key excerpt.place {
        <RepeatRow file_id={file_id} excerpt={excerpt} why={group.reasons} may_decide={may_decide}/>
      }
    </ul>
  </article>
}

view RepeatRow(file_id: Text, excerpt: Excerpt, why: List<Reason>, may_decide: Bool) {
  live weighed = calls.deciding_on(why)
  live place = excerpt.place

  <li>
    <div class="excerpt">
      <p>
        {excerpt.before}
        <mark class={if excerpt.is_cleared { "run-cleared" } else { "run-repeat" }}>
          {excerpt.text}
        </mark>
        {excerpt.after}
      </p>
      <small>
        <a href={passage_links.address_of(file_id, @place)}>
          {document_label(excerpt.position, excerpt.document_title)}
        </a>
        if excerpt.is_inside_word { " · Inside another word" }
        if excerpt.text.has('\n') { " · Across a line break" }
      </small>
    </div>
    if may_decide and excerpt.is_cleared {
      <button on.click={await decide(file_id, [excerpt], :reopen, @weighed.seen)}>
        <Icon name={icons.undo_2}/>"Reopen"
      </button>
    } else if may_decide {
      <button on.click={await decide(file_id, [excerpt], :withhold, @weighed.seen)}>
        <Icon name={icons.eye_off}/>"Withhold"
      </button>
      <button on.click={await decide(file_id, [excerpt], :clear, @weighed.seen)}>
        <Icon name={icons.eye}/>"Clear"
      </button>
    }
  </li>
}
