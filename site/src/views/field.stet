// The screen on which a survey is walked.
import icons { Icon }
import widgets/dialog
import widgets/shortcuts { KeyCaps }
import ../findings { Visit }
import ../plan { Patch }
import ../route { Shore }
import ../state/patch_clock
import ../state/saved_survey
import ../state/screens
import ./alerts { HeadingAlerts }
import ./pictures { Cross, Lifted, Washed }
import ./quadrat { Quadrat }
import ./route_map { RouteMap }

pub view Field() {
  patch = saved_survey.plan.patches.get(patch_clock.position) else return
  shore = patch.shore
  done = patch_clock.position - saved_survey.length.start_of(shore)
  count = saved_survey.length.patches_on(shore)

  <div class="desk field {shore.ground.name}">
    <header>
      <p class="eyebrow">
        "Shore {Int(shore) + 1} of {Shore.all.size} · "
        <span class="ground">{shore.ground.title}</span>
      </p>
      <h1>{shore.title}</h1>
      <label class="progress">
        "Patch {done + 1} of {count}" <progress value={done} max={count}></progress>
      </label>
      <HeadingAlerts/>
    </header>
    <section class="stage">
      if patch_clock.stance is :resting {
        <Briefing shore={shore} is_new={done == 0 and saved_survey.book.ms_so_far == 0}/>
      } else {
        <Search patch={patch}/>
      }
    </section>
    <section class="panel">
      <Finds/>
      <p class="hint keys">"No mouse? The arrow keys aim, Enter marks, and Escape pauses."</p>
      <div class="locator" hidden={patch_clock.stance is :resting}><RouteMap/></div>
    </section>
  </div>
}

// Stands in for the patch whenever its clock isn't running, so there's no free look.
view Briefing(shore: Shore, is_new: Bool) {
  // The button is where Wave on was, so it waits a moment for a run of presses to end.
  var is_settled = false
  task settle {
    await sleep(1s)
    @is_settled = true
  }

  // By then another button may have been chosen, and that one keeps the focus.
  var has_had_focus = false

  <div class="quadrat briefing">
    <RouteMap/>
    <div class="briefing-words">
      <h2>
        if is_new { {shore.title} } else { "Taking a breather" }
      </h2>
      <p>
        if not is_new and saved_survey.has_save_failed {
          "The clock is stopped. Your place couldn't be saved, so keep this page open."
        } else if not is_new {
          "The clock is stopped, and your place is saved."
        } else if shore.ground == :rich {
          "{shore.story} " <strong class="ground">"Expect plenty."</strong>
        } else {
          "{shore.story} " <strong class="ground">"Expect very little."</strong>
        }
      </p>
    </div>
  </div>
  <div class="caption" on.focusin={@has_had_focus = true}>
    <button class="ghost" on.click={screens.go_home()}>"Home"</button>
    if not saved_survey.book.answers.is_empty() {
      <button class="ghost" on.click={finish_early()}>"Finish here"</button>
    }
    <button
      class="primary"
      disabled={is_new and shore != :landing and not @is_settled}
      autofocus={@is_settled and not @has_had_focus}
      on.click={patch_clock.uncover()}
    >
      if is_new { "Search this shore" } else { "Keep searching" }
    </button>
  </div>
}

action finish_early() {
  skip if running

  turn = saved_survey.book.turn()
  detail = "You'll see what you've missed so far, and can't go back to the rest."
  if await dialog.confirm("Finish the survey here?", detail: detail, accept: "Finish") {
    saved_survey.cut_short(turn)
  }
}

view Search(patch: Patch) {
  live answered: Visit? = if patch_clock.stance is :leaving(visit) { visit } else { none }

  <Quadrat
    key={patch_clock.position}
    patch={patch}
    label="A patch of mud"
    takes_focus={true}
    class.waved={@answered?.answer.choice == :wave_on}
    on.painted={patch_clock.time_once_shown()}
    on.lost={patch_clock.pause()}
    on.mark={patch_clock.answer(:mark(value))}
  >
    if @answered is some(visit) and visit.answer.choice is :mark(spot) {
      if visit.outcome == :found and patch.target is some(target) {
        <Lifted target={target}/>
      } else {
        <Cross at={spot}/>
      }
    }
  </Quadrat>
  <div class="caption">
    // Space presses this button when it has the focus, so the page mustn't take that for Wave on.
    <button
      class="icon"
      aria-label="Pause"
      on.click={patch_clock.pause()}
      on.keydown.space={event.stop_propagation()}
    >
      <Icon name={icons.pause}/>
    </button>
    <p role="status">{remark(@answered)}</p>
    <button class="primary" aria-label="Wave on" on.click={patch_clock.answer(:wave_on)}>
      "Wave on" <KeyCaps keys="space"/>
    </button>
  </div>
}

const prompt = "Click a find, if there is one."

// It never says whether something was missed, which is left for the end.
fn remark(answered: Visit?) -> Text {
  visit = answered else return prompt
  if visit.outcome == :found and visit.patch.thing() is some(thing) { return "{thing.title()}!" }
  if visit.answer.choice is :mark(_) { "Only mud there." } else { prompt }
}

view Finds() {
  live things = saved_survey.findings.found.filter_map(visit => visit.patch.thing())

  <h2 class="eyebrow">"Your finds: {@things.size}"</h2>
  if @things.last() is some(latest) {
    <div class="latest">
      <Washed thing={latest}/>
      <p><strong>{latest.title()}</strong> {latest.story}</p>
    </div>
    <div class="shelf finds">
      for i, thing in @things key i { <Washed thing={thing}/> }
    </div>
  } else {
    <p class="hint">
      "Nothing yet. A patch holds one thing or none, and you get one answer for it."
    </p>
  }
}
