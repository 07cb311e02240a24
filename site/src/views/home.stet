// The first screen, which has a patch to practice on.
import ../findings { Visit }
import ../practice
import ../state/saved_survey
import ../target { Spot }
import ../things { Thing }
import ../wording
import ./alerts { HeadingAlerts, UnsavedRecord }
import ./pictures { Cross, Lifted, Ring, Washed }
import ./quadrat { Quadrat }
import ./start { OpenRecord, Start }

pub view Home() {
  <div class="desk home">
    <header>
      <HeadingAlerts/>
      <p class="eyebrow">"Volunteers wanted"</p>
      <h1>"Anything in the Mud"</h1>
      <p class="lede">
        "The reservoir is empty, and sixty years of lost things are sticking out of its bed. "
        "Check it a patch at a time, and see what happens to your eye when finds become rare."
      </p>
    </header>
    // Another tab may end or replace the survey, and then no patch or mark is carried over.
    <Practice key={saved_survey.misses_to_practice} misses={saved_survey.misses_to_practice}/>
    <section class="panel">
      <ol class="rules">
        <li>"Each patch holds one lost thing, or none."</li>
        <li>"Click what you find, or wave the patch on. There's no going back."</li>
        <li>"At the end you'll see everything that you walked past."</li>
      </ol>
      <UnsavedRecord/>
      <Start/>
      <OpenRecord/>
      <h2 class="eyebrow">"Reported missing"</h2>
      <div class="shelf">
        for thing in Thing.all { <Washed thing={thing}/> }
      </div>
    </section>
  </div>
}

type Attempt = looking | wrong(Spot) | found | shown

view Practice(misses: List<Visit>) {
  var round: Size = 0
  var attempt = Attempt.looking
  live offer = practice.offer(misses, @round)
  live patch = @offer.patch()
  live is_over = @attempt is :found | :shown

  // These are all that the player can do here, and neither can change the survey or the record.
  fn mark(spot: Spot) {
    claim never uses Storage

    if @is_over { return }
    @attempt = if findings.judge(@patch.target, :mark(spot)) == :found {
      :found
    } else {
      :wrong(spot)
    }
  }

  fn go_on() {
    claim never uses Storage

    if @is_over { (@round, @attempt) = (@round + 1, :looking) } else { @attempt = :shown }
  }

  target = @patch.target else return
  thing = target.specimen.pose.thing

  <section class="stage" aria-label="Practice">
    <Quadrat
      key={@round}
      patch={@patch}
      label="A practice patch"
      takes_focus={@round > 0}
      on.mark={mark(value)}
    >
      match @attempt {
        :looking => {}
        :wrong(spot) => <Cross at={spot}/>
        :found => <Lifted target={target}/>
        :shown => <Ring target={target}/>
      }
    </Quadrat>
    <div class="caption">
      <p role="status" class.long={@offer is :missed(_)}>
        match @attempt {
          :looking if @offer is :missed(visit) => <strong>
            "You missed this one: {wording.place_of(visit, saved_survey.length)} "
            <span class="count">"({@round + 1} of {misses.size})."</span> " "
          </strong>
          :looking => <strong>"Try one. "</strong>
          :wrong(_) => <strong>"Not there. "</strong>
          :found => <strong>"{thing.title()}! "</strong>
          :shown => <strong>"{thing.title()}. "</strong>
        }
        if @is_over { {thing.story} } else { "Something is half buried here. Click on it." }
      </p>
      <button on.click={go_on()}>
        if @is_over { "Try another" } else { "Show me" }
      </button>
    </div>
  </section>
}
