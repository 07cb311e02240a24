// The final survey.
import ../evidence { Evidence }
import ../headline
import ../state/saved_survey
import ../wording
import ./alerts { HeadingAlerts, UnsavedRecord }
import ./comparison { Bars, ComparisonTable, GivingUpRule }
import ./gallery { Twins, WalkedPast }
import ./route_map { RouteMap }
import ./start { OpenRecord, Start }
import ./timeline { Timeline }
import ./verdicts { Verdicts }

pub view Report() {
  live rich = saved_survey.findings.tally(:rich)
  live sparse = saved_survey.findings.tally(:sparse)

  <article class="report">
    <header>
      <div class="summary">
        <HeadingAlerts/>
        <p class="eyebrow">"Anything in the Mud · Final survey"</p>
        <h1 tabindex="-1" autofocus>{headline.words(@rich, @sparse)}</h1>
        <p class="lede">{wording.on_totals(saved_survey.findings)}</p>
        <p class="lede">{wording.on_misses(@rich, @sparse)}</p>
        <UnsavedRecord/>
        <OpenRecord/>
      </div>
      <Verdicts counts={Evidence(saved_survey.findings)} scope="This survey alone"/>
      <div><RouteMap shows_misses={true}/><Legend/></div>
    </header>
    <Bars rich={@rich} sparse={@sparse}/>
    <WalkedPast/>
    <Timeline/>
    if not saved_survey.findings.comparisons.is_empty() { <Twins/> }
    <div class="side-by-side">
      <section>
        <h2>"The figures"</h2>
        <ComparisonTable rich={@rich} sparse={@sparse}/>
        <GivingUpRule/>
        <p class="hint">"The other times are medians, and all of them leave out pauses."</p>
      </section>
      <Explanation/>
    </div>
    <section class="again">
      <h2>"Go out again"</h2>
      <p class="hint">"The mud is new each time. Can you keep looking, now that you know?"</p>
      <Start offers_saved={false}/>
    </section>
  </article>
}

view Legend() {
  <p class="legend"><span class="found">"● Found"</span><span class="missed">"✖ Missed"</span></p>
}

view Explanation() {
  <section class="explanation">
    <h2>"Why the eye gives up"</h2>
    <p>
      "A search of an empty patch has no natural end, so you have to decide when to stop. Each time "
      "that there's nothing, stopping sooner seems safer. Then the rare thing comes, and you've "
      "already moved on."
    </p>
    <p>
      "This is called the low prevalence effect. In a study by Wolfe, Horowitz and Kenner in 2005, "
      "people searching mock baggage missed 7% of targets when half of the bags had one, and 30% "
      "when one in a hundred did."
    </p>
    <p class="hint">
      "One survey is a small sample, and a miss or two either way may be chance. The route has rich "
      "ground first and last, so that practice and tiredness fall on both kinds."
    </p>
  </section>
}
