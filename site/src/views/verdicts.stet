// Whether the differences in pace and misses are more than chance, and the counts behind that.
import ../evidence { Evidence, PaceCounts, least_waved_on }
import ../route { Half }
import ../verdict

pub view Verdicts(counts: Evidence, scope: Str) {
  live sooner_in = verdict.gives_up_sooner_in(counts)
  live more_in = verdict.misses_more_in(counts)

  <div class="side-by-side verdicts">
    <section class="verdict on-pace {@sooner_in?.name else "chance"}">
      <p class="eyebrow">"Pace · {scope}"</p>
      <h2>{verdict.on_pace(@sooner_in)}</h2>
      <p class="hint">
        "Did an empty patch in rich ground get a longer or a shorter look than you usually gave one "
        "on the neighboring sparse shore?"
      </p>
      <ul>
        for half in Half.all { <HalfCounts half={half} counts={counts.pace_in(half)}/> }
      </ul>
      <p class="hint rule">
        "Both rich shores have to lean the same way, further than a tossed coin is likely to. Ties "
        "don't count, and nor does a shore until {least_waved_on} of its neighbor's empty patches are waved on."
      </p>
    </section>
    <section class="verdict on-misses {@more_in?.name else "chance"}">
      <p class="eyebrow">"Misses · {scope}"</p>
      <h2>{verdict.on_misses(@more_in)}</h2>
      <p class="hint">
        "Each test object lay once in each kind of ground. If you missed it just once, where was that?"
      </p>
      <ul>
        <li>
          <span>"Only in sparse ground"</span> " "
          <strong>"{counts.only_sparse.with_commas()} missed"</strong>
        </li>
        <li>
          <span>"Only in rich ground"</span> " "
          <strong>"{counts.only_rich.with_commas()} missed"</strong>
        </li>
      </ul>
      <p class="hint rule">
        "It's more than chance if a tossed coin would split that unevenly less than 1 time in 20. "
        "Even then, no verdict is certain."
      </p>
    </section>
  </div>
}

view HalfCounts(half: Half, counts: PaceCounts) {
  <li>
    <span>"{half.rich.title}, against {half.sparse.title}"</span> " "
    <strong>"{counts.longer.with_commas()} longer, {counts.less.with_commas()} shorter"</strong>
  </li>
}
