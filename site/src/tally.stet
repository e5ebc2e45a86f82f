// What a lifted sweet came to.
import ./rules/openings { largest_pocket, narrowest_pocket }
import ./rules/sweet { Sweet }
import ./units { area, milliliters }

pub view Tally(sweet: Sweet) {
  <section class="tally" aria-label="What you lifted">
    <h2>{sweet.openings.size.with_noun("closed opening", "closed openings")}</h2>
    <ul>
      <li class="pinhole">
        <b>{sweet.count(:pinhole)}</b>"too small"<small>"under {narrowest_pocket} mm across"</small>
      </li>
      <li class="pocket">
        <b>{sweet.count(:pocket)}</b>
        "with syrup"
        <small>"{milliliters(sweet.syrup())} in all"</small>
      </li>
      <li class="window">
        <b>{sweet.count(:window)}</b>"too wide"<small>"over {area(largest_pocket)}"</small>
      </li>
    </ul>
  </section>
}
