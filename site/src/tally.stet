// What a lifted sweet came to.
import ./rules/openings { largest_pocket, narrowest_pocket }
import ./rules/sweet { Sweet }

pub view Tally(sweet: Sweet) {
  <section class="tally" aria-label="What you lifted">
    <h2>{sweet.openings.size.with_noun("closed opening", "closed openings")}</h2>
    <ul>
      <li class="pinhole">
        <b>{sweet.count(:pinhole)}</b>"too small"<small>"under {narrowest_pocket} mm across"</small>
      </li>
      <li class="pocket">
        <b>{sweet.count(:pocket)}</b>
        "with syrup"
        <small>"{milliliters(sweet.syrup())} in all"</small>
      </li>
      <li class="window">
        <b>{sweet.count(:window)}</b>"too wide"<small>"over {area(largest_pocket)}"</small>
      </li>
    </ul>
  </section>
}

pub fn area(square_mm: Int) -> Text { "{(F64(square_mm) / 100.0).to_fixed(1)} cm²" }

pub fn exact_area(square_mm: Int) -> Text { "{(F64(square_mm) / 100.0).to_fixed(2)} cm²" }

// This rounds down, so that a figure never shows a goal as met when it isn't.
pub fn milliliters(cubic_mm: Int) -> Text { "{cubic_mm / 1000}.{cubic_mm % 1000 / 100} ml" }

expect milliliters(12_999) == "12.9 ml" and milliliters(0) == "0.0 ml"
