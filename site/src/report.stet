// What became of the stall's latest sweet, and the figures that the wishes go by.
import ./rules/day { Fate, Lift }
import ./rules/doneness { burning_time }
import ./rules/pan { soft_time }
import ./rules/sweet { Sweet }
import ./rules/wishes { smallest_dripper }
import ./units { exact_area, milliliters }

pub view Report(latest: (Lift, Fate)?) {
  <div class="report" role="status">
    if latest is some((lift, fate)) {
      <b class.sold={fate is :sold(_)} key={lift.pan.now}>{outcome(lift, fate)}</b>
      <span>{syrup_figures(lift.sweet)}</span>
      <span>{other_figures(lift.sweet)}</span>
    } else {
      <b>"Nothing has been lifted yet."</b>
      <span>
        "Batter sets {soft_time / 1000} seconds after it lands, and burns at {burning_time / 1000}."
      </span>
    }
  </div>
}

fn outcome(lift: Lift, fate: Fate) -> Text {
  ages = lift.sweet.stretches.map(stretch => lift.pan.age_of(stretch))
  match fate {
    :sold(buyer) => "Sold to {buyer.wish.title} for ₹{buyer.wish.price}."
    :unwanted => "Unwanted: it meets no wish at the counter."
    :raw => "Raw: its last batter had fried for only {seconds(ages[ages.size - 1])}."
    :burnt => "Burnt: its first batter had fried for {seconds(ages[0])}."
  }
}

// This rounds down, so that raw batter never seems to have had its time.
fn seconds(milliseconds: Int) -> Text { "{milliseconds / 1000}.{milliseconds % 1000 / 100} s" }

fn syrup_figures(sweet: Sweet) -> Text {
  pockets = sweet.areas(:pocket)
  largest = pockets.max() else return "0 with syrup."
  drippers = pockets.count(area => area >= smallest_dripper)
  sizes = "up to {exact_area(largest)}, {drippers} of at least {smallest_dripper / 100} cm²"
  "{pockets.size} with syrup ({milliliters(sweet.syrup())}), {sizes}."
}

fn other_figures(sweet: Sweet) -> Text {
  windows = sweet.areas(:window)
  widest = if windows.max() is some(largest) { ", up to {exact_area(largest)}" } else { "" }
  "{windows.size} too wide{widest}. {sweet.count(:pinhole)} too small."
}
