// A small picture of each wish. It's the sweet that the cook makes from the wish's recipe.
import ./rules/cook { piped, spot_to_lift }
import ./rules/sweet { lift }
import ./rules/vector { Vector }
import ./rules/wishes { Wish }

// Both are SVG paths, in millimeters from the sweet's middle.
data Drawing { batter: Text, syrup: Text, size: Vector }

live drawings = Wish.all.map(wish => drawing_of(wish))

fn drawing_of(wish: Wish) -> Drawing {
  stove = piped([wish.recipe()], 20)
  sweet = lift(stove.pan, spot_to_lift(stove) else Vector {}) else panic("the cook piped nothing")
  bounds = sweet.bounds()
  middle = bounds.middle()
  pockets = sweet.openings.filter(opening => opening.kind() == :pocket)
  Drawing {
    batter: path(sweet.stretches.map(stretch => stretch.segment.to.place() - middle)),
    syrup: pockets.map(pocket => path(pocket.outlines[0].map(corner => corner - middle))).join(""),
    size: bounds.size() + 10.0,
  }
}

fn path(points: [Vector]) -> Text {
  "M" + points.map(point => "{point.x.round()} {point.y.round()}").join(" ")
}

pub view WishSketch(wish: Wish) {
  drawing = @drawings[Int(wish)]
  (width, height) = (drawing.size.x, drawing.size.y)

  <svg viewBox="{-width / 2.0} {-height / 2.0} {width} {height}" aria-hidden="true">
    <path d={drawing.syrup} fill="#c4201a"/>
    <path class="batter" d={drawing.batter}/>
  </svg>
}
