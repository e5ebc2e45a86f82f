// The slip of paper with the order on it, and how the sweet has measured up.
import icons { Icon }
import ./game
import ./rules/goals { Goal, passing_cover }
import ./rules/openings { narrowest_pocket }
import ./rules/orders { Order, goals_of, request }
import ./rules/sweet { Sweet }
import ./saved
import ./units { milliliters }

// `followed` is how much of the pattern is covered, in percent.
pub view Ticket(order: Order, followed: Int) {
  <article>
    <small>
      if order == :free_pan { "No order" } else { "Order {Int(order) + 1}" }
    </small>
    <h2>{order.title}</h2>
    <p>{request(order)}</p>
    if goals_of(order) is some(goals) {
      <Goals goals={goals} followed={followed}/>
    } else {
      <ul>
        <li>
          <Icon name={icons.star}/>
          "Stars from the orders"
          <b>"{saved.best.total()} of {3 * (Order.all.size - 1)}"</b>
        </li>
        <li>
          <Icon name={icons.droplet}/>
          "Most syrup in one sweet"
          <b>{milliliters(saved.best.most_syrup)}</b>
        </li>
      </ul>
    }
  </article>
}

view Goals(goals: [Goal], followed: Int) {
  live is_followed = followed >= passing_cover

  <ul>
    <Row
      wording="Follow {passing_cover}% of the pattern"
      figure="{followed}%"
      is_earned={@is_followed}
    />
    for i, goal in goals key i {
      if game.phase is :lifted(sweet) {
        <Row
          wording={wording(goal)}
          figure={figure(goal, sweet)}
          is_earned={@is_followed and goal.is_met_by(sweet)}
        />
      } else {
        <Row wording={wording(goal)} figure="" is_earned={false}/>
      }
    }
  </ul>
}

// This is apart from the ticket, so that it can go below the pan when the ticket is above it.
pub view Verdict(order: Order, stars: Int) {
  if game.phase is :lifted(_) and goals_of(order) is not none and not game.is_watching {
    <p class="verdict" role="status">{verdict(stars)}</p>
  }
}

view Row(wording: Str, figure: Str, is_earned: Bool) {
  live has_star = is_earned and game.phase is :lifted(_)

  <li class.earned={@has_star}>
    <span
      class="star"
      role="img"
      aria-label={if @has_star { "Star earned" } else { "No star yet" }}
    >
      <Icon name={icons.star}/>
    </span>
    <span>{wording}</span>
    <b>{figure}</b>
  </li>
}

fn wording(goal: Goal) -> Text {
  match goal {
    :one_piece => "Leave nothing in the oil"
    :no_openings => "Close no opening {narrowest_pocket} mm or more across"
    :no_windows => "Make no opening too wide"
    :openings(least) => "Close {least} openings {narrowest_pocket} mm or more across"
    :pockets(least) => "Fill {least} openings with syrup"
    :syrup(least) => "Hold {least} ml of syrup"
    :window(least) => "Close an opening of {least} cm²"
  }
}

fn figure(goal: Goal, sweet: Sweet) -> Text {
  match goal {
    :one_piece => "{sweet.pieces_left} left"
    :no_openings | :openings(_) => "{sweet.judged_openings().size}"
    :no_windows => "{sweet.count(:window)}"
    :pockets(_) => "{sweet.count(:pocket)}"
    :syrup(_) => milliliters(sweet.syrup())
    :window(_) => "{sweet.widest_opening() / 100} cm²"
  }
}

table verdict(stars: Int) -> Str {
  3    => "Wah! Just what I wanted."
  2    => "Very nearly perfect."
  1    => "That's the shape, at least."
  else => "That's not my shape! Cover the dots, at the speed that their color shows."
}
