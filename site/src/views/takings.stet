// A bar chart of each month's takings, which marks where the blights began.
import ../rules/accounts { takings_in }
import ../rules/blight { blights_in }
import ../rules/calendar { Month, last_month }
import ../session

live by_month = List.filled_by(
  session.game.month,
  i => takings_in(session.game.sales, session.game.deliveries, i + 1),
)

// The scale has three steps. Four bunches can't fetch more than 240 coins, but for tips or a feast.
live scale_step = max(80, (@by_month.max() else 0).ceil_div(60) * 20)

fn across(month: Int) -> Int { 20 + month * 19 }
fn down(coins: Int) -> F64 { 142.0 - F64(coins) * 40.0 / F64(@scale_step) }

fn in_words(month: Month) -> Text {
  "Month {month}: {@by_month[month - 1].with_noun("coin", "coins")}"
}

pub view Takings() {
  <figure class="takings">
    <svg viewBox="0 0 610 160" role="img" aria-label="Coins taken each month">
      for mark in 0..=3 {
        coins = mark * @scale_step
        <path class="rule" d="M28 {down(coins)} H602"/>
        <text x="23" y={down(coins) + 3.5} text-anchor="end">"{coins}"</text>
      }
      for month in 1..=session.game.month {
        coins = @by_month[month - 1]
        <rect
          class="month-{month}"
          x={across(month) - 7}
          y={down(coins)}
          width="14"
          height={down(0) - down(coins)}
          rx="2"
          data-tip={in_words(month)}
        />
      }
      for month in 1..=last_month {
        if month == 1 or month % 5 == 0 {
          <text x={across(month)} y="156" text-anchor="middle">"{month}"</text>
        }
      }
      for blight in blights_in(session.game.month) {
        <path class="arrival" d="M{across(blight.arrives) - 9} 4 V{down(0)}"/>
        <text x={across(blight.arrives) - 4} y="13">{blight.label}</text>
      }
    </svg>
    <figcaption>
      "Coins taken each month: {@by_month.sum().with_commas()} in all, before spending."
    </figcaption>
  </figure>
}

// The chart's figures, for those who can't hover over its bars.
pub view MonthlyFigures() {
  <ul class="figures" aria-label="Each month's takings">
    for month in 1..=session.game.month { <li>{in_words(month)}</li> }
  </ul>
}
