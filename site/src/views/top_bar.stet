// The title, the calendar and the savings.
import icons { Icon }

import ../double_press
import ../rules/calendar { Weather, last_month, month_name, weather_in }
import ../rules/market { land_price }
import ../session

pub view TopBar() {
  <header class="top-bar">
    <h1>"A Banana " <em>"Without Seeds"</em></h1>
    <Calendar/>
    <div class="savings">
      <p><b>{session.game.coins.with_commas()}</b> " of {land_price.with_commas()} coins"</p>
      <progress
        aria-label="Savings toward the land"
        max={land_price}
        value={session.game.coins}
      ></progress>
    </div>
    <button
      class="next"
      on.click={if double_press.accept_month_click(event) { session.end_month() }}
    >
      {next_step()} <Icon name={icons.arrow_right}/>
    </button>
  </header>
}

fn next_step() -> Text {
  if session.game.is_over { return "See the result" }
  if session.game.month == last_month { "Count the coins" } else { "Next month" }
}

view Calendar() {
  month = session.game.month

  <div class="calendar">
    <p class="date" aria-live="polite">
      <b>{month_name(month)}</b> ", month {month} of {last_month}"
    </p>
    <p class="forecast">
      <Outlook when="now" weather={weather_in(month)}/>
      if month < last_month { <Outlook when="next" weather={weather_in(month + 1)}/> }
    </p>
  </div>
}

view Outlook(when: Str, weather: Weather) {
  <span data-tip={weather.effect}>
    match weather {
      :fair => <Icon name={icons.cloud_sun}/>
      :hot => <Icon name={icons.sun}/>
      :rain => <Icon name={icons.cloud_rain}/>
    }
    "{weather.label} {when}"
  </span>
}
