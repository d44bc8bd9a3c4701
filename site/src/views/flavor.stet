// Figures for a fruit: its flavor, its seeds, and the stars that a customer gives it.
import ../rules/customers { Stars }
import ../rules/fruit { Level, top_level }
import ../rules/notebook { Variety }

pub view FlavorBars(variety: Variety) {
  flavor = variety.known_flavor()

  <dl class="flavor" class.guess={not variety.is_tasted}>
    <Bar
      label="Sweetness"
      level={flavor.sweetness}
      color="#f08c2e"
      is_guess={not variety.is_tasted}
    />
    <Bar label="Starch" level={flavor.starch} color="#8f6b43" is_guess={not variety.is_tasted}/>
    if variety.is_tasted {
      <dt>"Seeds"</dt>
      <dd class="seeds" aria-hidden="true">
        for seed in 0..variety.fruit().seeds key seed { <i></i> }
      </dd>
      <dd class="figure">"{variety.fruit().seeds}"</dd>
    }
  </dl>
}

view Bar(label: Str, level: Level, color: Literal, is_guess: Bool) {
  <dt>{label}</dt>
  <dd class="track" aria-hidden="true">
    <i style.width="{level * 100 / top_level}%" style.background-color={color}></i>
  </dd>
  <dd class="figure">
    if is_guess { "about {level}" } else { "{level}" }
  </dd>
}

pub view StarRating(stars: Stars) {
  <span class="stars" role="img" aria-label={stars.with_noun("star", "stars")}>
    {"★".repeat(stars) + "☆".repeat(5 - stars)}
  </span>
}
