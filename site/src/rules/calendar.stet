// The months of a game, and their weather.

pub const last_month = 30
pub type Month = Int where 1 <= it <= last_month

// `thirst` is how many drops of water a bed loses in the month.
pub table Weather | label: Str | thirst: Size | effect: Str {
  fair            | "Fair"     | 1            | "A fair month takes one drop from each bed."
  hot             | "Hot"      | 2            | "A hot month takes both drops from each bed."
  rain            | "Rain"     | 1            | "A rainy month begins with every bed full."
}

table MonthOfYear | label: Str  | weather: Weather {
  january         | "January"   | :fair
  february        | "February"  | :fair
  march           | "March"     | :rain
  april           | "April"     | :hot
  may             | "May"       | :hot
  june            | "June"      | :rain
  july            | "July"      | :rain
  august          | "August"    | :fair
  september       | "September" | :fair
  october         | "October"   | :rain
  november        | "November"  | :fair
  december        | "December"  | :fair
}

fn month_of_year(month: Month) -> MonthOfYear { MonthOfYear.all[(month - 1) % 12] }

pub fn weather_in(month: Month) -> Weather { month_of_year(month).weather }

pub fn month_name(month: Month) -> Text { month_of_year(month).label }

expect [1, 12, 13, 30].map(month => month_name(month)) == ["January", "December", "January", "June"]
expect [1, 4, 6, 16].map(month => weather_in(month)) == [:fair, :hot, :rain, :hot]

expect List.filled_by(12, i => weather_in(i + 1))
  == [:fair, :fair, :rain, :hot, :hot, :rain, :rain, :fair, :fair, :rain, :fair, :fair]
