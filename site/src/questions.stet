// What the page asks before something is lost. session.stet decides when.
import ./rules/genetics { is_fertile }
import ./rules/notebook { Variety }

pub data Question { title: Text, detail: Text, accept: Text, decline: Text }

pub const before_a_new_game = Question {
  title: "Start over in a new valley?",
  detail: "This garden and its varieties will be lost.",
  accept: "Start over",
  decline: "Keep playing",
}

pub fn before_digging_up_the_last(variety: Variety) -> Question {
  detail = if variety.parents is none {
    "It may hold a resistance that nothing else has. Only the forager can bring it back."
  } else if is_fertile(variety.genome) {
    "You won't be able to breed from it again."
  } else {
    "It has no seeds, so this variety ends here."
  }

  Question {
    title: "Dig up your last {variety.name}?",
    detail,
    accept: "Dig it up",
    decline: "Keep it",
  }
}

pub fn before_the_end(unsold_bunches: Int, is_order_at_stake: Bool) -> Question {
  var lines = List<Text>()
  if unsold_bunches > 0 {
    lines.push("{unsold_bunches.with_noun("bunch", "bunches")} could still be sold.")
  }

  if is_order_at_stake { lines.push("The wedding would still take a bunch.") }
  Question {
    title: "End the game now?",
    detail: lines.join(" "),
    accept: "End the game",
    decline: "Keep selling",
  }
}
