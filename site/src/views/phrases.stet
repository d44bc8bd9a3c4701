// Phrases that several views use.
import ../rules/feasts { Order }
import ../rules/notebook { Variety }
import ../session

pub fn title_of(order: Order) -> Text { "{order.host.label}'s {order.feast.name}" }

pub fn origin_of(variety: Variety) -> Text {
  parents = variety.parents else return "Wild ancestor"
  "{session.game.variety(parents.mother).name} × {session.game.variety(parents.father).name}"
}
