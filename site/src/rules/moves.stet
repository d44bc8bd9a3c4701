// What a player can ask to do, and why it may be refused.
import ./customers { Customer }
import ./names { Name }
import ./notebook { VarietyId }

pub const bed_count = 8
pub type BedId = Int where 0 <= it < bed_count
pub const every_bed: List<BedId> = [0, 1, 2, 3, 4, 5, 6, 7]

pub type Move =
  | water(BedId)
  | taste(BedId)
  | sell(BedId, Customer)
  | deliver(BedId)
  | cross(mother: BedId, father: BedId)
  | plant_seedling(variety: VarietyId, to: BedId)
  | plant_shoot(from: BedId, to: BedId)
  | buy_ancestor(variety: VarietyId, to: BedId)
  | dig_up(BedId)
  | clear(BedId)
  | rename(VarietyId, Name)
  | end_month

pub table Refusal | reason: Str {
  game_over       | "The last month is over."
  no_plant        | "Nothing is growing there."
  no_room         | "There's no empty bed."
  not_overgrown   | "That bed is clear already."
  too_few_coins   | "You haven't enough coins."
  no_cans         | "The barrel is empty until next month."
  too_few_cans    | "It needs more water than the barrel has."
  soaked          | "The soil is soaked already."
  thirsty         | "It needs water first."
  too_young       | "It's too young."
  no_shoot_left   | "It has given its shoot for this month."
  unripe          | "It isn't ripe yet."
  tasted          | "You've tasted it already."
  untasted        | "Taste it before you sell or deliver it."
  no_customer     | "They aren't waiting at the stall."
  no_order        | "Nobody has ordered anything yet."
  order_filled    | "The order has been filled."
  has_seeds       | "It has seeds, so it can't earn five stars."
  wrong_flavor    | "It's more than a point from the host's wish."
  sterile         | "Three sets can't be halved."
  same_plant      | "A cross takes two plants."
  crossed         | "You've made this month's cross."
  no_such_variety | "That variety isn't to be had."
  not_lost        | "You're growing that one already."
}
