// A whole game as one value, which only `play` can change.
import json { Json }
import random

import ./blight { Valley }
import ./calendar { Month, last_month, weather_in }
import ./customers { Customer, draw_customers }
import ./dice { after_throws }
import ./feasts { Delivery, Feast, Order, draw_order, feast_in, prizes_for }
import ./fruit { Fruit }
import ./genetics { Genome, die_sides, is_fertile }
import ./moves { BedId, Move, Refusal, bed_count, every_bed }
import ./names { Name, made_up_name }
import ./notebook { Notebook, Parents, Variety, VarietyId, ancestors }
import ./plant { Plant, full_water }

pub const cans_a_month = 3
pub const seedlings_a_cross = 3
pub const clearing_cost = 80
pub const forager_fee = 250
pub const tip_for_something_new = 20
const top_price = 60  // That's for six hands with five stars.

pub type Bed = overgrown | empty | planted(Plant)
pub type Cans = Int where 0 <= it <= cans_a_month
pub type Tip = Int where it == 0 or it == tip_for_something_new

// `coins` is the bunch's price, without any tip.
pub data Sale { month: Month, customer: Customer, variety: VarietyId, coins: Int, tip: Tip = 0 }

pub type Game {
  // All of a game's luck comes from its seed, so reloading the page changes nothing.
  pub readonly seed: u32,
  pub readonly beds: List<Bed>,
  pub readonly notebook: Notebook,
  pub readonly month: Month = 1,
  pub readonly is_over: Bool = false,
  pub readonly coins: Int = 0,
  pub readonly cans: Cans = cans_a_month,
  // The seedlings of the latest cross that haven't been planted.
  pub readonly tray: List<VarietyId> = [],
  pub readonly has_crossed: Bool = false,
  pub readonly sales: List<Sale> = [],
  pub readonly deliveries: List<Delivery> = [],
}
  claim @beds.size == bed_count
  // Not even a saved game has more coins than it could have earned, so no total overflows.
  claim 0
    <= @coins
    <= top_price * (@sales.size + @deliveries.size) + tips_in(@sales) + prizes_for(@deliveries)
  claim every sale in @sales {
    sale.variety < @notebook.varieties.size and 1 <= sale.coins <= top_price
  }
  claim every delivery in @deliveries {
    delivery.variety < @notebook.varieties.size and 1 <= delivery.coins <= top_price
  }
  // The tray has only the latest seedlings, once each, and none of them is also in a bed.
  claim every id in @tray {
    @notebook.varieties.size - seedlings_a_cross <= id < @notebook.varieties.size
      and not @notebook.varieties[id].was_planted
  }
  claim every i in 1..@tray.size { @tray[i - 1] < @tray[i] }
  claim every bed in @beds {
    if bed is :planted(plant) {
      plant.variety < @notebook.varieties.size and @notebook.varieties[plant.variety].was_planted
    }
  }

pub Game is Json

pub fn tips_in(sales: [Sale]) -> Int {
  claim 0 <= result <= tip_for_something_new * sales.size

  sales.sum(sale => Int(sale.tip))
}

pub fn Game.new(seed: u32) -> Game {
  beds: List<Bed> = [
    :planted(Plant { variety: 0, stage: :ripe }),
    :planted(Plant { variety: 2, stage: :flowering }),
    :planted(Plant { variety: 1, stage: :resting, water: 0 }),
    :planted(Plant { variety: 3, stage: :flowering }),
    :empty,
    :empty,
    :overgrown,
    :overgrown,
  ]

  Game { seed, beds, notebook: Notebook() }
}

pub fn Game.valley(self) -> Valley { Valley.all[Int(@seed) % Valley.all.size] }

pub fn Game.variety(self, id: VarietyId) -> read Variety { @notebook.varieties[id] }

pub fn Game.plant_in(self, bed: BedId) -> Plant? {
  if @beds[bed] is :planted(plant) { plant } else { none }
}

pub fn Game.genome_in(self, bed: BedId) -> Genome? { @variety((try @plant_in(bed)).variety).genome }

pub fn Game.variety_in(self, bed: BedId) -> read Variety? { @variety((try @plant_in(bed)).variety) }

pub fn Game.plants_of(self, variety: VarietyId) -> Int {
  @beds.count(bed => bed is :planted(plant) and plant.variety == variety)
}

pub fn Game.empty_bed(self) -> BedId? { every_bed.first_where(bed => @beds[bed] == :empty) }

// The seedlings of the latest cross, including any that have left the tray.
pub fn Game.latest_seedlings(self) -> List<VarietyId> {
  claim every id in @tray { result.has(id) }

  count = @notebook.varieties.size
  if count == ancestors.size { return [] }
  List.filled_by(seedlings_a_cross, i => count - seedlings_a_cross + i)
}

pub fn Game.customers(self) -> List<Customer> {
  var chance = random.stream(@seed, @month)
  draw_customers(edit chance)
}

// The dice for this month's cross. The streams up to `last_month` are the customers'.
pub fn Game.dice(self) -> random.Rng { random.stream(@seed, last_month + @month) }

// No month has stream 0. The page mustn't show an order until it has opened.
pub fn Game.order_for(self, feast: Feast) -> Order {
  var chance = random.stream(@seed, 0)
  draw_order(feast, @valley(), edit chance)
}

pub fn Game.has_filled(self, feast: Feast) -> Bool { feast.is_filled_by(@deliveries) }

pub fn Game.open_order(self) -> Order? {
  feast = try feast_in(@month)
  if @is_over or @has_filled(feast) { none } else { @order_for(feast) }
}

// Each customer buys one bunch a month at most.
pub fn Game.sale_to(self, customer: Customer) -> Sale? {
  @sales.last_where(sale => sale.month == @month and sale.customer == customer)
}

// Any earlier sale of this fruit uses up the first time, even one from before there were tips.
pub fn Game.tip_from(self, customer: Customer, fruit: Fruit) -> Tip {
  is_new =
    not @sales.any(sale => sale.customer == customer and @variety(sale.variety).fruit() == fruit)
  if is_new and customer.stars(fruit) == 5 { tip_for_something_new } else { 0 }
}

pub fn Game.play(edit self, move: Move) fails Refusal {
  claim if fails { identical(self, old self) }
  claim @notebook.keeps_genes_of(old @notebook)
  claim never panics

  if @is_over { fail Refusal.game_over }
  match move {
    :water(bed) => @water(bed)
    :taste(bed) => @taste(bed)
    :sell(bed, customer) => @sell(bed, customer)
    :deliver(bed) => @deliver(bed)
    :cross(mother, father) => @cross(mother, father)
    :plant_seedling(variety, to) => @plant_seedling(variety, to)
    :plant_shoot(from, to) => @plant_shoot(from, to)
    :buy_ancestor(variety, to) => @buy_ancestor(variety, to)
    :dig_up(bed) => @dig_up(bed)
    :clear(bed) => @clear(bed)
    :rename(variety, name) => @rename(variety, name)
    :end_month => @end_month()
  }
}

// Tries the move on a copy, so that a button and the rule behind it can't disagree.
pub fn Game.refusal(self, move: Move) -> Refusal? {
  var trial = copy self
  trial.play(move) catch refusal { return refusal }
  none
}

fn Game.needed_plant(self, bed: BedId) -> Plant { @plant_in(bed) else fail Refusal.no_plant }

fn Game.ripe_plant(self, bed: BedId) -> Plant {
  plant = @needed_plant(bed)
  if plant.stage != :ripe { fail Refusal.unripe }
  plant
}

// Only a grown plant has flowers or shoots to spare.
fn Game.grown_plant(self, bed: BedId) -> Plant {
  plant = @needed_plant(bed)
  if not plant.stage.is_grown { fail Refusal.too_young }
  plant
}

fn Game.parent_in(self, bed: BedId) -> Plant {
  if not is_fertile(@variety(@needed_plant(bed).variety).genome) { fail Refusal.sterile }
  @grown_plant(bed)
}

fn Game.ready_parents(self, mother: BedId, father: BedId) -> Parents {
  (hers, his) = (@parent_in(mother), @parent_in(father))
  if @has_crossed { fail Refusal.crossed }
  if mother == father { fail Refusal.same_plant }

  // Water comes last, so that no can is spent on a cross that would still be refused.
  dry = [hers, his].count(plant => plant.is_thirsty())
  if dry > @cans { fail Refusal.too_few_cans }
  if dry > 0 { fail Refusal.thirsty }
  Parents { mother: hers.variety, father: his.variety }
}

fn Game.pay(edit self, cost: Size) {
  if @coins < cost { fail Refusal.too_few_coins }
  @coins -= cost
}

fn Game.water(edit self, bed: BedId) {
  plant = @needed_plant(bed)
  if plant.water == full_water { fail Refusal.soaked }
  if @cans == 0 { fail Refusal.no_cans }
  @cans -= 1
  @beds[bed] = :planted(Plant { ..plant, water: full_water })
}

fn Game.taste(edit self, bed: BedId) {
  plant = @ripe_plant(bed)
  if @variety(plant.variety).is_tasted { fail Refusal.tasted }
  @notebook.note_tasted(plant.variety)
}

fn Game.sell(edit self, bed: BedId, customer: Customer) {
  plant = @ripe_plant(bed)
  if not @variety(plant.variety).is_tasted { fail Refusal.untasted }
  if not @customers().has(customer) or @sale_to(customer) is not none { fail Refusal.no_customer }
  fruit = @variety(plant.variety).fruit()
  coins = customer.price(fruit, plant.hands())
  tip = @tip_from(customer, fruit)
  @coins += coins + tip
  @sales.push(Sale { month: @month, customer, variety: plant.variety, coins, tip })
  @beds[bed] = :planted(Plant { ..plant, stage: :resting })
}

fn Game.deliver(edit self, bed: BedId) {
  feast = feast_in(@month) else fail Refusal.no_order
  if @has_filled(feast) { fail Refusal.order_filled }
  plant = @ripe_plant(bed)

  // Tasting comes first, so that a refusal doesn't give the flavor away.
  if not @variety(plant.variety).is_tasted { fail Refusal.untasted }
  fruit = @variety(plant.variety).fruit()
  host = @order_for(feast).host
  if fruit.seeds > 0 { fail Refusal.has_seeds }
  if host.stars(fruit) < 5 { fail Refusal.wrong_flavor }

  hands = plant.hands()
  coins = host.price(fruit, hands)
  @deliveries.push(Delivery { month: @month, variety: plant.variety, hands, coins })
  prove every other: Feast {
    other.hands_from(@deliveries)
      == other.hands_from(old @deliveries) + (if other == feast { hands } else { 0 })
  }

  @coins += coins
  if feast.is_filled_by(@deliveries) { @coins += feast.prize }
  @beds[bed] = :planted(Plant { ..plant, stage: :resting })
}

spec fn Game.can_breed(self, bed: BedId) -> Bool {
  @plant_in(bed) is some(plant)
    and plant.stage.is_grown
    and plant.water > 0
    and @genome_in(bed)?.size != 3
}

fn Game.cross(edit self, mother: BedId, father: BedId) {
  claim succeeds
    == old (@can_breed(mother) and @can_breed(father) and mother != father and not @has_crossed)
  claim if (old self).ready_parents(mother, father) fails reason { fails reason }
  claim if fails { identical(self, old self) }
  claim if succeeds {
    identical(self, Game { ..old self, notebook: @notebook, tray: @tray, has_crossed: true })
      and @notebook.adds_only(@tray, old @notebook)
  }

  claim if succeeds {
    @tray.size == seedlings_a_cross
      and old @plant_in(mother) is some(hers)
      and old @plant_in(father) is some(his)
      and @notebook.was_sown(
        @tray,
        Parents { mother: hers.variety, father: his.variety },
        old @dice(),
      )
  }

  parents = @ready_parents(mother, father)
  var dice = @dice()
  @tray.clear()
  for sown in 0..seedlings_a_cross {
    invariant @tray.size == sown and @notebook.adds_only(@tray, old @notebook)
    invariant dice == after_throws(old @dice(), 2 * sown)
    invariant @notebook.was_sown(@tray, parents, old @dice())

    name = made_up_name(@notebook.varieties.size + @seed)
    id = @notebook.add_seedling(parents, dice.below(die_sides), dice.below(die_sides), name)
    @tray.push(id)
  }

  @has_crossed = true
}

fn Game.plant_seedling(edit self, variety: VarietyId, to: BedId) {
  if not @tray.has(variety) { fail Refusal.no_such_variety }
  if @beds[to] != :empty { fail Refusal.no_room }
  @tray.retain(other => other != variety)
  @notebook.note_planted(variety)
  @beds[to] = :planted(Plant { variety, stage: :seedling })
}

// The forager knows where the wild ancestors grow, so digging one up is costly but never fatal.
fn Game.buy_ancestor(edit self, variety: VarietyId, to: BedId) {
  if variety >= ancestors.size { fail Refusal.no_such_variety }
  if @plants_of(variety) > 0 { fail Refusal.not_lost }
  if @beds[to] != :empty { fail Refusal.no_room }
  @pay(forager_fee)
  @beds[to] = :planted(Plant { variety, stage: :young })
}

fn Game.plant_shoot(edit self, from: BedId, to: BedId) {
  parent = @grown_plant(from)
  if parent.is_thirsty() { fail Refusal.thirsty }
  if parent.has_given_shoot { fail Refusal.no_shoot_left }
  if @beds[to] != :empty { fail Refusal.no_room }
  @beds[from] = :planted(Plant { ..parent, has_given_shoot: true })
  @beds[to] = :planted(parent.side_shoot())
}

fn Game.dig_up(edit self, bed: BedId) {
  if @plant_in(bed) is none { fail Refusal.no_plant }
  @beds[bed] = :empty
}

fn Game.clear(edit self, bed: BedId) {
  if @beds[bed] != :overgrown { fail Refusal.not_overgrown }
  @pay(clearing_cost)
  @beds[bed] = :empty
}

fn Game.rename(edit self, variety: VarietyId, take name: Name) {
  if variety >= @notebook.varieties.size { fail Refusal.no_such_variety }
  @notebook.rename(variety, name)
}

fn Game.end_month(edit self) {
  if @month == last_month {
    @is_over = true
    return
  }

  @beds = @beds.map(bed => @bed_next_month(bed))
  @month += 1
  @cans = cans_a_month
  @has_crossed = false
}

fn Game.bed_next_month(self, bed: Bed) -> Bed {
  :planted(plant) = bed else return bed
  is_attacked = @valley().attacks(@variety(plant.variety).genome, @month + 1)
  :planted(plant.a_month_later(weather_in(@month), weather_in(@month + 1), is_attacked))
}
