// The varieties that have been planted, as a table and as family trees.
import fields
import extra/data_table
import extra/tree_view

import ../rules/accounts { earned_by }
import ../rules/genetics { ChromosomeSet }
import ../rules/notebook { VarietyId }
import ../session
import ./phrases { origin_of }
import ./sets { Beads }

// The fruit's figures are blank until it has been tasted.
data Entry {
  id: VarietyId,
  name: Text,
  origin: Text,
  genome: List<ChromosomeSet>,
  sets: Int,
  sweetness: Int?,
  starch: Int?,
  seeds: Int?,
  beds: Int,
  earned: Int,
}

pub Entry is fields.Fields

// Each generation doubles a family tree, so it stops at the great-grandparents.
const generations_shown = 3

live planted_ids = List
  .filled_by(session.game.notebook.varieties.size, id => id)
  .filter(id => session.game.variety(id).was_planted)

fn entry_for(id: VarietyId) -> Entry {
  variety = session.game.variety(id)
  fruit = if variety.is_tasted { some(variety.fruit()) } else { none }
  Entry {
    id,
    name: variety.name,
    origin: origin_of(variety),
    genome: variety.genome,
    sets: variety.genome.size,
    sweetness: fruit?.flavor.sweetness,
    starch: fruit?.flavor.starch,
    seeds: fruit?.seeds,
    beds: session.game.plants_of(id),
    earned: earned_by(session.game.sales, session.game.deliveries, id),
  }
}

pub view VarietyTable() {
  live columns = [
    data_table.column("name", "Variety", width: 180),
    data_table.column("sets", "Sets", width: 120),
    data_table.column("origin", "Parents", width: 290),
    data_table.column("sweetness", "Sweetness", width: 120),
    data_table.column("starch", "Starch", width: 100),
    data_table.column("seeds", "Seeds", width: 100),
    data_table.column("beds", "Beds", width: 100),
    data_table.column("earned", "Earned", width: 100),
  ]
  live table = data_table.table(
    @planted_ids.map(id => entry_for(id)),
    entry => "{entry.id}",
    @columns,
    is_paged: false,
  )

  <data_table.Table table={@table} label="Varieties" style.max-height="34rem">
    view cell(entry, field) {
      if field == "sets" {
        <Beads sets={entry.genome}/>
      } else {
        "{@table.cell_text(entry, field)}"
      }
    }
  </data_table.Table>
}

// A variety can be in a tree more than once, so each row's id is the path that leads to it.
fn pedigree(id: VarietyId, path: Str, generations: Int) -> tree_view.Item {
  variety = session.game.variety(id)
  var item = tree_view.Item {
    id: path,
    label: variety.name,
    detail: variety.genome.map(set => set.label).join(", "),
  }

  if variety.parents is some(parents) and generations > 0 {
    item.children.push(pedigree(parents.mother, "{path}-mother", generations - 1))
    item.children.push(pedigree(parents.father, "{path}-father", generations - 1))
    item.starts_open = true
  }

  item
}

pub view FamilyTrees() {
  growing = @planted_ids.filter(
    id => session.game.plants_of(id) > 0 and session.game.variety(id).parents is not none
  )

  if growing.is_empty() {
    <p>"Once something that you've bred is growing, its family tree will be here."</p>
  } else {
    <tree_view.Tree
      items={growing.map(id => pedigree(id, "{id}", generations_shown))}
      label="Family trees"
      style.max-height="34rem"
    />
  }
}
