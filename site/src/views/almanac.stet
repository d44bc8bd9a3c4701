// The reference pages below the garden.
import widgets/tabs

import ./guide { Guide }
import ./takings { MonthlyFigures, Takings }
import ./varieties { FamilyTrees, VarietyTable }

table Topic | label: Str {
  guide     | "How to play"
  varieties | "Your varieties"
  family    | "Family trees"
  takings   | "Takings"
}

pub view Almanac() {
  var topic = Topic.guide

  <section class="almanac" id="almanac" aria-label="Almanac">
    <tabs.Tabs
      id="topics"
      aria-label="Topics"
      items={Topic.all}
      selected={@topic}
      on.select={@topic = value}
    >
      view label(item) { {item.label} }
    </tabs.Tabs>
    <tabs.Panel id="topics">
      match @topic {
        :guide => <Guide/>
        :varieties => <VarietyTable/>
        :family => <FamilyTrees/>
        :takings => {
          <Takings/>
          <MonthlyFigures/>
        }
      }
    </tabs.Panel>
  </section>
}
