import widgets/tabs
import ./plant { Plant }
import ./play

// Each plant has a dot for each of its days, which is filled once that day's round is kept.
pub view PlantTabs() {
  <tabs.Tabs
    id="plants"
    aria-label="Plants"
    items={Plant.all}
    selected={play.season.plant}
    on.select={play.choose(value)}
  >
    view label(plant) {
      {plant.title}
      <span class="dots" aria-hidden="true">
        for day in 0..plant.day_count() { <i class.kept={day < play.days_kept(plant)}></i> }
      </span>
    }
  </tabs.Tabs>
}
