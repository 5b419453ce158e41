// What the forecast counts on you to do about leather, and each way in which the page says so.
import ./game { Game }
import ./soles { Grade }

pub type Premise = bundles | no_purchases

// With rushing ticked or jobs off, the shop can run on a bare shelf. Otherwise its work would stop.
pub fn for_town(town: Game) -> Premise {
  if town.orders.takes_jobs and not town.orders.rushes_leather { :bundles } else { :no_purchases }
}

// No repair takes more than an heirloom, so a shelf with this much can begin whichever is next.
const enough_leather = Grade.heirloom.leather

// The forecast buys a bundle before this town's next day, if the till covers one.
pub fn calls_for_bundle(town: Game) -> Bool {
  for_town(town) == :bundles and town.shop.leather < enough_leather
}

// This names the bars in the chart's key.
pub table Premise.key_text(self) -> Str {
  :bundles      => "Your repairs, if you buy bundles"
  :no_purchases => "Your repairs, if nothing changes"
}

// This begins the line of takings under the chart.
pub fn Premise.takings_lead(self) -> Text {
  match self {
    :bundles =>
      "If you buy a bundle whenever you have under {enough_leather} leather and can afford it"
    :no_purchases => "As things stand"
  }
}

// This begins a warning of eviction, under the chart or from Crispin.
pub table Premise.warning_lead(self) -> Str {
  :bundles      => "Even if you buy bundles while you can"
  :no_purchases => "If you change nothing and buy no more leather"
}

expect Grade.all.all(grade => grade.leather <= enough_leather)
