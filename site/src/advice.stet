// What Old Crispin, who had the shop before you, thinks you most need to hear.
import ./calendar
import ./folk { Gait }
import ./forecast { Outlook }
import ./game { Game }
import ./market
import ./orders { Deal, Tag }
import ./words { dollars }

const days_of_notice = 180

pub table Advice | is_urgent: Bool | text: Str {
  welcome        | false           | "The shop's yours for ten years, at $60 a month. Good work wins this town over, but a sole that lasts keeps its owner away. Press Play, and watch the forecast."
  shut           | false           | "That's the shutters down. Every sole wears out in the end."
  no_leather     | true            | "You're short of leather, and paying customers won't wait for ever."
  in_debt        | true            | "The till is overdrawn. Owe more than $300 once the month's rent is paid, and you're out."
  eviction       | true            | "Look to your prices, your soles and what you pay for leather."
  commission     | false           | "See under Commissions whether you'll have the clear days for it."
  bare_shelf     | false           | "The shelf is all but bare, and rushed leather costs double. Stock up under Supplies."
  backlog        | false           | "There's over a week's work on that bench, and people remember a wait. A lamp, a treadle or quicker soles would clear it."
  below_cost     | false           | "Some of your soles have more leather in them than your price pays for. Charge more, or fit less."
  unpopular      | false           | "Most of the town would pick Nick today. Click someone in the street to see how they reckon it."
  too_cheap      | false           | "They've walked on your work, and they like it. Most of your customers would pay half as much again."
  try_promise    | false           | "Quiet, isn't it? By the job, a sole that lasts costs you trade. Under a yearly promise, it saves you work."
}

// He opens a warning of eviction with the forecast's own words, which give the date, and news of a
// commission with its terms.
pub fn Advice.speech(self, town: Game, outlook: Outlook) -> Text {
  if self == :commission { return "{offer_text(town)} {@text}" }
  if self == :eviction and outlook.warning() is some(warning) { "{warning} {@text}" } else { @text }
}

fn offer_text(town: Game) -> Text {
  buyer = town.buyer()
  due = calendar.day_text(calendar.closing_day(town.quarter()))
  "{buyer.label} would pay {dollars(buyer.pairs * buyer.price)} for {buyer.pairs} pairs of {buyer.grade.name} boots by {due}."
}

pub fn for_town(town: Game, outlook: Outlook) -> Advice? {
  // He warns of an eviction that's near, unless the bench is stalled or the till is overdrawn.
  spec is_near = outlook.eviction is some(day) and day <= town.day + 180
  claim (result == :eviction)
    == (is_near and town.fate == :trading and not town.is_stalled() and town.shop.books.cash >= 0)

  if town.fate != :trading { return :shut }
  if town.is_stalled() { return :no_leather }
  if town.shop.books.cash < 0 { return :in_debt }
  if outlook.eviction is some(day) and day - town.day <= days_of_notice { return :eviction }
  if town.has_fresh_offer() { return :commission }
  if town.day == 0 { return :welcome }
  if town.shop.leather < 3 { return :bare_shelf }
  if town.hours_of_work() > 7 * town.shop.hours_a_day() { return :backlog }
  if is_below_cost(town) { return :below_cost }
  if town.votes_for(:nicks) > 55 { return :unpopular }
  if could_charge_more(town) { return :too_cheap }
  if is_quiet(town) and not town.orders.offers_promise { return :try_promise }
  none
}

fn is_below_cost(town: Game) -> Bool {
  town.orders.takes_jobs and Gait.all.any(gait => {
    pieces = town.shop.leather_for(town.orders.grade(Deal.job, gait))
    pieces * market.leather_cents(town.month()) > town.orders.job_price * 100
  })
}

fn could_charge_more(take town: Game) -> Bool {
  customers = town.votes_for(:job)
  town.play(:order(:charge(Tag.of((town.orders.job_price * 3).ceil_div(2)) else return false)))
  town.shod_count() >= 20 and town.votes_for(:job) * 4 > customers * 3
}

fn is_quiet(town: Game) -> Bool {
  town.shod_count() >= 40 and town.shop.books.past.last() is some(page) and page.repairs <= 5
}
