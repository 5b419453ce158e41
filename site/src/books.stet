// The shop's accounts, with a page for each month.
import fields
import json { Json }
import ./choice { Count }
import ./walker { Deed }

pub const opening_cash = 300

pub type Expense = leather | tools | rent

pub data Page {
  jobs: Int = 0,
  fees: Int = 0,
  commissions: Int = 0,
  leather: Int = 0,
  tools: Int = 0,
  rent: Int = 0,
  repairs: Int = 0,
  walkouts: Int = 0,
}

pub Page is fields.Fields

// These five are for the claims. They're also run on a saved game as it's read, so they add up in
// an i128, which no page can overflow.
fn taken(page: Page) -> i128 { i128(page.jobs) + page.fees }

fn gained(page: Page) -> i128 {
  taken(page) + page.commissions - (i128(page.leather) + page.tools + page.rent)
}

fn all_taken(pages: [Page]) -> i128 { pages.sum(taken) }
fn all_gained(pages: [Page]) -> i128 { pages.sum(gained) }
fn all_commissions(pages: [Page]) -> i128 { pages.sum(page => i128(page.commissions)) }

pub fn Page.profit(self) -> Int {
  claim result == gained(self)

  @jobs + @fees + @commissions - @leather - @tools - @rent
}

pub fn total(pages: [Page]) -> Page {
  Page {
    jobs: pages.sum(page => page.jobs),
    fees: pages.sum(page => page.fees),
    commissions: pages.sum(page => page.commissions),
    leather: pages.sum(page => page.leather),
    tools: pages.sum(page => page.tools),
    rent: pages.sum(page => page.rent),
    repairs: pages.sum(page => page.repairs),
    walkouts: pages.sum(page => page.walkouts),
  }
}

pub type Books {
  pub readonly cash: Int = opening_cash,
  pub readonly past: List<Page> = [],
  pub readonly current: Page = Page {},
}
  // Every dollar in the till is accounted for on some page.
  claim @cash == opening_cash + all_gained(@past) + gained(@current)

pub fn Books.new() -> Books { Books {} }

pub fn Books.pages(self) -> List<Page> { @past + [@current] }

pub fn Books.takings(self) -> i128 { all_taken(@past) + taken(@current) }

pub fn Books.commission_pay(self) -> i128 { all_commissions(@past) + @current.commissions }

pub spec fn Books.spent(self) -> Int { opening_cash + @takings() + @commission_pay() - @cash }

pub fn Books.record(edit self, deed: Deed) {
  claim @takings() == old @takings() + deed.payment()

  @cash += deed.payment()
  match deed {
    :signed(fee) | :renewed(fee) => @current.fees += fee
    :collected(_, price) => {
      @current.jobs += price
      @current.repairs += 1
    }
    :walked_out => @current.walkouts += 1
    :brought_in | :lapsed | :chose_nick | :sent_to_nick => {}
  }
}

pub fn Books.record_all(edit self, deeds: [Deed]) {
  claim @takings() == old @takings() + deeds.sum(deed => deed.payment())

  for deed in deeds { @record(deed) }
}

pub fn Books.record_commission(edit self, pay: Count) {
  @cash += pay
  @current.commissions += pay
}

pub fn Books.pay(edit self, expense: Expense, amount: Count) {
  @cash -= amount
  match expense {
    :leather => @current.leather += amount
    :tools => @current.tools += amount
    :rent => @current.rent += amount
  }
}

pub fn Books.turn_page(edit self) { @past.push(replace(edit @current, Page {})) }

pub Page is Json
pub Books is Json
