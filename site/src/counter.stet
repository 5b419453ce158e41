// The panel where you run the shop.
import widgets/tabs
import ./bench_tab { BenchTab }
import ./commissions_tab { CommissionsTab }
import ./crispin { Crispin }
import ./prices_tab { PricesTab }
import ./session
import ./soles_tab { SolesTab }
import ./supplies_tab { SuppliesTab }

table Tab     | label: Str {
  bench       | "Bench"
  soles       | "Soles"
  prices      | "Prices"
  supplies    | "Supplies"
  commissions | "Commissions"
}

pub view Counter() {
  var tab = Tab.bench

  <section class="panel counter" aria-label="Your shop">
    <Crispin/>
    <tabs.Tabs
      id="counter"
      aria-label="Your shop"
      items={Tab.all}
      selected={@tab}
      on.select={@tab = value}
    >
      view label(item) { {item.label} }
    </tabs.Tabs>
    <tabs.Panel id="counter">
      <fieldset class="stack" disabled={session.is_over}>
        match @tab {
          :bench => <BenchTab/>
          :soles => <SolesTab/>
          :prices => <PricesTab/>
          :supplies => <SuppliesTab/>
          :commissions => <CommissionsTab/>
        }
      </fieldset>
    </tabs.Panel>
  </section>
}
