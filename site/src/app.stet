import widgets/tabs
import widgets/toasts
import widgets/tooltips
import ./screens
import ./views/advice { Advice }
import ./views/board { Board }
import ./views/coin_field { CoinField }
import ./views/item_list { ItemList }
import ./views/keys
import ./views/report { Cautions, Figures, VerdictCard }
import ./views/settings { BuildSettings, RangeChoice }
import ./views/sheet_list { SheetList }
import ./views/templates { Templates }
import ./views/toolbox { Toolbox }
import ./views/top_bar { TopBar }
import ./views/unreadable { UnreadableNotices }
import ./views/weigh_in_form { WeighInForm }
import ./workshop

view Page() {
  <div on.keydown={keys.press(event)}>
    <TopBar/>
    <UnreadableNotices/>
    <tabs.Panel id="screens" class="screen">
      match screens.current {
        :design => <Bench/>
        :templates => <Templates/>
      }
    </tabs.Panel>
    <toasts.ToastList/>
    <tooltips.Tooltips/>
  </div>
}

view Bench() {
  <main class="bench">
    <aside class="toolbox" aria-label="Tools"><Toolbox/><BuildSettings/></aside>
    <div class="table-top"><Board/></div>
    <aside class="results" aria-label="Balance" tabindex="-1">
      <VerdictCard figures={workshop.figures}/>
      <RangeChoice/>
      <CoinField/>
      <Advice/>
      <Cautions figures={workshop.figures}/>
      <section>
        <h2 class="caption">"Figures, measured from the nose"</h2>
        <Figures figures={workshop.figures}/>
      </section>
      <WeighInForm/>
    </aside>
    <div class="lists">
      <ItemList/><SheetList frame={workshop.glider.airframe} stock={workshop.glider.stock}/>
    </div>
  </main>
}
