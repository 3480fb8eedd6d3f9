import icons { Icon }
import widgets/tabs
import ../screens { Screen }
import ../workshop
import ./glider_menu { GliderMenu }
import ./help { HelpButton }
import ./plan { BalanceSymbol }

pub view TopBar() {
  <header class="top-bar">
    <h1>
      <svg viewBox="-1.1 -1.1 2.2 2.2" aria-hidden="true">
        <BalanceSymbol y={0.0} radius={1.0}/>
      </svg>
      "Foam Glider Balance"
    </h1>
    <tabs.Tabs
      id="screens"
      aria-label="Screens"
      items={Screen.all}
      selected={screens.current}
      on.select={screens.show(value)}
    >
      view label(screen) { {screen.label} }
    </tabs.Tabs>
    <div class="actions">
      <GliderMenu/>
      <button
        class="ghost icon"
        aria-label="Undo"
        data-tip="Undo"
        disabled={not workshop.can_undo}
        on.click={workshop.step_back()}
      >
        <Icon name={icons.undo_2}/>
      </button>
      <button
        class="ghost icon"
        aria-label="Redo"
        data-tip="Redo"
        disabled={not workshop.can_redo}
        on.click={workshop.step_forward()}
      >
        <Icon name={icons.redo_2}/>
      </button>
      <HelpButton/>
    </div>
  </header>
}
