// Entering what one coin weighs, so that ballast is suggested in coins.
import widgets/toasts
import ../workshop
import ./readers { read_coin }

fn set_coin(typed: Str) {
  coin = read_coin(typed) catch refused {
    return toasts.show("One coin: {refused.reason}", kind: :error)
  }

  workshop.change_sparing_gesture(it => it.coin = coin)
}

pub view CoinField() {
  <section>
    <h2 class="caption">"Ballast in coins"</h2>
    <label>
      "One coin, g"
      <input
        id="coin"
        inputmode="decimal"
        autocomplete="off"
        placeholder="None"
        value={workshop.glider.coin.map(coin => "{coin}") else ""}
        on.change={set_coin(value)}
      />
    </label>
  </section>
}
