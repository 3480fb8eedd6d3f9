// Entering what one coin weighs, so that ballast is suggested in coins.
import unicode
import widgets/toasts
import ../rules/coins { Coin }
import ../rules/entries { read_tenths }
import ../workshop

fn read_coin(typed: Str) -> Coin? { Coin.of(try read_tenths(typed)) }

fn set_coin(typed: Str) {
  coin = read_coin(typed)
  if coin is none and not unicode.trim(typed).is_empty() {
    allowed = "Enter a weight from 0.1 to 50 g, with at most one decimal, or leave it empty."
    return toasts.show("One coin: {allowed}", kind: :error)
  }

  workshop.change_sparing_gesture(it => it.coin = coin)
}

pub view CoinField() {
  <section>
    <h2 class="caption">"Ballast in coins"</h2>
    <label>
      "One coin, g"
      <input
        id="coin"
        inputmode="decimal"
        autocomplete="off"
        placeholder="None"
        value={workshop.glider.coin.map(coin => "{coin}") else ""}
        on.change={set_coin(value)}
      />
    </label>
  </section>
}
