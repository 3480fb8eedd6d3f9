import icons { Icon }
import widgets/dialog
import widgets/shortcuts
import ../rules/coins { heaviest_coin }
import ./keys
import ./wording { weights_text }

pub view HelpButton() {
  var is_open = false

  <button
    class="ghost icon"
    aria-label="How it works"
    data-tip="How it works"
    on.click={@is_open = true}
  >
    <Icon name={icons.circle_question_mark}/>
  </button>
  if @is_open {
    <dialog.Dialog class="help" aria-label="Help" on.close={@is_open = false}>
      <header>
        <h2>"How it works"</h2>
        <button on.click={@is_open = false}>"Close"</button>
      </header>
      <Explanation/>
      <h3>"Keys"</h3>
      <p>
        "On the mat, the arrow keys move the cursor. Space begins a stroke or picks up an item, and a second Space ends that. To pan when zoomed in, press Shift+Tab and then the arrows."
      </p>
      <shortcuts.Sheet commands={keys.commands}/>
    </dialog.Dialog>
  }
}

view Explanation() {
  <p>
    <strong>"The balance point "</strong>
    "comes from weighing every painted cell and item. The wing, tail and body are separate pieces, so where they overlap, each is weighed."
  </p>
  <p>
    <strong>"The neutral point "</strong>
    "is where the extra lift acts when the nose rises. A glider that balances behind it is unstable. "
    "It's estimated from the outline of the wing and tail. Each strip is divided into its cells, and each cell's lift turns the air that all the others meet. So sweep, taper, holes and the wing's wake all count. "
    "Where body fills all of a gap in a row of the wing or tail, it counts as if you'd painted through it. A gap with any bare cell stays open."
  </p>
  <p>
    <strong>"The stability margin "</strong>
    "is the gap between those two, as a share of the wing's mean chord. Try 8% to 15% with a tail, and 4% to 9% without."
  </p>
  <p>
    <strong>"Weigh my sheets "</strong>
    "sets what each of this glider's sheets weighs, in g/m² or from an offcut. One that isn't typical is marked as mine. Grams take a decimal point or a comma."
  </p>
  <p>
    <strong>"Weigh in "</strong>
    "the glider once it's built, carrying just the items that are listed. Enter its weight, and how far from the nose it balances on two fingertips. The page then follows the real glider, glue and all, so make each change to an item on both. "
    "Changing the paint, the layers or the cell size ends the weigh-in, and Undo brings it back."
  </p>
  <p>
    <strong>"Ballast in coins "</strong>
    "is suggested once you enter what one coin or washer weighs, from {weights_text(heaviest_coin)}. It's the closest whole number that balances the glider, so it may go in another place than the grams would. Empty the field to go back to grams."
  </p>
  <p>
    <strong>"The summary "</strong>
    "under Templates shows the aim as a green band, and where the glider balances as a quartered circle, as the mat does. The balance mark on the full-size sheets is the aim."
  </p>
  <p>
    <strong>"Check before flying "</strong>
    "is printed on every sheet if the body may lift, an item is off the model, or the outline is so intricate that the estimate is rough. Balanced is only green when none of those applies."
  </p>
  <p>
    <strong>"It's only an estimate. "</strong>
    "It leaves out the body's lift, and glue and tape until you weigh in. You'll still need a fin and a little up elevator, so make the first throw over long grass."
  </p>
}
