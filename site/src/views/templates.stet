// What gets printed: a summary, and then each part at full size.
import icons { Icon }
import page { Window }
import ../rules/airframe { Part }
import ../workshop
import ./overview { Overview }
import ./report { Cautions, Figures }
import ./sheet_list { SheetList }
import ./template_pages { PartPages, tiles_of }
import ./wording { explanation, headline, item_text, place_text, title, tone }

pub view Templates() {
  live count = Part.all.sum(part => tiles_of(part).size)

  <main class="templates">
    if @count == 0 {
      <p class="empty">"There's nothing to print yet. Paint a glider under Design."</p>
    } else {
      <div class="print-bar">
        <p>
          "A summary and {@count.with_noun("full-size sheet", "full-size sheets")}, for A4 or Letter."
        </p>
        <button class="primary" on.click={Window.print()}>
          <Icon name={icons.printer}/>"Print"
        </button>
      </div>
      <div class="papers">
        <Summary/>
        for part in Part.all { <PartPages part={part}/> }
      </div>
    }
  </main>
}

view Summary() {
  figures = workshop.figures

  <article class="paper light summary">
    <h2>{title(workshop.glider)}</h2>
    <p class="outcome tone-{tone(figures)}">
      <strong>"{headline(figures.verdict)}. "</strong>
      {explanation(figures)}
    </p>
    <Cautions figures={figures}/>
    <Overview/>
    <Figures figures={figures}/>
    <SheetList frame={workshop.glider.airframe} stock={workshop.glider.stock}/>
    <ul>
      for i, item in workshop.glider.items key i {
        <li>"{item_text(item)}: {place_text(figures, item.cell)}"</li>
      }
    </ul>
    <Instructions/>
  </article>
}

view Instructions() {
  <ol>
    <li>"Print at 100%, and check the 50 mm scale with a ruler."</li>
    <li>
      "Join each part's sheets at their dashed lines, and cut along the solid ones. Dotted lines show where the other parts go."
    </li>
    <li>
      if workshop.figures.on_paper is none {
        "Glue and tape aren't in these figures. Weigh the finished glider with its items, find where it balances, and enter both under Design, at Weigh in."
      } else {
        "Glue and tape are in these figures, from your weigh-in. Weigh in again after a repair."
      }
    </li>
    <li>
      "Rest the finished glider on two fingertips at the aim, and adjust its ballast until it hangs level."
    </li>
  </ol>
}
