// The verdict, and the figures behind it.
import icons { Icon }
import ../rules/survey { Survey }
import ./flight { Flight }
import ./wording { aim_text, difference_text, explanation, grams_text, headline, tone }

pub view VerdictCard(figures: Survey) {
  <section class="verdict tone-{tone(figures)}">
    <h2 aria-live="polite">
      match figures.verdict {
        :balanced if not figures.is_doubtful() => <Icon name={icons.circle_check}/>
        :pending | :no_wing => <Icon name={icons.paintbrush}/>
        else => <Icon name={icons.triangle_alert}/>
      }
      {headline(figures.verdict)}
    </h2>
    <p>{explanation(figures)}</p>
    // A doubtful glider isn't launched, since a steady glide would be a promise too.
    <Flight verdict={if figures.is_doubtful() { :pending } else { figures.verdict }}/>
  </section>
}

pub view Cautions(figures: Survey) {
  for caution in figures.cautions {
    <p class="caution"><Icon name={icons.info}/>{caution.text}</p>
  }
}

pub view Figures(figures: Survey) {
  if figures.on_paper is not none { <p class="badge basis">"As weighed"</p> }
  <dl class="figures">
    <Figure label="Total weight">{grams_text(figures.load.micrograms)}</Figure>
    if figures.load.center() is some(center)
        and (figures.wing is not none or figures.on_paper is not none) {
      <Figure label="Balances at">"{figures.from_nose(center)} mm"</Figure>
    }
    if figures.on_paper is some(paper) and paper.center() is some(center) {
      <Figure label="On paper">
        "{grams_text(paper.micrograms)} at {figures.from_nose(center)} mm"
      </Figure>
      <Figure label="Glue and the rest">
        {difference_text(figures.load.micrograms - paper.micrograms)}
      </Figure>
    }
    if figures.target is some(target) {
      <Figure label="Aim for">{aim_text(figures, target)}</Figure>
      <Figure label="Neutral point">"{figures.from_nose(F64(target.neutral))} mm"</Figure>
    }
    if figures.margin() is some(margin) {
      <Figure label="Stability margin">"{margin.to_fixed(1)}%"</Figure>
    }
    if figures.wing_area() is some(area) and figures.wing_loading() is some(loading) {
      <Figure label="Span × length">"{figures.span()} × {figures.length()} mm"</Figure>
      <Figure label="Wing area">"{area.to_fixed(1)} dm²"</Figure>
      <Figure label="Wing loading">"{loading.to_fixed(1)} g/dm²"</Figure>
    }
  </dl>
}

view Figure(label: Str, children: view()) {
  <div><dt>{label}</dt><dd>children()</dd></div>
}
