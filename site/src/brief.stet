// The choice of challenge, and what the chosen one asks for.
import icons { Icon }
import widgets/menus
import widgets/tabs
import ./challenge { Named, hint }
import ./choice
import ./listing
import ./logbook
import ./making { EditChallengeButton }
import ./progress
import ./sharing { CopyChallengeButton }
import ./wording
import ./workbench

pub view ChallengeTabs() {
  <tabs.Tabs
    id="challenges"
    class="challenges wide-only"
    aria-label="Challenges"
    items={listing.roster.all()}
    selected={choice.chosen}
    on.select={choice.choose(value.challenge)}
  >
    view label(listed) { <Title named={listed}/> }
  </tabs.Tabs>
}

// This takes the tabs' place on a phone, where eighteen of them would fill the screen.
pub view ChallengePicker() {
  <menus.Select class="picker" popup_label="Challenges">
    view label() {
      <span class="sr-only">"Challenge: "</span>
      <Title named={choice.chosen}/>
    }
    for listed in listing.roster.all() key listed.challenge {
      <menus.Option selected={listed == choice.chosen} on.click={choice.choose(listed.challenge)}>
        <span class="option">
          <Title named={listed}/>
          if listed.challenge is :own(terms) {
            <small class="muted">{wording.summary(terms)}</small>
          }
        </span>
      </menus.Option>
    }
  </menus.Select>
}

view Title(named: Named) {
  if progress.has_passed(named.challenge) {
    <span class="medal" role="img" aria-label="Passed:"><Icon name={icons.bell_ring}/></span>
  }
  <span class="title">{named.name}</span>
}

pub view Brief(...section) {
  live target = choice.chosen.challenge.terms().target

  <section aria-label="The challenge" ...>
    <p class="goal">
      "Ring the bell on shake " <strong>"{@target.first} to {@target.last}"</strong> " in at least "
      <strong>"{@target.percent}%"</strong> " of trials."
    </p>
    for condition in choice.chosen.challenge.terms().conditions() key condition {
      is_met = condition.is_met_by(workbench.design)
      <p class="condition" class.success={is_met} class.danger={not is_met}>
        <Icon name={if is_met { icons.circle_check } else { icons.circle_x }}/>
        <span class="sr-only">
          if is_met { "Met: " } else { "Not met: " }
        </span>
        {wording.rule(condition)}
      </p>
    }
    if progress.best_of(choice.chosen.challenge) is some(best) {
      <div class="best">
        <p>"Your best: " <strong>{wording.share_of_trials(best.on_time)}</strong></p>
        <button class="small" on.click={logbook.restore(best.design, choice.chosen)}>
          "Restore your best"
        </button>
      </div>
    }
    if hint(choice.chosen.challenge) is some(advice) {
      <details key={choice.chosen.challenge}>
        <summary>"Hint"</summary>
        <p class="muted">{advice}</p>
      </details>
    }
    <div class="actions">
      <CopyChallengeButton/>
      if choice.chosen.challenge is :own(_) {
        <EditChallengeButton/>
        <button class="small ghost" on.click={choice.remove_challenge()}>
          <Icon name={icons.trash_2}/>"Remove this challenge"
        </button>
      }
    </div>
  </section>
}
